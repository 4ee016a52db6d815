// Plays short notes. It's a port so that a test can listen.
import browser

pub type Voice = tick | chime | thud

pub port Speaker {
  play(voice: Voice, hertz: F64)
}

// A browser allows sound only after a click or a key press, so this is made for the first note.
var audio: AudioContext? = none

pub data WebSpeaker {}

pub WebSpeaker is Speaker {
  fn play(self, voice: Voice, hertz: F64) {
    if open_audio() is some(context) { ring(context, voice, hertz) }
  }
}

fn open_audio() -> AudioContext? {
  if @audio is none and window.supports("AudioContext") { @audio = AudioContext() }
  @audio
}

fn ring(context: AudioContext, voice: Voice, hertz: F64) {
  (loudness, seconds) = match voice {
    :tick => (0.07, 0.08)
    :chime => (0.25, 0.9)
    :thud => (0.4, 0.3)
  }

  start = context.current_time
  end = start + seconds
  tone = OscillatorNode(context, frequency: hertz, type: :triangle)
  if voice == :thud {
    tone.frequency.set_value_at_time(hertz, start)
    tone.frequency.exponential_ramp_to_value_at_time(hertz / 3.0, end)
  }

  volume = GainNode(context)
  volume.gain.set_value_at_time(loudness, start)
  volume.gain.exponential_ramp_to_value_at_time(0.001, end)
  tone.connect(volume)
  volume.connect(context.destination)
  tone.start(start)
  tone.stop(end)
}
