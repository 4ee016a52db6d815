// Each height has a note. It ticks as a hold reaches that height and chimes when the fish is sold,
// so a streak plays its pattern as a tune.
import storage
import ./game
import ./market { Height }
import ./speaker { Speaker }

// A pentatonic scale, in which any order of notes sounds well.
const scale = [262.0, 294.0, 330.0, 392.0, 440.0, 523.0, 587.0]
const thud_hertz = 170.0
const empty_beat_hertz = 131.0

fn note_of(height: Height) -> F64 { scale[height - 1] }

live setting = storage.slot("is_sound_on", true)
pub live is_on = @setting.value
live is_heard = @is_on and game.mode != :welcome

pub fn toggle() { @setting.set(not @is_on) }

task sound_the_aim {
  restart on game.aim

  if @is_heard and game.aim is some(height) { Speaker.play(:tick, note_of(height)) }
}

live beat = game.round.beat
var previous_beat = 0

task sound_the_beat {
  restart on @beat

  // A take back or a new round goes to an earlier beat, which doesn't strike again.
  has_struck = @beat > @previous_beat
  @previous_beat = @beat
  if not (@is_heard and has_struck) { return }
  match game.round.outcome(@beat) {
    :sale(fish) => Speaker.play(:chime, note_of(game.round.throws[fish]))
    :wrong_fish(_) | :unwanted(_) | :drop => Speaker.play(:thud, thud_hertz)
    :empty_handed | :quiet => Speaker.play(:tick, empty_beat_hertz)
  }
}
