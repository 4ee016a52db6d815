// The page's state, and the clock that drives it.
import ./play { Play }
import ./stalls

pub var stall = stalls.first_light
pub var play = Play(stalls.first_light.market, :patient)

// Most views read these and not `play`, so that they aren't drawn again on every frame.
pub live round = @play.round
pub live aim = @play.aim()

pub fn press() { @play.press() }
pub fn release() { @play.release() }
pub fn cancel() { @play.cancel() }
pub fn pause() { @play.pause() }

task keep_time {
  run while @play.is_moving()

  var last_frame = await next_frame_ms()
  loop {
    now = await next_frame_ms()
    @play.advance(max(now - last_frame, 0))
    last_frame = now
  }
}

fn next_frame_ms() -> Int {
  (await Window.next_frame()).to_int() else panic("a frame's time is a small number")
}

// A button that's let go in another window is never reported.
task pause_when_away {
  loop {
    await Window.wait_for(["blur"])
    pause()
  }
}
