// The page's state, and the clock that drives it.
import storage
import time { Date }
import ./pace { Pace }
import ./play { Play }
import ./records { Records }
import ./round { Round }
import ./stalls { Stall }

pub var all_stalls = stalls.all(today())
pub var stall = stalls.first_light
pub var play = Play(stalls.first_light.market, :patient)

// Most views read these and not `play`, so that they aren't drawn again on every frame.
pub live round = @play.round
pub live pace = @play.pace
pub live aim = @play.aim()

live saved = storage.slot("records", Records {})

// The round that holds the record for a stall, at the current pace.
pub fn best_at(place: Stall) -> Round? {
  @saved.value.best(records.key(place.id, @pace), place.market)
}

pub live best = best_at(@stall)
pub live best_streak = @best?.best_streak().length else 0

fn today() -> Date { time.date(Clock.now() + 1m * Window.utc_offset_minutes()) }

pub fn start(place: Stall) { start_at_pace(place, @pace) }

// A round is played at one pace throughout, so changing it starts over.
pub fn set_pace(new_pace: Pace) {
  if new_pace != @pace { start_at_pace(@stall, new_pace) }
}

fn start_at_pace(place: Stall, new_pace: Pace) {
  @stall = place
  @play = Play(place.market, new_pace)

  // Otherwise Space would press the button that led here, and start over again.
  Window.focus("throw")
  Window.scroll("html", 0, 0)
}

pub fn press() { @play.press() }
pub fn release() { @play.release() }
pub fn cancel() { @play.cancel() }
pub fn pause() { @play.pause() }

task keep_time {
  run while @play.is_moving()

  var last_frame = await next_frame_ms()
  loop {
    now = await next_frame_ms()
    advance(max(now - last_frame, 0))
    last_frame = now
  }
}

fn advance(elapsed_ms: Int) {
  beat = @round.beat
  @play.advance(elapsed_ms)
  if @round.beat > beat { keep_record() }
}

// A record is saved as soon as it's set, so it counts even if the round is never finished.
fn keep_record() {
  if @round.best_streak().length <= @best_streak { return }
  (key, latest) = (records.key(@stall.id, @pace), @round)
  @saved.change(it => it.offer(key, latest))
}

fn next_frame_ms() -> Int {
  (await Window.next_frame()).to_int() else panic("a frame's time is a small number")
}

// A button that's let go in another window is never reported.
task pause_when_away {
  loop {
    await Window.wait_for(["blur", "visibilitychange"])
    pause()
  }
}
