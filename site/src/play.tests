import time { Date }
import ./samples { small_market }
import ./stalls

fn Play.wait(edit self, ms: Int) {
  for _ in 0..ms / 10 { @advance(10) }
}

fn Play.hold(edit self, ms: Int) {
  @press()
  @wait(ms)
  @release()
}

test "a patient beat waits for each throw" {
  var play = Play(small_market(), :patient)
  play.hold(850)
  expect play.round.throws == [3]
  play.wait(350)
  expect play.time() == 0.5
  play.wait(60_000)
  expect play.time() == 1.0 and play.round.throws == [3] and not play.is_moving()
}

test "a throw that's let go early leaves on the beat" {
  var play = Play(small_market(), :patient)
  play.hold(0)
  play.hold(400)
  expect play.round.throws == [1] and play.aim() == 2
  play.wait(300)
  expect play.round.throws == [1, 2] and play.aim() is none
}

test "a patient hold carries on across a beat" {
  var play = Play(small_market(), :patient)
  play.hold(0)
  play.hold(1250)
  expect play.round.throws == [1, 4]
}

test "a rush starts with the first throw, and then throws an untouched fish as low as it can" {
  var play = Play(small_market(), :rush)
  play.wait(5000)
  expect play.round.throws == []
  play.hold(800)
  play.wait(1940)
  expect play.round.throws == [4]
  play.wait(10)
  expect play.round.throws == [4, 1]
}

test "a rush throws a fish that's still being held, and the late release does nothing" {
  var play = Play(small_market(), :rush)
  play.hold(0)
  play.wait(1650)
  play.hold(700)
  expect play.round.throws == [1, 2] and play.aim() is none
}

test "pressing again before the beat replaces the aim" {
  var play = Play(small_market(), :rush)
  play.hold(0)
  play.hold(650)
  play.hold(250)
  play.wait(1050)
  expect play.round.throws == [1, 2]
}

test "a paused rush stops on the next beat, and goes on with the next throw" {
  var play = Play(small_market(), :rush)
  play.hold(0)
  play.press()
  play.pause()
  play.wait(10_000)
  expect play.round.throws == [1] and play.time() == 1.0
  play.hold(550)
  play.wait(1950)
  expect play.round.throws == [1, 3, 1]
}

test "a frame that comes very late doesn't skip heights" {
  var play = Play(small_market(), :patient)
  play.press()
  play.advance(5000)
  expect play.aim() == 1
}

// Unlike the fishmonger, this player stops to think before each throw, and holds by the clock.
test "every market can be sold out in a rush, by holds at either end of each height's window" {
  market = stalls.all(Date { year: 2027, month: 3, day: each(1..=4) })[each(0..8)].market
  (thinking_ms, late_ms) = (each(0, 950), each(0, 240))
  var play = Play(market, :rush)
  for fish, height in market.solution {
    play.wait(thinking_ms)
    play.hold(250 * market.heights.count(other => other < height) + late_ms)
    while play.round.throws.size == fish { play.wait(10) }
  }

  play.wait(7 * 700)
  expect play.round.throws == market.solution
  expect play.round.is_over() and play.round.is_sold_out()
}

type Step = press | release | cancel | pause | wait(tens_of_ms: u8)

test "whatever is pressed, time only goes forward and the round can be finished" (
  pace: Pace,
  steps: List<Step>,
) {
  var play = Play(small_market(), pace)
  for step in steps {
    before = play.time()
    match step {
      :press => play.press()
      :release => play.release()
      :cancel => play.cancel()
      :pause => play.pause()
      :wait(tens) => play.wait(Int(tens) * 10)
    }

    expect play.time() >= before
  }

  for _ in 0..10 {
    play.hold(0)
    play.wait(1950)
  }

  expect play.round.is_over() and play.round.throws.size == 5 and not play.is_moving()
}
