import ./samples { after_test_day, small_market }
import ./stalls

fn Play.wait(edit self, ms: Int) {
  for _ in 0..ms / 10 { @advance(10) }
}

fn Play.hold(edit self, ms: Int) {
  @press()
  @wait(ms)
  @release()
}

test "a patient beat waits for each throw" {
  var play = Play(small_market(), :patient)
  play.hold(850)
  expect play.round.throws == [3]
  play.wait(350)
  expect play.time() == 0.5
  play.wait(60_000)
  expect play.time() == 1.0 and play.round.throws == [3] and not play.is_moving()
}

test "a throw that's let go early leaves on the beat" {
  var play = Play(small_market(), :patient)
  play.hold(0)
  play.hold(400)
  expect play.round.throws == [1] and play.aim() == 2
  play.wait(300)
  expect play.round.throws == [1, 2] and play.aim() is none
}

test "a patient hold carries on across a beat" {
  var play = Play(small_market(), :patient)
  play.hold(0)
  play.hold(1250)
  expect play.round.throws == [1, 4]
}

test "a rush starts with the first throw, and then throws an untouched fish as low as it can" {
  var play = Play(small_market(), :rush)
  play.wait(5000)
  expect play.round.throws == []
  play.hold(800)
  play.wait(1940)
  expect play.round.throws == [4]
  play.wait(10)
  expect play.round.throws == [4, 1]
}

test "a rush throws a fish that's still being held, and the late release does nothing" {
  var play = Play(small_market(), :rush)
  play.hold(0)
  play.wait(1650)
  play.hold(700)
  expect play.round.throws == [1, 2] and play.aim() is none
}

test "pressing again before the beat replaces the aim" {
  var play = Play(small_market(), :rush)
  play.hold(0)
  play.hold(650)
  play.hold(250)
  play.wait(1050)
  expect play.round.throws == [1, 2]
}

test "a paused rush stops on the next beat, and goes on with the next throw" {
  var play = Play(small_market(), :rush)
  play.hold(0)
  play.press()
  play.pause()
  play.wait(10_000)
  expect play.round.throws == [1] and play.time() == 1.0
  play.hold(550)
  play.wait(1950)
  expect play.round.throws == [1, 3, 1]
}

test "only a rush has a state, and only until its ice is empty" {
  var patient = Play(small_market(), :patient), rush = Play(small_market(), :rush)
  expect patient.rush_state() is none and rush.rush_state() == :waiting
  patient.hold(0)
  rush.hold(0)
  expect patient.rush_state() is none and rush.rush_state() == :rolling
  rush.pause()
  expect rush.rush_state() == :waiting
  while not rush.round.is_ice_empty() {
    rush.hold(0)
    rush.wait(100)
  }

  expect rush.rush_state() is none
  rush.pause()
  expect rush.rush_state() is none
}

test "a frame that comes very late doesn't skip heights" {
  var play = Play(small_market(), :patient)
  play.press()
  play.advance(5000)
  expect play.aim() == 1
}

// Unlike the fishmonger, this player stops to think before each throw, and holds by the clock.
test "every market can be sold out in a rush, by holds at either end of each height's window" {
  market = stalls.all(after_test_day(each(0..4)))[each(0..8)].market
  (thinking_ms, late_ms) = (each(0, 950), each(0, 240))
  var play = Play(market, :rush)
  for fish, height in market.solution {
    play.wait(thinking_ms)
    play.hold(250 * market.heights.count(other => other < height) + late_ms)
    while play.round.throws.size == fish { play.wait(10) }
  }

  play.wait(7 * 700)
  expect play.round.throws == market.solution
  expect play.round.is_over() and play.round.is_sold_out()
}

type Step = press | release | cancel | pause | wait(tens_of_ms: u8)

fn Play.perform(edit self, step: Step) {
  match step {
    :press => @press()
    :release => @release()
    :cancel => @cancel()
    :pause => @pause()
    :wait(tens) => @wait(Int(tens) * 10)
  }
}

test "whatever is pressed, time only goes forward and the round can be finished" (
  pace: Pace,
  steps: List<Step>,
) {
  var play = Play(small_market(), pace)
  for step in steps {
    before = play.time()
    play.perform(step)
    expect play.time() >= before
  }

  for _ in 0..10 {
    play.hold(0)
    play.wait(1950)
  }

  expect play.round.is_over() and play.round.throws.size == 5 and not play.is_moving()
}

test "a take back works in the air and once the round is over, as far as the first fish" {
  var play = Play(small_market(), :rush)
  play.ask_for(:take_back)
  expect not play.is_practice()
  play.hold(800)
  play.wait(500)
  play.ask_for(:take_back)
  expect play.round.throws == [] and play.time() == 0.0 and not play.is_moving()

  play.hold(800)
  play.wait(20_000)
  expect play.round.is_over()
  for fish in reverse 0..5 {
    play.ask_for(:take_back)
    play.wait(5000)
    expect play.round.throws.size == fish and play.time() == F64(fish)
  }

  expect play.is_practice() and not play.can_ask_for(:take_back)
}

test "either aid keeps in hand a fish that has been let go, and undoes nothing more" {
  var play = Play(small_market(), each(Pace.patient, :rush))
  play.hold(0)
  play.hold(0)
  play.ask_for(each(Aid.hint, :take_back))
  play.wait(5000)
  expect play.round.throws == [1] and play.time() == 1.0 and play.aim() is none
}

test "after a take back, the round goes on as if that throw had never been made" (
  pace: Pace,
  before: List<Step>,
  flight_tens_of_ms: u8,
  after: List<Step>,
) {
  var plain = Play(small_market(), pace)
  for step in before { plain.perform(step) }
  plain.pause()
  plain.wait(5000)
  if not plain.round.awaits_throw() { return }

  var undone = copy plain
  undone.hold(500)
  undone.wait(min(Int(flight_tens_of_ms) * 10, 1900))
  undone.ask_for(:take_back)
  expect undone.round == plain.round
  for step in after {
    plain.perform(step)
    undone.perform(step)
    expect Play { ..undone, aid: none, before_practice: none } == plain
  }
}

test "whatever is done in practice, what counts for the record stays as it was" (
  pace: Pace,
  steps: List<(Step, Aid?)>,
) {
  var play = Play(small_market(), pace)
  play.hold(800)
  counted = copy play.round
  play.ask_for(each(Aid.hint, :take_back))
  for (step, aid) in steps {
    play.perform(step)
    if aid is some(asked) { play.ask_for(asked) }
  }

  expect play.is_practice() and play.for_the_record() == counted
}
