import time { Date }
import ./stalls

type FrameMs = Int where 4 <= it <= 2000

test "at either pace and any frame rate, the fishmonger serves everyone" (
  date: Date,
  stall: u8,
  pace: Pace,
  frame_ms: FrameMs,
) {
  market = stalls.all(date)[stall % 8].market
  var play = Play(market, pace)
  while not play.round.is_over() { advance(edit play, frame_ms) }
  expect play.round.sold() == market.tickets.size
}

test "uneven frames don't put him off" (date: Date, stall: u8, pace: Pace, gaps: [FrameMs; 3]) {
  market = stalls.all(date)[stall % 8].market
  expect play_through(market, pace, [gaps[0], gaps[1], gaps[2]]).round.throws == market.solution
}
