import time { Date }
import ./stalls

type FrameMs = Int where 4 <= it <= 2000

test "at any frame rate, the fishmonger serves everyone" (
  date: Date,
  stall: u8,
  frame_ms: FrameMs,
) {
  market = stalls.all(date)[stall % 8].market
  var play = Play(market, :patient)
  while not play.round.is_over() { advance(edit play, frame_ms) }
  expect play.round.sold() == market.tickets.size
}
