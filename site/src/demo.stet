// The fishmonger plays a market's solution himself, with the same button as the player.
import ./market { Market, Recipe, top_height }
import ./pace { Millis, Pace }
import ./play { Play, longest_frame_ms }

// The page opens on this one. It isn't among the stalls, so it gives nothing away.
const showpiece =
  Market(Recipe { heights: [1, 2, 3, 4, 5, 6, 7], opening: 5, orders: 20, kinds: 5, seed: 157 })

// The showpiece, far enough along that the air is full.
pub fn opening() -> Play {
  var play = Play(showpiece, :patient)
  while play.round.beat < 7 { advance(edit play, 50) }
  play
}

pub fn advance(edit play: Play, elapsed_ms: Millis) {
  claim if is_on_course(old play) { is_on_course(play) }
  claim play.pace == old play.pace
  claim if elapsed_ms > 0 and not old play.round.is_over() { is_further_on(play, old play) }

  play.advance(elapsed_ms)
  wanted = play.round.market.solution.get(play.round.throws.size) else return
  match play.grip {
    :idle => play.press()
    // He lingers on the height for a moment, so that it can be seen.
    :holding(held_ms) => if play.aim() == wanted and is_past_halfway(play.pace, held_ms) {
      play.release()
    }
    :ready(_) => {}
  }
}

fn is_past_halfway(pace: Pace, held_ms: Millis) -> Bool {
  held_ms % pace.step_ms >= pace.step_ms / 2
}

// Every throw so far has followed the solution, and there's still time for the next one to.
spec fn is_on_course(play: Play) -> Bool {
  (market, thrown) = (play.round.market, play.round.throws.size)
  if play.round.throws != market.solution[..thrown] { return false }
  wanted = market.solution.get(thrown) else return true
  step = market.heights.find(wanted) else return false
  match play.grip {
    :idle => play.since_beat_ms == 0
    :holding(held_ms) => held_ms < play.pace.hold_for(step) + play.pace.step_ms / 2
      and (not play.is_rolling or play.since_beat_ms <= held_ms + longest_frame_ms)
    :ready(height) => height == wanted
  }
}

// The gaps between frames, which repeat for as long as they're needed.
pub type Frames = List<Millis> where it.size > 0 and it.all(gap_ms => gap_ms > 0)

// Every market can be sold out with the button, at either pace, however the frames come. The page
// doesn't call this, which is here for its claims.
pub fn play_through(market: Market, pace: Pace, frames: Frames) -> Play {
  claim terminates
  claim never panics
  claim identical(result.round.market, market) and result.pace == pace
  claim result.round.is_over() and result.round.is_run(0, market.tickets.size)
  claim Play.pause never called

  // With so few heights, no beat or hold is as long as time_left allows for.
  proof pigeonhole_in_range(market.heights, height => height, 1, top_height + 1)
  prove market.heights.size <= top_height

  var play = Play(market, pace), frame = 0
  while not play.round.is_over() {
    invariant is_on_course(play) and identical(play.round.market, market) and play.pace == pace
    decreases (
      market.ice.size + top_height - play.round.beat,
      market.ice.size - play.round.throws.size,
      time_left(play),
    )

    advance(edit play, frames[frame])
    frame = (frame + 1) % frames.size
  }

  play
}

spec fn is_further_on(after: Play, before: Play) -> Bool {
  if after.round.beat != before.round.beat { return after.round.beat > before.round.beat }
  if after.round.throws.size != before.round.throws.size {
    return after.round.throws.size > before.round.throws.size
  }

  time_left(after) < time_left(before)
}

// No less than the time until the next throw or beat.
spec fn time_left(play: Play) -> Int {
  if not play.round.awaits_throw() { return 10_000 - play.since_beat_ms }
  if play.grip is :holding(held_ms) { 10_000 - held_ms } else { 10_001 }
}
