// The fishmonger plays a market's solution himself, with the same button as the player.
import ./market { Market, Recipe }
import ./pace { Millis }
import ./play { Play }

// The page opens on this one. It isn't among the stalls, so it gives nothing away.
const showpiece =
  Market(Recipe { heights: [1, 2, 3, 4, 5, 6, 7], opening: 5, orders: 20, kinds: 5, seed: 157 })

// The showpiece, far enough along that the air is full.
pub fn opening() -> Play {
  var play = Play(showpiece, :patient)
  while play.round.beat < 7 { advance(edit play, 50) }
  play
}

pub fn advance(edit play: Play, elapsed_ms: Millis) {
  play.advance(elapsed_ms)
  wanted = play.round.market.solution.get(play.round.throws.size) else return
  match play.grip {
    :idle => play.press()
    // He lingers on the height for a moment, so that it can be seen.
    :holding(_) => if play.aim() == wanted and play.aim_progress() >= 0.5 { play.release() }
    :ready(_) => {}
  }
}
