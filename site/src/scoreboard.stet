import ./game
import ./words

// It lies over the top corners of the scene.
pub view Scoreboard() {
  <div class="scoreboard">
    <hgroup>
      <h2>{game.stall.name}</h2>
      <p>{game.stall.blurb}</p>
    </hgroup>
    <dl>
      <div>
        <dt>"Sold"</dt> <dd>
          {game.round.sold()}<small>"/{game.round.market.tickets.size}"</small>
        </dd>
      </div>
      <div><dt>"Streak"</dt> <dd>{game.round.current_streak()}</dd></div>
      <div><dt>"Best"</dt> <dd>{game.best_streak}</dd></div>
    </dl>
  </div>
}

pub view Commentary() {
  live is_paused =
    game.pace == :rush and not game.play.is_rolling and game.round.in_hand() is not none
  live advice = if @is_paused {
    "The beat waits until you throw, and then it won't stop."
  } else {
    words.advice(game.round)
  }

  <p class="commentary" role="status">
    <b>{words.report(game.round)}</b>
    " "
    <span>{@advice}</span>
  </p>
}
