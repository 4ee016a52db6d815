import ./game
import ./words

// It lies over the top corners of the scene.
pub view Scoreboard() {
  <div class="scoreboard">
    <hgroup>
      if game.mode == :welcome {
        <h2>"Juggle the line into order"</h2>
        <p>"The fish come off the ice in one order, and the customers want them in another."</p>
      } else {
        <h2>{game.stall.name}</h2>
        <p>{game.stall.blurb}</p>
      }
    </hgroup>
    <dl>
      <div>
        <dt>"Sold"</dt>
        <dd>{game.round.sold()} <small>"/{game.round.market.tickets.size}"</small></dd>
      </div>
      <div><dt>"Streak"</dt><dd>{game.round.current_streak()}</dd></div>
      if game.is_playing { <div><dt>"Best"</dt><dd>{game.best_streak}</dd></div> }
    </dl>
    if game.is_practice { <mark>"Practice"</mark> }
  </div>
}

pub view Commentary() {
  <div class="talk">
    <Remarks/>
    if game.hint is some(:lost_by(_)) {
      <button on.click={game.go_back_to_losing_throw()}>"Go back there"</button>
    }
  </div>
}

view Remarks() {
  <p class="commentary" role="status">
    match game.mode {
      :welcome => {
        <b>"Hold longer to throw higher. "</b>
        <span>"Higher fish stay up for more beats, so later ones slip under."</span>
      }
      :watching => {
        <b>"Here's one way to serve everyone. "</b>
        <span>"Try it yourself whenever you like."</span>
      }
      :playing => {
        <b>"{words.report(game.round)} "</b>
        if game.hint is some(hint) {
          <span class="hint" key={game.request_count}>{words.hint(game.round, hint)}</span>
        } else {
          <span>{next_step()}</span>
        }
      }
    }
  </p>
}

fn next_step() -> Text {
  if game.rush_state == :waiting {
    return "The beat waits until you throw, and then it won't stop."
  }

  words.advice(game.round)
}
