// How the round went, and what to do next.
import ./game
import ./words

pub view Receipt() {
  live round = game.round
  live next = if @round.is_sold_out() { game.next_stall } else { none }

  <section id="receipt" class="light" aria-labelledby="verdict">
    <h2 id="verdict">
      if not @round.is_sold_out() {
        "Closing time"
      } else if game.is_practice {
        "Sold out in practice"
      } else {
        "Sold out!"
      }
    </h2>
    <dl>
      <div>
        <dt>"Customers served"</dt><dd>"{@round.sold()} of {@round.market.tickets.size}"</dd>
      </div>
      <div>
        <dt>
          "Longest streak" if game.has_set_record { " " <mark>"New best"</mark> }
        </dt>
        <dd>{@round.best_streak().length}</dd>
      </div>
      <div><dt>"Fish for the cat"</dt><dd>{@round.wasted().size}</dd></div>
    </dl>
    if game.losing_throw is some(fish) { <p>{words.loss(@round, fish)}</p> }
    <footer>
      if not game.is_practice and @next is some(stall) {
        <button class="primary" autofocus on.click={game.start(stall)}>"Next market"</button>
        <button on.click={game.start(game.stall)}>"Play again"</button>
      } else {
        <button class="primary" autofocus on.click={game.start(game.stall)}>"Play again"</button>
        if @next is some(stall) {
          <button on.click={game.start(stall)}>"Next market"</button>
        }
        if not @round.is_sold_out() {
          <button on.click={game.watch_solution()}>"See it done"</button>
          <button on.click={game.go_back_to_losing_throw()}>"Go back there"</button>
        }
      }
    </footer>
  </section>
}
