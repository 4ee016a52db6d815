// The markets to choose from, each with a small chart of its best streak.
import icons { Icon }
import ./chart { Arcs }
import ./game
import ./record_book
import ./stalls { Stall }

pub view Picker() {
  <section id="markets">
    <h2>"Markets"</h2>
    <ul>
      for stall in game.all_stalls { <li><Card stall={stall}/></li> }
    </ul>
  </section>
}

view Card(stall: Stall) {
  live best = record_book.best(stall, game.pace)
  live orders = stall.market.tickets.size
  live length = @best?.best_streak().length else 0
  live is_sold_out = record_book.is_sold_out(stall, game.pace)
  live heights = stall.market.heights.map(height => "{height}").join(" ")

  <button class="plain" aria-current={stall.id == game.stall.id} on.click={game.start(stall)}>
    <b>{stall.name}</b>
    <small>"{@orders} orders · " <span>"heights {@heights}"</span></small>
    if @best is some(best) {
      <Arcs round={best}/>
    } else {
      <span class="blurb">{stall.blurb}</span>
    }
    <span class="record" class.perfect={@is_sold_out}>
      if @is_sold_out {
        <Icon name={icons.star}/>
        "Sold out"
      } else if @length > 0 {
        "Best streak {@length}"
      } else {
        "No streak yet"
      }
    </span>
  </button>
}
