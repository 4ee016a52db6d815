import ./chart { Chart }
import ./game
import ./record_book
import ./round { Round }

pub view BestStreak() {
  <section id="best" class="panel">
    <header>
      <h2>"Best streak"</h2>
      <p>"{game.stall.name} · {game.pace.label}"</p>
      if game.best is some(best) { <strong>{summary(best)}</strong> }
    </header>
    if record_book.is_unreadable {
      <p class="unreadable">"Your saved streaks couldn't be read, so they start afresh."</p>
    }
    if game.best is some(best) {
      <Chart round={best}/>
    } else {
      <p class="nothing-yet">
        "Make a sale, and your longest streak here will be kept as a chart."
      </p>
    }
  </section>
}

fn summary(round: Round) -> Text {
  streak = round.best_streak()
  match streak.length {
    0 => "No sales"
    1 => "1 sale, No. {streak.first + 1}"
    length if round.is_sold_out() => "All {length} in a row"
    length => "{length} in a row, Nos. {streak.first + 1} to {streak.first + length}"
  }
}
