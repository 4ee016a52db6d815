// The chart of the round that's being played, which scrolls sideways if it doesn't fit.
import ./chart { AimedArc, Chart, LosingArc, Playhead, roomy_column_px }
import ./game

pub view ThisRound() {
  <section id="this-round" class="panel" aria-label="This round">
    <div id="chart-window">
      <Chart round={game.round} is_roomy={true}>
        <Playhead time={game.play.time()}/>
        if game.losing_throw is some(fish) { <LosingArc round={game.round} fish={fish}/> }
        if game.aim is some(height) { <AimedArc round={game.round} height={height}/> }
      </Chart>
    </div>
  </section>
}

var window_width = Window.size().0

task follow_the_window {
  loop {
    await Window.wait_for(["resize"])
    @window_width = Window.size().0
  }
}

// The `narrow` layout goes up to this width, which is --narrow-width in layouts.css.
const narrow_width_px = 720

// How much of the window's width doesn't show the chart's columns. This follows the padding of
// `main` and `.panel` in style.css, and the labels' column in chart.css, with a little to spare. A
// test measures the page against it.
fn margins_px(width: Int) -> Int {
  (page_padding, panel_padding, labels) = if width <= narrow_width_px {
    (6, 8, 0)
  } else {
    (20, 18, 56)
  }

  2 * page_padding + 2 * panel_padding + labels
}

live columns_shown = (@window_width - margins_px(@window_width)) / roomy_column_px

live next_fish = game.round.throws.size

// A few thrown fish show before the one in hand, or more if that brings in the losing throw.
live first_column = match game.losing_throw {
  some(fish) if game.has_receipt => fish - 1
  some(fish) if @next_fish - fish < @columns_shown => min(fish, @next_fish - 2)
  else => @next_fish - 2
}

// In between these, the player is free to scroll ahead.
task follow_the_fish {
  restart on @first_column, @next_fish, @window_width, game.request_count

  Window.scroll("chart-window", max(@first_column, 0) * roomy_column_px, 0)
}
