import icons { Icon }
import ./game
import ./pace { Pace }

pub view Toolbar() {
  <header>
    <h1>"Salmon in the Air"</h1>
    <div class="segmented" role="group" aria-label="Pace">
      for pace in Pace.all {
        <button aria-pressed={pace == game.pace} on.click={game.set_pace(pace)}>
          {pace.label}
        </button>
      }
    </div>
    <div class="actions">
      if game.pace == :rush {
        <button
          class="ghost"
          disabled={not game.play.is_rolling or game.round.in_hand() is none}
          on.click={
            game.pause()
            Window.focus("throw")
          }
        >
          <Icon name={icons.pause}/>
          <span>"Pause"</span>
        </button>
      }
      <button class="ghost" on.click={game.start(game.stall)}>
        <Icon name={icons.rotate_ccw}/>
        <span>"Start over"</span>
      </button>
      <button class="ghost" on.click={game.watch_solution()}>
        <Icon name={icons.eye}/>
        <span>"Show me"</span>
      </button>
      <button class="ghost" on.click={Window.scroll_to("markets")}>
        <Icon name={icons.store}/>
        <span>"Markets"</span>
      </button>
    </div>
  </header>
}
