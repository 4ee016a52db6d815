import icons { Icon }
import widgets/toasts
import widgets/tooltips
import ./game
import ./help { Help }
import ./pace { Pace }
import ./sound

pub view Toolbar() {
  <header>
    <h1>"Salmon in the Air"</h1>
    <PaceSwitch/>
    <div class="actions">
      if game.pace == :rush {
        <Tool label="Pause" disabled={game.rush_state != :rolling} on.click={pause()}>
          <Icon name={icons.pause}/>
        </Tool>
      }
      <Tool label="Start over" on.click={game.start(game.stall)}>
        <Icon name={icons.rotate_ccw}/>
      </Tool>
      <Tool label="Show me" on.click={game.watch_solution()}><Icon name={icons.eye}/></Tool>
      <BackwardsButton/>
      <Tool label="Markets" on.click={show_markets()}><Icon name={icons.store}/></Tool>
    </div>
    <div class="extras">
      <button
        class="ghost icon"
        aria-label="Sound"
        data-tip="Sound"
        aria-pressed={sound.is_on}
        on.click={toggle_sound()}
      >
        <Icon name={if sound.is_on { icons.volume_2 } else { icons.volume_x }}/>
      </button>
      <HelpButton/>
    </div>
    <tooltips.Tooltips/>
    <toasts.ToastList/>
  </header>
}

view PaceSwitch() {
  <div class="segmented" role="group" aria-label="Pace">
    for pace in Pace.all {
      <button aria-pressed={pace == game.pace} on.click={game.set_pace(pace)}>{pace.label}</button>
    }
  </div>
}

// Where it's refused, it still hears a press, since a finger gets no tooltip to say why.
view BackwardsButton() {
  live is_refused = game.mode != :welcome and game.turned_stall is none
  live reason = "{game.stall.name} can't be sold out backwards."

  fn press() {
    if game.turned_stall is some(turned) {
      game.start(turned)
    } else {
      toasts.show(@reason)
      game.focus_big_button()
    }
  }

  <Tool
    label="Backwards"
    aria-pressed={game.stall.direction == :backwards}
    aria-disabled={@is_refused}
    data-tip={if @is_refused { some(@reason) } else { none }}
    disabled={game.mode == :welcome}
    on.click={press()}
  >
    <Icon name={icons.arrow_left_right}/>
  </Tool>
}

view HelpButton() {
  var is_open = false

  fn open() {
    game.pause()
    @is_open = true
  }

  fn close() {
    @is_open = false
    game.focus_big_button()
  }

  <button class="ghost icon" aria-label="How to play" data-tip="How to play" on.click={open()}>
    <Icon name={icons.circle_question_mark}/>
  </button>
  if @is_open { <Help on.close={close()}/> }
}

// A narrow window shows only the icon.
view Tool(label: Str, children: view(), ...button) {
  <button class="ghost" ...>children()<span>{label}</span></button>
}

fn pause() {
  game.pause()
  game.focus_big_button()
}

// From the big button, Tab goes on to the first market.
fn show_markets() {
  pause()
  Window.scroll_to("markets")
}

fn toggle_sound() {
  sound.toggle()
  game.focus_big_button()
}
