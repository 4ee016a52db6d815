// The fish in hand, the rail of tickets, and the one button that the game is played with.
import ./aids { Aids }
import ./fish { FishPicture }
import ./game
import ./hold
import ./rail { Rail }

pub view Controls() {
  <section class="controls" aria-label="Controls">
    <Aids/>
    <Hand/>
    <Rail/>
    if game.is_playing { <ThrowButton/> } else { <YourTurnButton/> }
  </section>
}

const fish_to_preview = 4

view Hand() {
  live ice = game.round.market.ice
  live next = game.round.throws.size + 1

  <div class="hand">
    if game.round.in_hand() is some(kind) {
      <p class="held" key={@next}>
        <FishPicture kind={kind}/>
        <span><small>"In hand "</small><b>{kind.label}</b></span>
      </p>
    } else {
      <p class="held"><small>"The ice is empty"</small></p>
    }
    <ol class="waiting" aria-label="Next off the ice">
      for fish in @next..min(@next + fish_to_preview, @ice.size) {
        kind = @ice.get(fish) else continue
        <li><FishPicture kind={kind}/><span class="sr-only">{kind.label}</span></li>
      }
    </ol>
  </div>
}

view YourTurnButton() {
  <button id="your-turn" class="throw" aria-label="Your turn" on.click={game.start(game.stall)}>
    <b>"Your turn"</b>
    <small>"Play {game.stall.name}"</small>
  </button>
}

view ThrowButton() {
  var lifted_at: F64? = none
  live is_ice_empty = game.round.is_ice_empty()
  live label = if @is_ice_empty { "All thrown" } else { "Hold to throw" }

  <button
    id="throw"
    class="throw"
    class.down={game.play.is_holding()}
    aria-label={@label}
    aria-disabled={@is_ice_empty}
    on.pointerdown={if event.button == 0 { hold.press_pointer(event) }}
    // With this handler, the button hears the pointer's release even outside its edges.
    on.pointermove={}
    on.pointerup={
      @lifted_at = event.time_stamp
      hold.lift_pointer(event)
    }
    on.pointercancel={hold.cancel_pointer(event)}
    on.contextmenu.prevent={}
    on.keydown={if hold.can_hold(event.key) { hold.press_key(event) }}
    on.click={hold.click(event, @lifted_at)}
  >
    match game.play.grip {
      :idle if @is_ice_empty => <b>{@label}</b>
      :idle => <b>{@label}</b> <small>"Longer is higher"</small> <kbd>"Space"</kbd>
      :holding(_) => <b>{flight_time()}</b> <small>{hold_hint()}</small>
      :ready(_) => <b>{flight_time()}</b> <small>"Leaves on the beat"</small>
    }
    if game.rush_state == :rolling { <Fuse/> }
  </button>
}

// In a rush, this burns down to the beat on which the fish will leave.
view Fuse() {
  live left = F64(game.round.throws.size) - game.play.time()

  <span class="fuse"><span style.width="{(100.0 * @left).round()}%"></span></span>
}

fn flight_time() -> Text { Int(game.aim else 1).with_noun("beat", "beats") }

// Someone who's still holding at the top may have gone past the height that they wanted.
fn hold_hint() -> Str {
  if game.play.aim_progress() < 1.0 { "Let go to throw" } else { "Too far? Esc or slide off" }
}
