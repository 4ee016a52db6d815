// The fish in hand, the rail of tickets, and the one button that the game is played with.
import ./aids { Aids }
import ./double_click { Spot }
import ./fish { FishPicture }
import ./game
import ./rail { Rail }

pub view Controls() {
  <section class="controls" aria-label="Controls">
    <Aids/>
    <Hand/>
    <Rail/>
    if game.is_playing { <ThrowButton/> } else { <YourTurnButton/> }
  </section>
}

const fish_to_preview = 4

view Hand() {
  live ice = game.round.market.ice
  live next = game.round.throws.size + 1

  <div class="hand">
    if game.round.in_hand() is some(kind) {
      <p class="held" key={@next}>
        <FishPicture kind={kind}/>
        <span><small>"In hand "</small><b>{kind.label}</b></span>
      </p>
    } else {
      <p class="held"><small>"The ice is empty"</small></p>
    }
    <ol class="waiting" aria-label="Next off the ice">
      for fish in @next..min(@next + fish_to_preview, @ice.size) {
        kind = @ice.get(fish) else continue
        <li><FishPicture kind={kind}/><span class="sr-only">{kind.label}</span></li>
      }
    </ol>
  </div>
}

view YourTurnButton() {
  <button id="your-turn" class="throw" aria-label="Your turn" on.click={game.start(game.stall)}>
    <b>"Your turn"</b>
    <small>"Play {game.stall.name}"</small>
  </button>
}

// A pointer that lets go may or may not send a click, which mustn't count as another press. If it
// does, that comes within this time.
const click_delay_ms = 500.0

view ThrowButton() {
  var ignores_clicks_until = 0.0
  live is_ice_empty = game.round.in_hand() is none
  live label = if @is_ice_empty { "All thrown" } else { "Hold to throw" }

  <button
    id="throw"
    class="throw"
    class.down={game.play.is_holding()}
    aria-label={@label}
    aria-disabled={@is_ice_empty}
    on.pointerdown={if event.button == 0 { press_pointer(event) }}
    // With this handler, the button hears the pointer's release even outside its edges.
    on.pointermove={}
    on.pointerup={
      @ignores_clicks_until = event.time_stamp + click_delay_ms
      lift_pointer(event)
    }
    on.pointercancel={
      press_pointer.stop()
      if holding_contact(event) is not none { game.cancel() }
    }
    on.contextmenu.prevent={}
    on.keydown={if event.key == " " or event.key == "Enter" { press_key(event) }}
    on.click={if event.time_stamp >= @ignores_clicks_until { toggle_hold() }}
  >
    match game.play.grip {
      :idle if @is_ice_empty => <b>{@label}</b>
      :idle => <b>{@label}</b> <small>"Longer is higher"</small> <kbd>"Space"</kbd>
      :holding(_) => <b>{flight_time()}</b> <small>{hold_hint()}</small>
      :ready(_) => <b>{flight_time()}</b> <small>"Leaves on the beat"</small>
    }
    if game.play.is_rolling and not @is_ice_empty { <Fuse/> }
  </button>
}

// In a rush, this burns down to the beat on which the fish will leave.
view Fuse() {
  live left = F64(game.round.throws.size) - game.play.time()

  <span class="fuse"><span style.width="{(100.0 * @left).round()}%"></span></span>
}

fn flight_time() -> Text { Int(game.aim else 1).with_noun("beat", "beats") }

// Someone who's still holding at the top may have gone past the height that they wanted.
fn hold_hint() -> Str {
  if game.play.aim_progress() < 1.0 { "Let go to throw" } else { "Too far? Esc or slide off" }
}

// What's keeping the button down. Letting go of any other key or pointer does nothing.
type Holder =
  | key(Text)
  | pointer(Contact)
  | nobody  // A click started the hold, so whatever is pressed next takes it over.

var holder = Holder.nobody

fn press(by: Holder) {
  if not game.play.is_holding() or @holder == :nobody { @holder = by }
  game.press()
}

fn spot_of(event: PointerEvent) -> Spot { Spot { x: event.client_x, y: event.client_y } }

// How a pointer went down on the button, and how long that had been held by then.
type Contact { id: Int, spot: Spot, is_weightless: Bool, held_ms: Int, is_second: Bool }

fn Contact.new(down: PointerEvent) -> Contact {
  is_weightless = down.pressure == 0.0 and not down.touch
  held_ms = if game.play.grip is :holding(so_far) { so_far } else { 0 }
  is_second = double_click.is_second_press
  Contact { id: down.id, spot: spot_of(down), is_weightless, held_ms, is_second }
}

action press_pointer(down: PointerEvent) {
  restart if running

  // Giving up a hold can't bring back the aim that it replaced, or a fish that a rush took from it.
  // So if either could happen, a double click's second press waits to see whether it's held.
  contact = Contact(down)
  could_do_harm = game.play.grip != :idle or game.play.is_rolling
  if contact.is_second and could_do_harm and not contact.is_weightless {
    await until not double_click.is_within_half_second
  }

  press(:pointer(contact))
}

// It's none unless this event's pointer is the holder.
fn holding_contact(event: PointerEvent) -> Contact? {
  if @holder is :pointer(contact) and contact.id == event.id { contact } else { none }
}

fn lift_pointer(event: PointerEvent) {
  press_pointer.stop()
  contact = holding_contact(event) else return
  ends_double_click = contact.is_second and double_click.is_within_half_second

  // Chromium passes on a switch's click as a press that has no pressure and takes no time.
  is_switch = contact.is_weightless and game.play.grip == :holding(contact.held_ms)
  if is_switch and contact.held_ms == 0 {
    @holder = :nobody
  } else if has_slid_off(contact, event) or (ends_double_click and not is_switch) {
    game.cancel()
  } else {
    game.release()
  }
}

// A hand that means to keep still may wander this many pixels.
const wobble = 6.0

// The button sinks when it's held, so being outside it doesn't show that the pointer has moved.
fn has_slid_off(contact: Contact, up: PointerEvent) -> Bool {
  is_inside = 0.0 <= up.x <= up.width and 0.0 <= up.y <= up.height
  contact.spot.distance_to(spot_of(up)) > wobble and not is_inside
}

// A switch or a voice command can click but can't hold, so one click starts and another throws.
fn toggle_hold() {
  if game.play.is_holding() { game.release() } else { press(:nobody) }
}

fn press_key(event: KeyEvent) {
  event.prevent_default()
  if event.repeat { return }
  if game.is_playing { press(:key(event.key)) } else { game.start(game.stall) }
}

// These two hear the whole page. Space throws when nothing has the focus, and is otherwise left to
// whatever has it.
pub fn key_down(event: KeyEvent) {
  if event.key == " " and event.target_is_self { press_key(event) }
  if event.key == "Escape" { game.pause() }
  aids.key_down(event)

  // If the focus moves while Space is down, its repeats would press the button that now has it.
  if event.key == " " and event.repeat { event.prevent_default() }
}

pub fn key_up(event: KeyEvent) {
  if (event.key == " " or event.key == "Enter") and game.is_playing and game.play.is_holding() {
    event.prevent_default()
    if @holder == :key(event.key) { game.release() }
  }
}
