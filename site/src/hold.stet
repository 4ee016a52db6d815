// Who's holding the big button: a key, a pointer, or a click that can't hold anything.
import ./double_click { Spot }
import ./game

// What's keeping the button down. Letting go of any other key or pointer does nothing.
type Holder =
  | key(Text)
  | pointer(Contact)
  | nobody  // A click started the hold, so whatever is pressed next takes it over.

var holder = Holder.nobody

fn press(by: Holder) {
  if not game.play.is_holding() or @holder == :nobody { @holder = by }
  game.press()
}

fn spot_of(event: PointerEvent) -> Spot { Spot { x: event.client_x, y: event.client_y } }

// How a pointer went down on the button, and how long that had been held by then.
type Contact { id: Int, spot: Spot, is_weightless: Bool, held_ms: Int, is_second: Bool }

fn Contact.new(down: PointerEvent) -> Contact {
  is_weightless = down.pressure == 0.0 and not down.touch
  held_ms = if game.play.grip is :holding(so_far) { so_far } else { 0 }
  is_second = double_click.is_second_press
  Contact { id: down.id, spot: spot_of(down), is_weightless, held_ms, is_second }
}

pub action press_pointer(down: PointerEvent) {
  restart if running

  // Giving up a hold can't bring back the aim that it replaced, or a fish that a rush took from it.
  // So if either could happen, a double click's second press waits to see whether it's held.
  contact = Contact(down)
  could_do_harm = game.play.grip != :idle or game.play.is_rolling
  if contact.is_second and could_do_harm and not contact.is_weightless {
    await until not double_click.is_within_half_second
  }

  press(:pointer(contact))
}

// It's none unless this event's pointer is the holder.
fn holding_contact(event: PointerEvent) -> Contact? {
  if @holder is :pointer(contact) and contact.id == event.id { contact } else { none }
}

pub fn cancel_pointer(event: PointerEvent) {
  press_pointer.stop()
  if holding_contact(event) is not none { game.cancel() }
}

pub fn lift_pointer(event: PointerEvent) {
  press_pointer.stop()
  contact = holding_contact(event) else return
  ends_double_click = contact.is_second and double_click.is_within_half_second

  // Chromium passes on a switch's click as a press that has no pressure and takes no time.
  is_switch = contact.is_weightless and game.play.grip == :holding(contact.held_ms)
  if is_switch and contact.held_ms == 0 {
    @holder = :nobody
  } else if has_slid_off(contact, event) or (ends_double_click and not is_switch) {
    game.cancel()
  } else {
    game.release()
  }
}

// A hand that means to keep still may wander this many pixels.
const wobble = 6.0

// The button sinks when it's held, so being outside it doesn't show that the pointer has moved.
fn has_slid_off(contact: Contact, up: PointerEvent) -> Bool {
  is_inside = 0.0 <= up.x <= up.width and 0.0 <= up.y <= up.height
  contact.spot.distance_to(spot_of(up)) > wobble and not is_inside
}

// A pointer that lets go may or may not send a click of its own, which comes within this time.
const trailing_click_ms = 500.0

// A switch or a voice command can click but can't hold, so one click starts and another throws.
// `lifted_at` is the time stamp of the latest pointer to let go of the button.
pub fn click(event: PointerEvent, lifted_at: F64?) {
  is_trailing = lifted_at is some(lifted) and event.time_stamp < lifted + trailing_click_ms
  if is_trailing { return }
  if game.play.is_holding() { game.release() } else { press(:nobody) }
}

pub fn can_hold(key: Str) -> Bool { key == " " or key == "Enter" }

// While the fishmonger is playing, this takes over from him.
pub fn press_key(event: KeyEvent) {
  event.prevent_default()
  if event.repeat { return }
  if game.is_playing { press(:key(event.key)) } else { game.start(game.stall) }
}

pub fn lift_key(event: KeyEvent) {
  if not (game.is_playing and game.play.is_holding()) { return }
  event.prevent_default()
  if @holder == :key(event.key) { game.release() }
}
