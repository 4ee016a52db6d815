// Who's holding the big button: a key, a pointer, or a click that can't hold anything.
import ./double_click
import ./game
import ./pointer { Press, browser_event, spot_of }

// What's keeping the button down. Letting go of any other key or pointer does nothing.
type Holder =
  | key(Text)
  | pointer(id: Int, press: Press)
  | nobody  // A click started the hold, so whatever is pressed next takes it over.

var holder = Holder.nobody

fn begin(by: Holder) {
  if not game.play.is_holding() or @holder == :nobody { @holder = by }
  game.press()
}

pub fn press_pointer(down: PointerEvent) {
  press_when_allowed(down.id, double_click.press_from(browser_event(down)))
}

action press_when_allowed(id: Int, press: Press) {
  restart if running

  if double_click.must_wait(press) { await double_click.wait_until_time_is_up() }
  begin(:pointer(id, press))
}

// It's none unless this event's pointer is the holder.
fn holding_press(event: PointerEvent) -> Press? {
  if @holder is :pointer(id, press) and id == event.id { press } else { none }
}

pub fn cancel_pointer(event: PointerEvent) {
  press_when_allowed.stop()
  if holding_press(event) is not none { game.cancel() }
}

pub fn lift_pointer(up: PointerEvent) {
  press_when_allowed.stop()
  press = holding_press(up) else return
  if press.is_switch_at_release() and press.held_ms == 0 {
    // A switch's first click leaves the hold going, and its second throws.
    @holder = :nobody
  } else if has_slid_off(press, up) or double_click.is_let_go_too_soon(press) {
    game.cancel()
  } else {
    game.release()
  }
}

// A hand that means to keep still may wander this many pixels.
const wobble = 6.0

// The button sinks when it's held, so being outside it doesn't show that the pointer has moved.
fn has_slid_off(press: Press, up: PointerEvent) -> Bool {
  is_inside = 0.0 <= up.x <= up.width and 0.0 <= up.y <= up.height
  press.spot.distance_to(spot_of(browser_event(up))) > wobble and not is_inside
}

// A pointer that lets go may or may not send a click of its own, which comes within this time.
const trailing_click_ms = 500.0

// A switch or a voice command can click but can't hold, so one click starts and another throws.
// `lifted_at` is the time stamp of the latest pointer to let go of the button.
pub fn click(event: PointerEvent, lifted_at: F64?) {
  is_trailing = lifted_at is some(lifted) and event.time_stamp < lifted + trailing_click_ms
  if is_trailing { return }
  if game.play.is_holding() { game.release() } else { begin(:nobody) }
}

pub fn can_hold(key: Str) -> Bool { key == " " or key == "Enter" }

// While the fishmonger is playing, this takes over from him.
pub fn press_key(event: KeyEvent) {
  event.prevent_default()
  if event.repeat { return }
  if game.is_playing { begin(:key(event.key)) } else { game.start(game.stall) }
}

pub fn lift_key(event: KeyEvent) {
  if not (game.is_playing and game.play.is_holding()) { return }
  event.prevent_default()
  if @holder == :key(event.key) { game.release() }
}
