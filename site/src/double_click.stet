// When a click or a tap puts something else under the pointer, a second on that spot within half a
// second does nothing. This hears each press before the page does, so it covers every button, and
// the help's backdrop and the notices too.
import browser
import ./game
import ./pointer { Press, spot_of }

// A press can be the second of a double click for this long after the first click.
const double_click_time = 500ms

// The two taps of a double tap may be this many pixels apart.
const fingertip = 48.0

type FirstClick { control: Element, event: MouseEvent, scroll_y: F64 }

// The latest click on a control, until `double_click_time` is up.
var first_click: FirstClick? = none

// The latest press, if it's the second of a double click.
var second_press: Press? = none

action remember(click: FirstClick) {
  restart if running

  @first_click = click
  await sleep(double_click_time)
  @first_click = none
}

task listen {
  window.on_pointerdown(down => hear_pointer(down), capture: true)

  // A tap's mousedown comes just before its click. On a busy page, its pointerdown may have come
  // too soon to tell, before the first tap's click.
  window.on_mousedown(down => hear_press(down), capture: true)
  window.on_click(click => hear_click(click), capture: true)
  await sleep(forever)
}

fn hear_pointer(down: browser.PointerEvent) {
  @second_press = none
  hear_press(down)
}

fn hear_press(down: MouseEvent) {
  if @second_press is none and @first_click is some(first) and first.has_put_something_under(down) {
    @second_press = Press(down, is_second: true)
  }

  // This keeps the focus where the first click left it.
  if @second_press is not none { down.prevent_default() }
}

fn hear_click(click: browser.PointerEvent) {
  // A key that presses a button sends a click too, with a count of 0.
  if click.detail == 0 { return }

  if @second_press.take() is some(press) and not press.is_switch_at_click(click) {
    click.prevent_default()
    click.stop_propagation()
  } else if control_around(click.target_element) is some(control) {
    remember(FirstClick { control, event: click, scroll_y: window.scroll_y })
  }
}

fn control_around(element: Element?) -> Element? { (try element).closest("button, dialog") }

fn FirstClick.has_put_something_under(self, down: MouseEvent) -> Bool {
  pressed = control_around(down.target_element)
  if @control.is_same_node(pressed) { return false }

  // The big button takes the whole of Your turn's place.
  if @control.id == "your-turn" and pressed?.id == "throw" { return true }

  spot = spot_of(@event)
  has_stayed_put = window.scroll_y == @scroll_y
    and @control.is_same_node(control_around(document.element_from_point(spot.x, spot.y)))
  not has_stayed_put and spot.distance_to(spot_of(down)) <= fingertip
}

// The big button acts as it goes down and as it's let go, before there's a click to stop. So it
// gets its presses from here, and asks about each at those two moments.
pub fn press_from(down: MouseEvent) -> Press { Press(down, is_second: @second_press is not none) }

// A second press starts a hold, in case it's meant. But giving that up can't bring back an aim that
// it replaced, or a fish that a rush took from it, so if either could happen, the hold has to wait.
pub fn must_wait(press: Press) -> Bool {
  could_do_harm = game.play.grip != :idle or game.play.is_rolling
  press.is_second and could_do_harm and not press.is_weightless
}

pub fn wait_until_time_is_up() { await until @first_click is none }

// A second press counts only if it's still held when `double_click_time` is up.
pub fn is_let_go_too_soon(press: Press) -> Bool {
  press.is_second and @first_click is not none and not press.is_switch_at_release()
}
