// When a click or a tap puts something else under the pointer, a second on that spot within half a
// second does nothing. This hears each press before the page does, so it covers every button, and
// the help's backdrop and the notices too.
import browser

// The two taps of a double tap may be this many pixels apart.
const fingertip = 48.0

// A place in the window, in pixels.
pub data Spot { x: F64, y: F64 }

pub fn Spot.distance_to(self, other: Spot) -> F64 {
  max((other.x - @x).abs(), (other.y - @y).abs())
}

fn spot_of(event: MouseEvent) -> Spot { Spot { x: event.client_x, y: event.client_y } }

type FirstClick { control: Element, event: MouseEvent, scroll_y: F64 }
type SecondPress { began: MonotonicTime, is_weightless: Bool }

// The latest click on a control, for half a second.
var first_click: FirstClick? = none

// The latest press, if it's the second of a double click.
var second_press: SecondPress? = none

// The big button acts before there's a click, so it has to ask.
pub live is_second_press = @second_press is not none
pub live is_within_half_second = @first_click is not none

action remember(click: FirstClick) {
  restart if running

  @first_click = click
  await sleep(500ms)
  @first_click = none
}

task listen {
  window.on_pointerdown(down => hear_pointer(down), capture: true)

  // A tap's mousedown comes just before its click. On a busy page, its pointerdown may have come
  // too soon to tell, before the first tap's click.
  window.on_mousedown(down => hear_press(down, is_weightless: false), capture: true)
  window.on_click(click => hear_click(click), capture: true)
  await sleep(forever)
}

fn hear_pointer(down: browser.PointerEvent) {
  @second_press = none
  hear_press(down, is_weightless: down.pressure == 0.0 and down.pointer_type != "touch")
}

fn hear_press(down: MouseEvent, is_weightless: Bool) {
  if not @is_second_press and @first_click is some(first) and first.has_put_something_under(down) {
    @second_press = SecondPress { began: Clock.monotonic(), is_weightless }
  }

  // This keeps the focus where the first click left it.
  if @is_second_press { down.prevent_default() }
}

fn hear_click(click: browser.PointerEvent) {
  // A key that presses a button sends a click too, with a count of 0.
  if click.detail == 0 { return }

  if @second_press.take() is some(press) and not press.is_from_a_switch(click) {
    click.prevent_default()
    click.stop_propagation()
  } else if control_around(click.target_element) is some(control) {
    remember(FirstClick { control, event: click, scroll_y: window.scroll_y })
  }
}

fn control_around(element: Element?) -> Element? { (try element).closest("button, dialog") }

fn FirstClick.has_put_something_under(self, down: MouseEvent) -> Bool {
  pressed = control_around(down.target_element)
  if @control.is_same_node(pressed) { return false }

  // The big button takes the whole of Your turn's place.
  if @control.id == "your-turn" and pressed?.id == "throw" { return true }

  spot = spot_of(@event)
  has_stayed_put = window.scroll_y == @scroll_y
    and @control.is_same_node(control_around(document.element_from_point(spot.x, spot.y)))
  not has_stayed_put and spot.distance_to(spot_of(down)) <= fingertip
}

// No hand is as quick as this.
const instant = 20ms

// Chromium passes on a switch's click as a single one that has no pressure and takes no time.
fn SecondPress.is_from_a_switch(self, click: MouseEvent) -> Bool {
  @is_weightless and click.detail == 1 and Clock.monotonic() - @began < instant
}
