// Where a pointer is, and whether its press came from a hand or from a switch.
import browser
import ./game

// A place in the window, in pixels.
pub data Spot { x: F64, y: F64 }

pub fn Spot.distance_to(self, other: Spot) -> F64 {
  max((other.x - @x).abs(), (other.y - @y).abs())
}

pub fn spot_of(event: MouseEvent) -> Spot { Spot { x: event.client_x, y: event.client_y } }

// A view's handler gets Stet's summary of an event, and this file goes by the browser's own.
pub fn browser_event(event: PointerEvent) -> MouseEvent {
  browser.event_of(event.handle)?.as<MouseEvent>() else panic("its handler is still running")
}

// How a pointer went down.
pub type Press {
  pub readonly spot: Spot,
  // A switch's press has no pressure, but in some browsers nor has a mouse's.
  pub readonly is_weightless: Bool,
  // Whether double_click.stet takes it for the second of a double click.
  pub readonly is_second: Bool,
  // How long the big button had already been held.
  pub readonly held_ms: Int,
  began: MonotonicTime,
}

pub fn Press.new(down: MouseEvent, is_second: Bool) -> Press {
  is_weightless = down.as<browser.PointerEvent>() is some(pointer)
    and pointer.pressure == 0.0
    and pointer.pointer_type != "touch"
  held_ms = if game.play.grip is :holding(so_far) { so_far } else { 0 }
  Press { spot: spot_of(down), is_weightless, is_second, held_ms, began: Clock.monotonic() }
}

// Chromium passes on a switch's click, or a voice command's, as a single click whose press is
// weightless and takes no time. There are two tests for that, since they're made at different
// moments and have different things to go by.
//
// The big button has to tell as it's let go, before there's a click to count. But it has a hold,
// and that hasn't grown if the press took no time.
pub fn Press.is_switch_at_release(self) -> Bool {
  @is_weightless and game.play.grip == :holding(@held_ms)
}

// No hand is as quick as this.
const instant = 20ms

// Other controls have no hold, so this goes by the clock. They act on the click, whose count rules
// out a mouse's double click.
pub fn Press.is_switch_at_click(self, click: MouseEvent) -> Bool {
  @is_weightless and click.detail == 1 and Clock.monotonic() - @began < instant
}
