// The keys that are heard wherever the focus is.
import ./aids
import ./game
import ./hold

pub fn key_down(event: KeyEvent) {
  // Space throws when nothing has the focus, and is otherwise left to whatever has it.
  if event.key == " " and event.target_is_self { hold.press_key(event) }
  if event.key == "Escape" { game.pause() }
  aids.key_down(event)

  // If the focus moves while Space is down, its repeats would press the button that now has it.
  if event.key == " " and event.repeat { event.prevent_default() }
}

pub fn key_up(event: KeyEvent) {
  if hold.can_hold(event.key) { hold.lift_key(event) }
}
