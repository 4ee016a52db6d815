// The things that can press the big button, for other files' tests.
import test_tabs { BrowserTab }
import ./player { throw_button }

// Not every browser reports a mouse's pressure.
pub type Input = space | enter | mouse | weightless_mouse | finger | bare_click | assistive_click

pub fn begin_hold(tab: BrowserTab, input: Input) {
  match input {
    :space | :enter => tab.key_down(input.name)
    :mouse => {
      tab.hover(throw_button)
      tab.pointer_down()
    }
    :finger => tab.finger_down(throw_button, 40.0, 40.0)
    :weightless_mouse => tab.fire_event(throw_button, "pointerdown")
    :bare_click => tab.fire_event(throw_button, "click")
    :assistive_click => assistive_click(tab, throw_button)
  }
}

pub fn end_hold(tab: BrowserTab, input: Input) {
  match input {
    :space | :enter => tab.key_up(input.name)
    :mouse => tab.pointer_up()
    :finger => tab.finger_up()
    :weightless_mouse => for event in ["pointerup", "click"] { tab.fire_event(throw_button, event) }
    :bare_click | :assistive_click => begin_hold(tab, input)
  }
}

// When a switch or a voice command activates a button, Chromium sends a whole click from a mouse,
// all at once and with no pressure.
pub fn assistive_click(tab: BrowserTab, target: Str) {
  for event in ["pointerdown", "pointerup", "click"] { tab.fire_event(target, event) }
}
