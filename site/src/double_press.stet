// The second half of a double press comes before the clerk can have read the answer to the first.
// Stet only drops it if the first half called the server, so this covers the page's own answers.
import calls { CallError }

// Two presses that are closer than this may be one double press.
const double_press_gap = 500ms

// Gives the second half of a double press the same stop as the first. It only hears the clicks and
// keys inside its GuardedArea.
pub helper double_press_guard() {
  var last_stop: (Moment, CallError)? = none
  var may_be_double = false

  pub fn note_input(is_single_click: Bool) { @may_be_double = not is_single_click }

  pub fn note_stop(stop: CallError) { @last_stop = (Clock.now(), stop) }

  pub fn stop_second_half() {
    if @may_be_double
        and @last_stop is some((stopped_at, stop))
        and Clock.now() - stopped_at < double_press_gap {
      fail stop
    }
  }
}

pub view GuardedArea(guard: double_press_guard, children: view(), ...div) {
  <div
    on.mousedown={guard.note_input(event.click_count == 1)}
    on.keydown={guard.note_input(false)}
    ...
  >
    children()
  </div>
}

// A button that ignores the second half of a double click.
pub view SingleClickButton(children: view(), on.press) {
  <button on.click={if event.click_count < 2 { on.press() }}>
    children()
  </button>
}
