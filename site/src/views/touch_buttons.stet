// A browser makes no click of a tap while another finger is down. These are the two kinds of button
// that have something to do then, so they hear such a tap themselves.
import ../trials

// A button that works while another finger is holding a board.
pub view TwoHandedButton(children: view(), on.press, ...button) {
  <button
    ...
    on.click={on.press()}
    on.pointerup={if event.touch and is_on_target(event) { on.press() }}
    // This stops the browser from making a click of a lone tap, which would then count twice.
    on.touchend={event.prevent_default()}
  >
    children()
  </button>
}

// A touch is reported to the button where it began, even if it has slid off.
fn is_on_target(event: PointerEvent) -> Bool {
  0.0 <= event.x <= event.width and 0.0 <= event.y <= event.height
}

// A button that begins a trial. That's refused while anything is held, so such a tap only says why.
pub view TrialButton(children: view(), on.press, ...button) {
  <button ... on.click={on.press()} on.pointerup={if event.touch { _ = trials.refuse_if_busy() }}>
    children()
  </button>
}
