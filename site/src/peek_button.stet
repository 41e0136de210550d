// An instructor's screen may be on a classroom's projector, so it covers the actual sky until
// someone there asks to see it.
import icons { Icon }

// This isn't a checkbox, since the page would tick that again after Back or a reload.
pub view PeekButton(edit is_peeking: Bool) {
  <button aria-pressed={@is_peeking} on.click={@is_peeking = not @is_peeking}>
    <Icon name={if @is_peeking { icons.lock_open } else { icons.lock }}/>"Peek at the actual sky"
  </button>
}
