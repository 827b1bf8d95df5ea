// A number, a clue or Hint. It tells keys.stet when it's clicked, since that changes what Enter and
// Space do on it.
import ../keys { Focus }

pub view ClickAwareButton(focus: Focus, children: view(), ...button) {
  // A click on an earlier button in this place doesn't count for this one.
  task start_unclicked { keys.forget_click(focus) }

  // A right click takes the focus too, and so does a press that slides off.
  <button
    on.mousedown={keys.note_click(focus)}
    on.keydown={keys.press(event, focus)}
    on.keyup={keys.release(event, focus)}
    ...
  >
    children()
  </button>
}
