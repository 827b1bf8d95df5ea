// A number, a clue or Hint. A click leaves the focus on it, so a browser would have the next Enter
// press it again, when the player means to hand in. Moving the focus to the cursor would do
// instead, but on a phone that scrolls the page at every tap.

var tab_presses = 0

// The page has to call this, since Tab is heard by the control that it leaves.
pub fn note_tab_press() { @tab_presses += 1 }

pub view Tool(children: view(), on.hand_in, ...button) {
  var tab_presses_at_click: Int? = none

  fn press(key: KeyEvent) {
    if key.key != "Enter" or @tab_presses_at_click != @tab_presses { return }
    key.prevent_default()
    if not key.repeat { on.hand_in() }
  }

  // A right click takes the focus too, and so does a press that slides off.
  <button on.mousedown={@tab_presses_at_click = @tab_presses} on.keydown={press(event)} ...>
    children()
  </button>
}
