// A number, a clue or Hint. A click leaves the focus on it, so a browser would have the next Enter
// press it again, when the player means to hand in. Moving the focus to the cursor would do
// instead, but on a phone that scrolls the page at every tap.

var tab_presses = 0

// The page has to call this, since Tab is heard by the control that it leaves.
pub fn note_tab_press() { @tab_presses += 1 }

// After a click, Space may be meant to scroll, so a tool that `costs_a_mark` ignores it.
pub view Tool(children: view(), on.hand_in, costs_a_mark: Bool = false, ...button) {
  var tab_presses_at_click: Int? = none

  live was_clicked = @tab_presses_at_click == @tab_presses

  fn press(key: KeyEvent) {
    guard_against_space(key)
    if key.key != "Enter" or not @was_clicked { return }
    key.prevent_default()
    if not key.repeat { on.hand_in() }
  }

  // This hears the release too, which by itself presses a button that's still active from a tap.
  fn guard_against_space(key: KeyEvent) {
    if key.key == " " and costs_a_mark and @was_clicked { key.prevent_default() }
  }

  // A right click takes the focus too, and so does a press that slides off.
  <button
    on.mousedown={@tab_presses_at_click = @tab_presses}
    on.keydown={press(event)}
    on.keyup={guard_against_space(event)}
    ...
  >
    children()
  </button>
}
