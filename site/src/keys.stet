// What every key does. The control that has the focus passes each key to `press`, and says which
// control it is. A key that has no rule here is left to the browser.
import widgets/shortcuts { Command }
import ./desk/desk { Action, Desk }
import ./desk/scene { scene_of }
import ./rules/clue { Clue }
import ./rules/grid { Cell, Digit, Side }
import ./session

pub type Focus =
  // No control has the focus after a click on one that's disabled, or that the click removes.
  | nowhere
  | blank(Cell)
  | keypad(Digit)
  | clue_on_board(Clue)
  | clue_on_note(Clue)
  | hint
  | other_control

// The numbers, clues and Hint that have been clicked since Tab was last pressed. A click leaves the
// focus on one, so a browser would have Enter press it again, when the player means to hand in.
// Moving the focus to the cursor would do instead, but on a phone that scrolls at every tap.
var clicked = Set<Focus>()

pub fn note_click(button: Focus) { @clicked.add(button) }

pub fn forget_click(button: Focus) { _ = @clicked.swap_remove(button) }

pub fn press(key: KeyEvent, focus: Focus) {
  // Otherwise the page, which is round every control, would pass the same key again.
  key.stop_propagation()
  match key.key {
    "Tab" => @clicked.clear()
    "Enter" => press_enter(key, focus)
    " " => ignore_space_on_hint(key, focus)
    else => press_shortcut(key, focus)
  }
}

// Releasing Space is enough to press a button that's still active from a tap.
pub fn release(key: KeyEvent, focus: Focus) {
  if key.key == " " { ignore_space_on_hint(key, focus) }
}

// After a click on Hint, Space may be meant to scroll, and mustn't cost another mark.
fn ignore_space_on_hint(key: KeyEvent, focus: Focus) {
  if focus == :hint and @clicked.has(focus) { key.prevent_default() }
}

fn press_enter(key: KeyEvent, focus: Focus) {
  cursor = session.open_desk.cursor()
  action: Action = match focus {
    :blank(cell) if not key.shift => if cursor == cell { :submit } else { :select(cell) }
    :nowhere if cursor is not none => :submit
    _ if @clicked.has(focus) => :submit
    else => return
  }

  key.prevent_default()

  // If repeats counted, the press that picks a blank would go on to hand the marks in.
  if not key.repeat { session.act(action) }
}

var listener = shortcuts.Listener()

fn press_shortcut(key: KeyEvent, focus: Focus) {
  action = @listener.press(key, commands_for(session.open_desk)) else return

  // Tab brings the focus to a blank without the cursor, so typing there picks it first.
  if focus is :blank(cell) and action is :enter(_) | :erase {
    session.act(:select(cell))
    return session.act(action)
  }

  session.act(action)

  // The focus follows the cursor, since that's where Enter hands an answer in.
  if session.open_desk.cursor() is not none { Window.focus("cursor") }
}

fn commands_for(desk: Desk) -> List<Command<Action>> {
  if desk.stage is :reading {
    return if desk.sentences().is_empty() {
      reading_commands
    } else {
      reading_commands + thinking_commands
    }
  }

  scene = scene_of(desk)
  if scene.open.is_empty() { return [] }

  across = scene.squares.map(square => square.cell).filter(cell => scene.open.has(cell))
  down = across.sorted_by(cell => cell.column)
  typing_commands(desk.side()) + [
    Command { id: :withdraw, label: "Withdraw", keys: "escape" },
    Command { id: onward(across, scene.cursor), label: "Next blank right", keys: "right" },
    Command { id: onward(across.reversed(), scene.cursor), label: "Next blank left", keys: "left" },
    Command { id: onward(down, scene.cursor), label: "Next blank down", keys: "down" },
    Command { id: onward(down.reversed(), scene.cursor), label: "Next blank up", keys: "up" },
  ]
}

const reading_commands: List<Command<Action>> = [
  Command { id: :tick, label: "It follows", keys: "right" },
  Command { id: :back, label: "Previous line", keys: "left" },
  Command { id: :challenge, label: "Challenge it", keys: "c" },
]

// On a short line, these keys are left to scroll the page.
const thinking_commands: List<Command<Action>> = [
  Command { id: :next_sentence, label: "Next sentence", keys: "down" },
  Command { id: :previous_sentence, label: "Previous sentence", keys: "up" },
]

// A number that's too big for the grid isn't a command, so it can't pick a blank or move the focus.
fn typing_commands(side: Side) -> List<Command<Action>> {
  number_commands[..side] + [Command { id: Action.erase, label: "Erase", keys: "backspace" }]
}

const number_commands: List<Command<Action>> = [
  Command { id: :enter(1), label: "Write 1", keys: "1" },
  Command { id: :enter(2), label: "Write 2", keys: "2" },
  Command { id: :enter(3), label: "Write 3", keys: "3" },
  Command { id: :enter(4), label: "Write 4", keys: "4" },
  Command { id: :enter(5), label: "Write 5", keys: "5" },
  Command { id: :enter(6), label: "Write 6", keys: "6" },
]

// The arrows wrap around, so that every blank can be reached however they're scattered.
fn onward(cells: [Cell], cursor: Cell?) -> Action {
  here = cells.find_where(cell => cell == cursor) else -1
  :select(cells[(here + 1) % cells.size])
}
