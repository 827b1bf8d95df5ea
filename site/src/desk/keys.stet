// What the keys do at each stage.
import widgets/shortcuts { Command }
import ../rules/grid { Cell, Side }
import ./desk { Action, Desk }
import ./scene { scene_of }

pub fn commands_for(desk: Desk) -> List<Command<Action>> {
  if desk.stage is :reading {
    return if desk.sentences().is_empty() {
      reading_commands
    } else {
      reading_commands + thinking_commands
    }
  }

  scene = scene_of(desk)
  if scene.open.is_empty() { return [] }

  across = scene.squares.map(square => square.cell).filter(cell => scene.open.has(cell))
  down = across.sorted_by(cell => cell.column)
  typing_commands(desk.side()) + [
    Command { id: :withdraw, label: "Withdraw", keys: "escape" },
    Command { id: onward(across, scene.cursor), label: "Next blank right", keys: "right" },
    Command { id: onward(across.reversed(), scene.cursor), label: "Next blank left", keys: "left" },
    Command { id: onward(down, scene.cursor), label: "Next blank down", keys: "down" },
    Command { id: onward(down.reversed(), scene.cursor), label: "Next blank up", keys: "up" },
  ]
}

const reading_commands: List<Command<Action>> = [
  Command { id: :tick, label: "It follows", keys: "right" },
  Command { id: :back, label: "Previous line", keys: "left" },
  Command { id: :challenge, label: "Challenge it", keys: "c" },
]

// On a short line, these keys are left to scroll the page.
const thinking_commands: List<Command<Action>> = [
  Command { id: :next_sentence, label: "Next sentence", keys: "down" },
  Command { id: :previous_sentence, label: "Previous sentence", keys: "up" },
]

// A number that's too big for the grid isn't a command, so it can't pick a blank or move the focus.
pub fn typing_commands(side: Side) -> List<Command<Action>> {
  number_commands[..side] + [Command { id: Action.erase, label: "Erase", keys: "backspace" }]
}

const number_commands: List<Command<Action>> = [
  Command { id: :enter(1), label: "Write 1", keys: "1" },
  Command { id: :enter(2), label: "Write 2", keys: "2" },
  Command { id: :enter(3), label: "Write 3", keys: "3" },
  Command { id: :enter(4), label: "Write 4", keys: "4" },
  Command { id: :enter(5), label: "Write 5", keys: "5" },
  Command { id: :enter(6), label: "Write 6", keys: "6" },
]

// The arrows wrap around, so that every blank can be reached however they're scattered.
fn onward(cells: [Cell], cursor: Cell?) -> Action {
  here = cells.find_where(cell => cell == cursor) else -1
  :select(cells[(here + 1) % cells.size])
}
