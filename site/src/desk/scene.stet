// What the board shows at each stage.
import ../rules/clue { Clue }
import ../rules/grid { Cell, Digit, Grid }
import ../rules/search { is_blank_under, keeps }
import ../rules/step { Step }
import ./attempt { Attempt }
import ./desk { Desk }
import ./draft { Draft }
import ./jottings { Jotting, jottings_after }

// `red` is for the red numbers, and `penciled` for the number of a step that isn't inked yet. The
// description is what a screen reader says.
pub table Ink | description: Str {
  printed     | "printed"
  pupil       | "the pupil's"
  marked      | "marked"
  red         | "supposed"
  penciled    | "penciled"
  player      | "your"
}

pub data Square { key cell: Cell, digit: Digit?, ink: Ink }

pub data Scene {
  squares: List<Square>,
  cited: List<Clue> = [],
  // The cell that a step is about.
  target: Cell? = none,
  // The step's own answer, while the target is showing another possibility.
  disputed: Digit? = none,
  broken: Clue? = none,
  open: List<Cell> = [],
  cursor: Cell? = none,
  citable: List<Clue> = [],
  // These are kept apart from the squares' numbers, so that they can't be taken for them.
  jottings: List<Jotting> = [],
}

spec fn number_shown(desk: Desk, cell: Cell) -> Digit? {
  (working, corrected) = (desk.marking.homework.working, desk.marking.correction.grid)
  match desk.stage {
    :reading if desk.sentence is not none => working.before(desk.line).at(cell)
    :reading => working.before(desk.line + 1).at(cell)
    :challenging(attempt) if attempt.mark_at(cell) is some(digit) => digit
    :challenging(_) => working.before(desk.line).at(cell)
    :caught(filling) => filling.at(cell)
    :drafting(draft) if draft.red_numbers is some(filling) => filling.at(cell)
    :drafting(draft) if cell == draft.cell => draft.digit
    :choosing | :drafting(_) | :finished => corrected.at(cell)
  }
}

spec fn can_be_picked(desk: Desk, cell: Cell) -> Bool {
  (working, corrected) = (desk.marking.homework.working, desk.marking.correction.grid)
  match desk.stage {
    :challenging(_) =>
      is_blank_under(cell, working.before(desk.line), working.step(desk.line).cites)
    :choosing | :drafting(_) => corrected.has(cell) and corrected.is_blank(cell)
    :reading | :caught(_) | :finished => false
  }
}

pub fn scene_of(desk: Desk) -> Scene {
  claim result.squares.map(square => square.cell) == desk.marking.homework.printed().cells()
  claim every square in result.squares { square.digit == number_shown(desk, square.cell) }
  claim every cell: Cell { result.open.has(cell) == can_be_picked(desk, cell) }
  claim match desk.stage {
    :drafting(draft) => result.cited == draft.cites
    :choosing | :finished => result.cited.is_empty()
    :reading if desk.sentence is some(at) => result.cited == desk.sentences()[at].names
    else => result.cited == desk.marking.homework.working.step(desk.line).cites
  }

  claim if desk.sentence is none { result.jottings.is_empty() }

  // Any of the puzzle's clues can be cited while there's room, and dropped again.
  claim if desk.stage is :drafting(draft) {
    every clue in desk.marking.homework.answer.clues {
      result.citable.has(clue) == (draft.cites.size < 5 or draft.cites.has(clue))
    }
  }

  (working, step) = (desk.marking.homework.working, desk.step())
  corrected = desk.marking.correction.grid

  // Each layer keeps the numbers of those beneath it, so the top one says what shows.
  prove keeps(working.before(desk.line), working.before(0))
  prove keeps(working.before(desk.line + 1), working.before(desk.line))
  prove if desk.marking.is_caught() { keeps(corrected, working.before(desk.line)) }
  match desk.stage {
    :reading if desk.sentence is some(at) => of_sentence(desk, at)
    :reading => about(step, layered(desk, [(working.before(desk.line + 1), :pupil)]))
    :challenging(attempt) => of_attempt(desk, attempt)
    :caught(filling) => Scene {
      ..about(step, layered(desk, [(filling, :red)])),
      disputed: step.digit,
    }
    :choosing | :finished => Scene {
      squares: layered(desk, [(corrected, :player)]),
      open: corrected.blanks(),
    }
    :drafting(draft) => of_draft(desk, draft)
  }
}

fn about(step: Step, squares: List<Square>) -> Scene {
  Scene { squares, cited: step.cites, target: step.cell }
}

// The line's answer is taken off the grid, since a jotting may need its cell.
fn of_sentence(desk: Desk, at: Int) -> Scene {
  sentences = desk.sentences()
  Scene {
    ..about(desk.step(), layered(desk, [])),
    cited: sentences[at].names,
    disputed: desk.step().digit,
    jottings: jottings_after(sentences[..at + 1]),
  }
}

fn of_attempt(desk: Desk, attempt: Attempt) -> Scene {
  squares = layered(desk, []).map(square => {
    digit = attempt.mark_at(square.cell) else return square
    Square { ..square, digit, ink: :marked }
  })

  Scene {
    ..about(desk.step(), squares),
    disputed: desk.step().digit,
    broken: if attempt.verdict is some(:breaks(clue)) { clue } else { none },
    open: attempt.open,
    cursor: attempt.cursor,
  }
}

fn of_draft(desk: Desk, draft: Draft) -> Scene {
  grid = desk.marking.correction.grid
  var layers: List<(Grid, Ink)> = [(grid, :player)]
  if draft.red_numbers is some(filling) { layers.push((filling, :red)) }
  if draft.digit is some(digit) { layers.push((grid.with_digit(draft.cell, digit), :penciled)) }
  Scene {
    squares: layered(desk, layers),
    cited: draft.cites,
    target: draft.red_numbers.map(_ => draft.cell),
    disputed: draft.digit,
    open: grid.blanks(),
    cursor: draft.cell,
    citable: desk.marking.homework.answer.clues.filter(clue => draft.can_toggle(clue)),
  }
}

// Stacks grids on the one from before the current line. A number takes the ink of the first grid
// that has it.
fn layered(desk: Desk, more: List<(Grid, Ink)>) -> List<Square> {
  homework = desk.marking.homework
  layers =
    [(homework.printed(), Ink.printed), (homework.working.before(desk.line), Ink.pupil)] + more
  homework.printed().cells().map(cell => {
    (grid, ink) = layers.first_where(layer => not layer.0.is_blank(cell)) else layers[0]
    Square { cell, digit: grid.at(cell), ink }
  })
}
