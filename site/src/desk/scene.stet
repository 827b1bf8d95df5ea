// What the board shows at each stage.
import ../rules/clue { Clue }
import ../rules/grid { Cell, Digit, Grid }
import ./desk { Desk }

pub table Ink | description: Str {
  printed     | "printed"
  pupil       | "the pupil's"
}

pub data Square { key cell: Cell, digit: Digit?, ink: Ink }

pub data Scene {
  squares: List<Square>,
  cited: List<Clue> = [],
  // The cell that a step is about.
  target: Cell? = none,
}

pub fn scene_of(desk: Desk) -> Scene {
  working = desk.marking.homework.working
  step = working.step(desk.line)
  match desk.stage {
    :reading => Scene {
      squares: layered(desk, [(working.before(desk.line + 1), :pupil)]),
      cited: step.cites,
      target: step.cell,
    }
  }
}

// Stacks grids on the one from before the current line. A number takes the ink of the first grid
// that has it.
fn layered(desk: Desk, more: List<(Grid, Ink)>) -> List<Square> {
  homework = desk.marking.homework
  layers =
    [(homework.printed(), Ink.printed), (homework.working.before(desk.line), Ink.pupil)] + more
  homework.printed().cells().map(cell => {
    (grid, ink) = layers.first_where(layer => not layer.0.is_blank(cell)) else layers[0]
    Square { cell, digit: grid.at(cell), ink }
  })
}
