// What a player's marks show about a step.
import ./challenge { Verdict, judge }
import ./grid { Cell, Grid, Mark }
import ./repeats { is_tidiest, tidiest_counterexample }
import ./search { is_completion, keeps }
import ./step { Step, is_counterexample }

pub spec fn has_marks(filling: Grid, marks: [Mark]) -> Bool {
  every mark in marks { filling.at(mark.cell) == mark.digit }
}

pub spec fn allow_the_answer(grid: Grid, marks: [Mark], step: Step) -> Bool {
  any filling: Grid {
    has_marks(filling, marks)
      and is_completion(filling, grid, step.cites)
      and filling.at(step.cell) == step.digit
  }
}

// The marks are all of a counterexample, or enough of one to rule the step's answer out.
pub spec fn refute(grid: Grid, marks: [Mark], step: Step) -> Bool {
  not allow_the_answer(grid, marks, step) and any filling: Grid {
    has_marks(filling, marks) and is_counterexample(filling, grid, step)
  }
}

// The marks count as numbers on the grid, so they're kept, and aren't repeats themselves.
pub spec fn is_tidiest_with(filling: Grid, grid: Grid, marks: [Mark], step: Step) -> Bool {
  with_marks(grid, marks) is some(marked) and is_tidiest(filling, marked, step)
}

pub fn judge_marks(grid: Grid, marks: [Mark], step: Step) -> Verdict? {
  claim (result is not none) == are_on_separate_blanks(grid, marks)
  claim if result is some(verdict) { (verdict == :upheld) == refute(grid, marks, step) }
  claim if result is some(verdict) {
    (verdict is :inconclusive) == allow_the_answer(grid, marks, step)
  }

  marked = try with_marks(grid, marks)

  // This carries what `judge` claims of the marked grid over to the marks.
  prove every filling: Grid {
    keeps(filling, marked) == (keeps(filling, grid) and has_marks(filling, marks))
  }

  judge(marked, step)
}

// The counterexample that's shown for marks that were upheld.
pub fn red_numbers_around(grid: Grid, marks: [Mark], step: Step) -> Grid {
  proved require are_on_separate_blanks(grid, marks) and refute(grid, marks, step)
  claim has_marks(result, marks) and is_counterexample(result, grid, step)
  claim is_tidiest_with(result, grid, marks, step)

  marked = with_marks(grid, marks) else panic("marks that were upheld are on separate blanks")
  tidiest_counterexample(marked, step)
}

// Returns none if a mark is off the grid, too large, or on top of a number.
fn with_marks(grid: Grid, marks: [Mark]) -> Grid? {
  claim if result is some(marked) {
    keeps(marked, grid) and every mark in marks { marked.at(mark.cell) == mark.digit }
  }

  claim if result is some(marked) {
    every cell: Cell {
      marked.at(cell) == grid.at(cell) or marks.any(mark => mark.cell == cell)
    }
  }

  claim (result is not none) == are_on_separate_blanks(grid, marks)

  var marked = grid
  for mark in marks {
    if not grid.has(mark.cell) or not marked.is_blank(mark.cell) { return none }
    if mark.digit > grid.side { return none }
    marked = marked.with_digit(mark.cell, mark.digit)
  }

  marked
}

pub spec fn are_on_separate_blanks(grid: Grid, marks: [Mark]) -> Bool {
  every i, mark in marks {
    grid.has(mark.cell)
      and grid.is_blank(mark.cell)
      and mark.digit <= grid.side
      and every j in 0..i { marks[j].cell != mark.cell }
  }
}
