// One placement, and what it means for it to follow from the clues that it cites.
import json { Json }
import ./clue { Clue }
import ./grid { Cell, Digit, Grid }
import ./search { is_completion, suppose }

// Without a limit, any right answer would follow from citing the whole puzzle.
pub const max_cites = 5

pub data Step { cell: Cell, digit: Digit, cites: List<Clue> }
pub Step is Json

pub fn Step.cites_fairly(self, clues: [Clue]) -> Bool {
  // The limit is spelled out, so that it doesn't come from the code that it judges.
  claim result == (@cites.size <= 5 and every clue in @cites { clues.has(clue) })

  @cites.size <= max_cites and @cites.all(clue => clues.has(clue))
}

// A counterexample keeps the numbers already on the grid and obeys every cited clue, and yet has
// another number in the step's cell.
pub spec fn is_counterexample(filling: Grid, grid: Grid, step: Step) -> Bool {
  is_completion(filling, grid, step.cites)
    and filling.at(step.cell) is some(digit)
    and digit != step.digit
}

pub spec fn follows(grid: Grid, step: Step) -> Bool {
  every filling: Grid { not is_counterexample(filling, grid, step) }
}

// Judging needs only this yes or no. The counterexample that's shown in red takes a longer search,
// which is in repeats.stet.
pub fn has_counterexample(grid: Grid, step: Step) -> Bool {
  claim result == not follows(grid, step)

  find_counterexample(grid, step) is not none
}

pub fn find_counterexample(grid: Grid, step: Step) -> Grid? {
  claim (result is none) == follows(grid, step)
  claim if result is some(filling) { is_counterexample(filling, grid, step) }

  for digit in 1..=grid.side {
    // No counterexample has any of the digits that have been tried.
    invariant every filling: Grid {
      if is_counterexample(filling, grid, step) { (filling.at(step.cell) else 1) >= digit }
    }

    if digit == step.digit { continue }
    if suppose(grid, step.cites, step.cell, digit) is some(filling) { return filling }
  }

  none
}

pub spec fn leaves_answer_possible(grid: Grid, step: Step) -> Bool {
  any filling: Grid {
    is_completion(filling, grid, step.cites) and filling.at(step.cell) == step.digit
  }
}

// Whether the cited clues can all be obeyed with the step's own number in its cell. That's so of
// many a step that doesn't follow.
pub fn answer_is_possible(grid: Grid, step: Step) -> Bool {
  claim result == leaves_answer_possible(grid, step)

  suppose(grid, step.cites, step.cell, step.digit) is not none
}
