// The player's own finish to the grid, which is held to the same standard as the pupil's work.
import ./clue { Clue }
import ./grid { Grid }
import ./homework { Answer }
import ./search { keeps, solves }
import ./step { Step, find_counterexample, follows, has_counterexample, is_counterexample }

pub type Correction {
  pub readonly answer: Answer,
  pub readonly grid: Grid,
  pub readonly steps: List<Step>,
}
  claim keeps(@grid, @answer.working.before(0))
  claim if @steps.is_empty() { @grid == @answer.working.before(0) }
  // No number is ever written that any solution disagrees with.
  claim every solution: Grid {
    if solves(solution, @answer.working.before(0), @answer.clues) { keeps(solution, @grid) }
  }

pub type Ruling = written | refuted | out_of_order

pub fn Correction.new(answer: Answer) -> Correction {
  Correction { answer: copy answer, grid: answer.working.before(0), steps: [] }
}

pub fn Correction.write(edit self, step: Step) -> Ruling {
  claim (result == :written) == (old @allows(step) and follows(old @grid, step))
  claim if result == :written {
    @grid.at(step.cell) == step.digit and keeps(@grid, old @grid)
  }

  claim (result == :out_of_order) == not old @allows(step)
  claim if result != :written { identical(self, old self) }
  claim if result == :refuted { not follows(@grid, step) }

  if not @allows(step) { return :out_of_order }
  if has_counterexample(@grid, step) { return :refuted }
  @grid = @grid.with_digit(step.cell, step.digit)
  @steps.push(step)
  :written
}

// A step is judged if it's for a blank, and cites up to five of the puzzle's clues.
pub spec fn is_in_order(step: Step, grid: Grid, clues: [Clue]) -> Bool {
  step.cell.row < grid.side
    and step.cell.column < grid.side
    and grid.at(step.cell) is none
    and step.digit <= grid.side
    and step.cites.size <= 5
    and every clue in step.cites { clues.has(clue) }
}

fn Correction.allows(self, step: Step) -> Bool {
  claim result == is_in_order(step, @grid, @answer.clues)

  @grid.has(step.cell)
    and @grid.is_blank(step.cell)
    and step.digit <= @grid.side
    and step.cites_fairly(@answer.clues)
}

// A step that would be accepted. There's one until the grid is full, whatever route the player
// took.
pub fn Correction.suggestion(self) -> Step? {
  claim if result is some(step) { @allows(step) and follows(@grid, step) } else { @grid.is_full() }

  working = @answer.working
  for i in 0..working.lines.size {
    // The player has every number that this line of the answer rests on.
    invariant keeps(@grid, working.before(i))

    if @grid.is_blank(working.step(i).cell) { return working.step(i) }
  }

  none
}
