// Judges the possibility that a player has marked against a step. It knows nothing of which step
// was planted or how, so it has no favorite counterexample.
import ./clue { Clue }
import ./grid { Grid }
import ./search { is_completion, keeps, suppose }
import ./step {
  Step, answer_is_possible, find_counterexample, follows, is_counterexample, leaves_answer_possible,
}

pub type Verdict =
  // The marks, with the rest of the cited cells filled in, are this counterexample.
  | upheld(Grid)
  | breaks(Clue)
  // The marks break nothing yet, but the cited clues can't all be obeyed from there.
  | dead_end
  // The marks leave the step's answer possible, so they show nothing either way.
  | inconclusive

// `marked` is the grid as it stood before the step, with the player's marks added.
pub fn judge(marked: Grid, step: Step) -> Verdict {
  claim if result is :upheld(filling) { is_counterexample(filling, marked, step) }
  claim if result is :breaks(_) | :dead_end {
    every filling: Grid { not is_counterexample(filling, marked, step) }
  }

  claim if result is :breaks(clue) { step.cites.has(clue) and clue.is_broken(marked) }
  claim if result is :inconclusive { leaves_answer_possible(marked, step) }

  if step.cites.first_where(clue => clue.is_broken(marked)) is some(clue) { return :breaks(clue) }
  if answer_is_possible(marked, step) { return :inconclusive }
  :upheld(find_counterexample(marked, step) else return :dead_end)
}

// The player may mark all of a counterexample, or any part of it that rules the answer out.
pub proof fn any_counterexample_is_accepted(grid: Grid, step: Step, whole: Grid, marked: Grid) {
  require is_counterexample(whole, grid, step) and keeps(whole, marked)
  require marked.at(step.cell) is not none or not leaves_answer_possible(marked, step)
  claim judge(marked, step) is :upheld(_)
}

pub proof fn no_sound_step_is_convicted(grid: Grid, step: Step, marked: Grid) {
  require follows(grid, step) and keeps(marked, grid)
  claim judge(marked, step) is not :upheld(_)
}
