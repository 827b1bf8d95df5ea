// Judges the possibility that a player has marked against a step. It knows nothing of which step
// was planted or how, so it has no favorite counterexample.
import ./clue { Clue }
import ./grid { Grid }
import ./search { is_completion, keeps, suppose }
import ./step {
  Step, answer_is_possible, find_counterexample, follows, has_counterexample, is_counterexample,
  leaves_answer_possible,
}

pub type Verdict =
  // The marks rule the step's answer out, and the rest of the cited cells can be filled in.
  | upheld
  | breaks(Clue)
  // The marks break nothing yet, but the cited clues can't all be obeyed from there.
  | dead_end
  // The marks leave the step's answer possible, so they show nothing either way.
  | inconclusive

// `marked` is the grid as it stood before the step, with the player's marks added.
pub fn judge(marked: Grid, step: Step) -> Verdict {
  claim if result == :upheld { not follows(marked, step) }
  claim if result is :breaks(_) | :dead_end {
    every filling: Grid { not is_counterexample(filling, marked, step) }
  }

  claim if result is :breaks(clue) { step.cites.has(clue) and clue.is_broken(marked) }
  claim if result is :inconclusive { leaves_answer_possible(marked, step) }

  if step.cites.first_where(clue => clue.is_broken(marked)) is some(clue) { return :breaks(clue) }
  if answer_is_possible(marked, step) { return :inconclusive }
  if has_counterexample(marked, step) { :upheld } else { :dead_end }
}

// The player may mark all of a counterexample, or any part of it that rules the answer out.
pub proof fn any_counterexample_is_accepted(grid: Grid, step: Step, whole: Grid, marked: Grid) {
  require is_counterexample(whole, grid, step) and keeps(whole, marked)
  require marked.at(step.cell) is not none or not leaves_answer_possible(marked, step)
  claim judge(marked, step) == :upheld
}

pub proof fn no_sound_step_is_convicted(grid: Grid, step: Step, marked: Grid) {
  require follows(grid, step) and keeps(marked, grid)
  claim judge(marked, step) != :upheld
}
