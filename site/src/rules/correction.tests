import random
import ./argument { sound_arguments }
import ./author { homework_for }
import ./clue { house_clues }
import ./notation { less }
import ./sheet { Sheet }

fn fresh() -> (Correction, Step) {
  correction = Correction(homework_for(Sheet { pupil: :pip, number: 1 }).answer)
  (correction, correction.suggestion() else panic("the grid starts with blanks"))
}

test "the right number is refuted if it cites nothing, and can't be written twice" {
  var (correction, step) = fresh()
  expect correction.write(Step { ..step, cites: [] }) == :refuted
  expect correction.write(step) == :written
  expect correction.write(step) == :out_of_order
  expect correction.steps == [step]
}

test "a step can't cite the whole puzzle, or a sign that isn't there" {
  var (correction, step) = fresh()
  expect correction.write(Step { ..step, cites: house_clues(4) }) == :out_of_order
  expect correction.write(Step { ..step, cites: step.cites + [less("A1", "D4")] }) == :out_of_order
}

test "any mix of hints and the player's own steps ends at the solution" (sheet: Sheet, seed: u8) {
  homework = homework_for(sheet)
  var correction = Correction(homework.answer), rng = random.new(seed)
  while correction.suggestion() is some(hint) {
    cell = rng.choice(correction.grid.blanks()) else panic("a hint needs a blank")
    own = rng.choice(sound_arguments(correction.grid, homework.answer.clues, cell))
    expect correction.write(own?.step else hint) == :written
  }

  expect correction.grid == homework.solution()
}
