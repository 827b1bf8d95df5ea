import random { Rng }
import ./author { homework_for }
import ./clue { Clue, houses_of }
import ./homework { Homework }
import ./notation { at, grid_of, less, picture_of, row }
import ./puzzle { shuffled }
import ./samples { each_sheet }
import ./sheet { Sheet }
import ./step { find_counterexample }

fn red(picture: Str, cell: Str, digit: Digit, cites: List<Clue>) -> Text {
  picture_of(tidiest_counterexample(grid_of(picture), Step { cell: at(cell), digit, cites }))
}

test "a red number keeps clear of the numbers in a column that isn't cited" {
  expect red("1... ..3. .... ....", "B1", 4, [row(1)]) == "1243 ..3. .... ...."
}

test "a red number keeps clear of the other red ones" {
  expect red("... ... ...", "A1", 1, [less("B1", "C1")]) == "213 ... ..."
}

test "the step's own cell is picked like any other, even if no cited clue touches it" {
  expect red("1... .2.. .... ....", "B1", 3, []) == "14.. .2.. .... ...."
}

test "where a repeat can't be helped, there's only the one" {
  expect red("1... .34. .23. ....", "B1", 4, [row(1)]) == "1324 .34. .23. ...."
}

// The model tries every way to fill the blanks, and has its own count of the repeats.
fn every_counterexample(grid: Grid, step: Step) -> List<Grid> {
  if grid.at(step.cell) == step.digit { return [] }
  if step.cites.any(clue => clue.is_broken(grid)) { return [] }
  cited = step.cites.flat_map(clue => clue.cells(grid.side))
  blank = grid.blanks().first_where(cell => cell == step.cell or cited.has(cell)) else return [grid]
  grid.digits().flat_map(digit => every_counterexample(grid.with_digit(blank, digit), step))
}

fn model_repeats(filling: Grid, grid: Grid) -> Int {
  grid.blanks().count(cell => {
    digit = filling.at(cell) else return false
    houses_of(cell).any(house => {
      house.cells(grid.side).count(other => filling.at(other) == digit) >= 2
    })
  })
}

fn expect_fewest(grid: Grid, step: Step) {
  all = every_counterexample(grid, step)
  fewest = all.map(filling => model_repeats(filling, grid)).min() else return
  shown = tidiest_counterexample(grid, step)
  expect all.has(shown) and model_repeats(shown, grid) == fewest
}

test "on every sheet, the last hint's mark gets the fewest repeats that it can" {
  homework = homework_for(each_sheet())
  (grid, missed) = (homework.working.before(homework.slip_at), homework.slip.missed)
  expect_fewest(grid.with_digit(missed.cell, missed.digit), homework.slip.argument.step)
}

// The number is the right one half of the time, since then a repeat is hardest to avoid.
fn likely_step(edit rng: Rng, homework: Homework, cites: Int) -> Step {
  grid = homework.working.before(homework.slip_at)
  cell = rng.choice(grid.blanks()) else panic("a slip is on a blank")
  right = homework.solution().at(cell) else panic("a solution is full")
  digit: Digit = if rng.below(2) == 0 { right } else { rng.between(1, grid.side) }
  Step { cell, digit, cites: rng.sample(homework.answer.clues, cites) }
}

test "a step gets the fewest repeats that trying every filling does" (sheet: Sheet, seed: u32) {
  var rng = random.new(seed)
  homework = homework_for(sheet)
  step = likely_step(edit rng, homework, rng.below(if sheet.pupil == :pip { 6 } else { 3 }))
  expect_fewest(homework.working.before(homework.slip_at), step)
}

test "the order of a step's clues has no say in its red numbers" (sheet: Sheet, seed: u32) {
  var rng = random.new(seed)
  homework = homework_for(sheet)
  grid = homework.working.before(homework.slip_at)
  step = likely_step(edit rng, homework, rng.between(2, 5))
  if find_counterexample(grid, step) is none { return }
  reordered = Step { ..step, cites: shuffled(edit rng, step.cites) }
  expect tidiest_counterexample(grid, reordered) == tidiest_counterexample(grid, step)
}

// The verdict is written before the red numbers are picked, and whatever the player has marked.
test "on every sheet, the number that the verdict names is in every counterexample" {
  homework = homework_for(each_sheet())
  (working, line, missed) = (homework.working, homework.slip_at, homework.slip.missed)
  cell = homework.flaw.map(flaw => working.sentences(line)[flaw.at].cell) else missed.cell
  named = homework.flaw?.exception.at(cell) else missed.digit
  all = every_counterexample(working.before(line), working.step(line))
  expect not all.is_empty() and all.all(filling => filling.at(cell) == named)
}
