import random
import ../rules/author { homework_for }
import ../rules/clue { houses_of }
import ../rules/grid { Grid, Mark }
import ../rules/samples { after_the_catch, at_the_slip, ticked_up_to }
import ../rules/sheet { Sheet }
import ./desk { Action }
import ./scene { scene_of }

// The model tries every way to fill the cited blanks, and shares nothing with the search.
fn can_obey(grid: Grid, clues: [Clue]) -> Bool {
  if clues.any(clue => clue.is_broken(grid)) { return false }
  cited = clues.flat_map(clue => clue.cells(grid.side))
  blank = cited.first_where(cell => grid.is_blank(cell)) else return true
  grid.digits().any(digit => can_obey(grid.with_digit(blank, digit), clues))
}

test "the note on a refused step is true of the clues that it cites" (sheet: Sheet, seed: u32) {
  var rng = random.new(seed), desk = Desk(after_the_catch(homework_for(sheet)))
  desk.act(:submit)
  grid = copy desk.marking.correction.grid
  cell = rng.choice(grid.blanks()) else panic("a slip is on a blank")
  desk.act(:select(cell))

  // Clues that touch the cell's row or column are the likeliest to rule a number out indirectly.
  nearby = desk.marking.homework.answer.clues.filter(clue => {
    clue.cells(grid.side).all(other => houses_of(cell).any(house => house.has(other)))
  })

  for clue in rng.sample(nearby, rng.below(min(nearby.size, 4) + 1)) { desk.act(:cite(clue)) }

  for digit in grid.digits() {
    var tried = copy desk
    tried.act(:enter(digit))
    tried.act(:submit)
    if not tried.is_setback() { continue }

    (note, scene, label) = (guidance(tried), scene_of(tried), cell.label())
    red = scene.squares.first_where(square => square.cell == cell)?.digit else panic("it's filled")
    is_allowed = can_obey(grid.with_digit(cell, digit), scene.cited)
    expect note.contains("also") == is_allowed
    expect note.contains("rule out {label} = {digit},") == not is_allowed
    expect note.contains("allow {label} = {red},") and red != digit
    expect can_obey(grid.with_digit(cell, red), scene.cited)
    expect note.contains("No other clue counts.")
  }
}

fn after_marking(take desk: Desk, mark: Mark) -> Desk {
  for action in [Action.select(mark.cell), :enter(mark.digit), :submit] { desk.act(action) }
  desk
}

test "on any line, sound or not, a mark that leaves the answer possible is free and told so" (
  sheet: Sheet,
  seed: u32,
) {
  var rng = random.new(seed)
  homework = homework_for(sheet)
  line = if rng.below(2) == 0 { homework.slip_at } else { rng.below(homework.working.lines.size) }
  (grid, step) = (homework.working.before(line), homework.working.step(line))
  var desk = Desk(ticked_up_to(homework, line))
  desk.act(:challenge)
  advice =
    "Your marks obey the cited clues and cost nothing, but {step.cell.label()} could still be "
      + "{step.digit}. Add or change a mark to rule that out."

  cell = rng.choice(scene_of(desk).open) else panic("a line's clues touch a blank")
  for digit in grid.digits() {
    tried = after_marking(desk, Mark { cell, digit })
    leaves_answer = (cell != step.cell or digit == step.digit)
      and can_obey(grid.with_digit(cell, digit).with_digit(step.cell, step.digit), step.cites)
    expect (guidance(tried) == advice) == leaves_answer
    expect not leaves_answer or tried.marking.score() == 10
  }
}

test "a number that Vera left out catches her, or does once the note's advice is taken" {
  homework = homework_for(Sheet { pupil: :vera, number: each(1..=60) })
  flaw = homework.flaw else return
  (line, step) = (homework.slip_at, homework.working.step(homework.slip_at))
  cell = homework.working.sentences(line)[flaw.at].cell
  left_out = Mark { cell, digit: flaw.exception.at(cell) else panic("an exception fills it") }
  var desk = Desk(at_the_slip(homework))
  desk.act(:challenge)
  tried = after_marking(desk, left_out)
  if tried.marking.is_caught() { return }

  expect guidance(tried).ends_with("Add or change a mark to rule that out.")
  expect homework.printed().digits().any(digit => {
    marking = copy after_marking(tried, Mark { cell: step.cell, digit }).marking
    marking.is_caught() and marking.score() == 10
  })
}
