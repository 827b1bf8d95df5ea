import random
import ../rules/author { homework_for }
import ../rules/clue { houses_of }
import ../rules/grid { Cell, Digit, Grid }
import ../rules/marking { Marking, Move }
import ../rules/sheet { Sheet }
import ./scene { scene_of }

// The model tries every way to fill the cited blanks, and shares nothing with the search.
fn can_obey(grid: Grid, clues: [Clue]) -> Bool {
  if clues.any(clue => clue.is_broken(grid)) { return false }
  cited = clues.flat_map(clue => clue.cells(grid.side))
  blank = cited.first_where(cell => grid.is_blank(cell)) else return true
  grid.digits().any(digit => can_obey(grid.with_digit(blank, digit), clues))
}

fn after_the_catch(sheet: Sheet) -> Desk {
  homework = homework_for(sheet)
  catch_move = Move.challenge(homework.slip_at, [homework.slip.missed])
  var desk =
    Desk(Marking.replayed(homework, List.filled(homework.slip_at, Move.tick) + [catch_move]))
  desk.act(:submit)
  desk
}

test "the note on a refused step is true of the clues that it cites" (sheet: Sheet, seed: u32) {
  var rng = random.new(seed), desk = after_the_catch(sheet)
  grid = copy desk.marking.correction.grid
  cell = rng.choice(grid.blanks()) else panic("a slip is on a blank")
  desk.act(:select(cell))

  // Clues that touch the cell's row or column are the likeliest to rule a number out indirectly.
  nearby = desk.marking.homework.answer.clues.filter(clue => {
    clue.cells(grid.side).all(other => houses_of(cell).any(house => house.has(other)))
  })

  for clue in rng.sample(nearby, rng.below(min(nearby.size, 4) + 1)) { desk.act(:cite(clue)) }

  for digit in grid.digits() {
    var tried = copy desk
    tried.act(:enter(digit))
    tried.act(:submit)
    if not tried.is_setback() { continue }

    (note, scene, label) = (guidance(tried), scene_of(tried), cell.label())
    red = scene.squares.first_where(square => square.cell == cell)?.digit else panic("it's filled")
    is_allowed = can_obey(grid.with_digit(cell, digit), scene.cited)
    expect note.contains("also") == is_allowed
    expect note.contains("rule out {label} = {digit},") == not is_allowed
    expect note.contains("allow {label} = {red},") and red != digit
    expect can_obey(grid.with_digit(cell, red), scene.cited)
    expect note.contains("No other clue counts.")
  }
}
