// Picks the counterexample that's shown in red. A number that's twice in a row or column looks like
// a blunder even where that house isn't cited, so the page has as few of those as it can.
import ./grid { Cell, Digit, Grid, max_side }
import ./search { blanks_under, fits, is_blank_under, keeps }
import ./step { Step, follows, is_counterexample }

// The cell's number shows again in its row or its column.
spec fn is_repeat(filling: Grid, cell: Cell) -> Bool {
  filling.at(cell) is not none and any other: Cell {
    other != cell
      and (other.row == cell.row or other.column == cell.column)
      and filling.at(other) == filling.at(cell)
  }
}

// Only the numbers in the grid's blanks count, since the others aren't of the page's choosing.
spec fn repeats(filling: Grid, blanks: [Cell]) -> Int {
  blanks.count(cell => is_repeat(filling, cell))
}

spec fn adds_only_what_it_must(filling: Grid, grid: Grid, step: Step) -> Bool {
  every cell: Cell {
    filling.at(cell) == grid.at(cell) or cell == step.cell or is_blank_under(cell, grid, step.cites)
  }
}

pub spec fn is_tidiest(filling: Grid, grid: Grid, step: Step) -> Bool {
  is_counterexample(filling, grid, step)
    and adds_only_what_it_must(filling, grid, step)
    and every other: Grid {
      if is_counterexample(other, grid, step) {
        repeats(filling, grid.blanks()) <= repeats(other, grid.blanks())
      }
    }
}

pub fn tidiest_counterexample(grid: Grid, step: Step) -> Grid {
  proved require not follows(grid, step)
  claim is_tidiest(result, grid, step)

  blanks = grid.blanks()
  for most in 0..=blanks.size {
    // Every counterexample has at least this many repeats.
    invariant every other: Grid {
      if is_counterexample(other, grid, step) { repeats(other, blanks) >= most }
    }

    if fill_within(grid, step, blanks, most) is some(filling) { return filling }
  }

  panic("a counterexample has no more repeats than blanks")
}

// Finds a counterexample with at most this many repeats among `blanks`, if there is one.
fn fill_within(grid: Grid, step: Step, blanks: [Cell], most: Int) -> Grid? {
  claim if result is some(filling) {
    is_counterexample(filling, grid, step)
      and adds_only_what_it_must(filling, grid, step)
      and repeats(filling, blanks) <= most
  }

  claim if result is none {
    every other: Grid {
      if is_counterexample(other, grid, step) { repeats(other, blanks) > most }
    }
  }

  if grid.at(step.cell) == step.digit { return none }
  if step.cites.any(clue => clue.is_broken(grid)) { return none }
  if count_repeats(grid, blanks) > most {
    prove every other: Grid {
      if keeps(other, grid) { repeats(other, blanks) > most }
    } by {
      filling_in_mends_no_repeat(other, grid, blanks)
    }

    return none
  }

  cell = tightest_blank(grid, step) else return grid
  for digit in 1..=grid.side {
    // No counterexample with so few repeats has any of the digits that have been tried.
    invariant every other: Grid {
      if is_counterexample(other, grid, step) and repeats(other, blanks) <= most {
        other.at(cell) is some(found) and found >= digit
      }
    }

    if fill_within(grid.with_digit(cell, digit), step, blanks, most) is some(filling) {
      return filling
    }
  }

  none
}

proof fn filling_in_mends_no_repeat(filling: Grid, grid: Grid, blanks: [Cell]) {
  claim if keeps(filling, grid) { repeats(filling, blanks) >= repeats(grid, blanks) }

  if blanks.size > 0 { filling_in_mends_no_repeat(filling, grid, blanks[1..]) }
}

fn count_repeats(grid: Grid, blanks: [Cell]) -> Int {
  claim result == repeats(grid, blanks)

  blanks.count(cell => grid.at(cell) is some(digit) and would_repeat(grid, cell, digit))
}

fn would_repeat(grid: Grid, cell: Cell, digit: Digit) -> Bool {
  for i in 0..max_side {
    if i != cell.column and grid.at(Cell { ..cell, column: i }) == digit { return true }
    if i != cell.row and grid.at(Cell { ..cell, row: i }) == digit { return true }
  }

  false
}

// Taking the blank with the fewest good choices first keeps the search short. Ties go by reading
// order, so that the order in which the clues were cited has no say in the red numbers.
fn tightest_blank(grid: Grid, step: Step) -> Cell? {
  var open = blanks_under(grid, step.cites)
  if grid.is_blank(step.cell) { open.push(step.cell) }
  open.min_by(cell => (good_choices(grid, step, cell), cell.row, cell.column))
}

fn good_choices(grid: Grid, step: Step, cell: Cell) -> Int {
  grid.digits().count(digit => {
    (cell, digit) != (step.cell, step.digit)
      and not would_repeat(grid, cell, digit)
      and fits(grid, step.cites, cell, digit)
  })
}
