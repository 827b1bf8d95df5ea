// The one search on which every verdict rests: can these clues be obeyed from here?
import ./clue { Clue, obeys }
import ./grid { Cell, Digit, Grid }

// Every number that `grid` has is still in its place in `filling`.
pub spec fn keeps(filling: Grid, grid: Grid) -> Bool {
  filling.side == grid.side
    and every cell: Cell { grid.at(cell) is none or filling.at(cell) == grid.at(cell) }
}

pub spec fn is_completion(filling: Grid, grid: Grid, clues: [Clue]) -> Bool {
  keeps(filling, grid) and every clue in clues { obeys(filling, clue) }
}

pub spec fn solves(solution: Grid, grid: Grid, clues: [Clue]) -> Bool {
  solution.is_full() and is_completion(solution, grid, clues)
}

// Fills the blanks that the clues touch so that all of the clues are obeyed, if that can be done.
pub fn complete(grid: Grid, clues: [Clue]) -> Grid? {
  claim if result is some(filling) { is_completion(filling, grid, clues) }
  claim if result is none {
    every filling: Grid { not is_completion(filling, grid, clues) }
  }

  if clues.any(clue => clue.is_broken(grid)) { return none }
  cell = most_urgent_blank(grid, clues) else return grid
  for digit in 1..=grid.side {
    // No completion has any of the digits that have been tried.
    invariant every filling: Grid {
      if is_completion(filling, grid, clues) { filling.at(cell) is some(found) and found >= digit }
    }

    if complete(grid.with_digit(cell, digit), clues) is some(filling) { return filling }
  }

  none
}

// Completes the grid on the supposition that the cell holds the digit.
pub fn suppose(grid: Grid, clues: [Clue], cell: Cell, digit: Digit) -> Grid? {
  claim if result is some(filling) {
    is_completion(filling, grid, clues) and filling.at(cell) == digit
  }

  claim if result is none {
    every filling: Grid {
      not is_completion(filling, grid, clues) or filling.at(cell) != digit
    }
  }

  if digit > grid.side or (grid.at(cell) else digit) != digit { return none }
  complete(grid.with_digit(cell, digit), clues)
}

pub spec fn is_blank_under(cell: Cell, grid: Grid, clues: [Clue]) -> Bool {
  grid.at(cell) is none and any clue in clues { clue.touches(cell, grid.side) }
}

// The blanks that the clues touch, once for each clue that does.
pub fn blanks_under(grid: Grid, clues: [Clue]) -> List<Cell> {
  claim every cell: Cell { result.has(cell) == is_blank_under(cell, grid, clues) }

  clues.flat_map(clue => clue.cells(grid.side)).filter(cell => grid.is_blank(cell))
}

fn most_urgent_blank(grid: Grid, clues: [Clue]) -> Cell? {
  blanks_under(grid, clues).min_by(cell => slack(grid, clues, cell))
}

// This only affects speed. A blank that just one house touches can always be filled at the end, so
// those go last, and before them the blank with the fewest choices goes first.
fn slack(grid: Grid, clues: [Clue], cell: Cell) -> Int {
  touching = clues.filter(clue => clue.cells(grid.side).has(cell))
  if touching is [:house(_)] { return grid.side + 1 }
  grid.digits().count(digit => fits(grid, touching, cell, digit))
}

// Whether the digit can be written without breaking a clue on the spot.
pub fn fits(grid: Grid, clues: [Clue], cell: Cell, digit: Digit) -> Bool {
  tried = grid.with_digit(cell, digit)
  not clues.any(clue => clue.is_broken(tried))
}
