// Draws up a puzzle that a pupil has a good chance of solving.
import random { Rng }
import ./argument { sound_arguments }
import ./clue { Clue, houses_of }
import ./grid { Cell, Grid }
import ./search { fits }
import ./sheet { Pupil }

pub data Puzzle { printed: Grid, links: List<Clue>, solution: Grid }

pub fn draw_puzzle(edit rng: Rng, pupil: Pupil) -> Puzzle {
  solution = latin_square(edit rng, Grid(pupil.side)) else panic("every side has a Latin square")
  links = draw_links(edit rng, solution, pupil)

  // A number is rubbed out only if it could be argued back in from the ones that remain.
  var printed = solution
  for cell in shuffled(edit rng, solution.cells()) {
    if printed.blanks().size == pupil.blanks { break }
    fewer = printed.without(cell)
    if not sound_arguments(fewer, links, cell).is_empty() { printed = fewer }
  }

  Puzzle { printed, links, solution }
}

fn latin_square(edit rng: Rng, grid: Grid) -> Grid? {
  cell = grid.blanks().first() else return grid
  houses = houses_of(cell).map(house => Clue.house(house))
  for digit in shuffled(edit rng, grid.digits()) {
    if not fits(grid, houses, cell, digit) { continue }
    if latin_square(edit rng, grid.with_digit(cell, digit)) is some(square) { return square }
  }

  none
}

fn draw_links(edit rng: Rng, solution: Grid, pupil: Pupil) -> List<Clue> {
  var signs = List<Clue>(), dots = List<Clue>()
  for (a, b) in shuffled(edit rng, neighbors(solution)) {
    if dots.size < pupil.dots and not Clue.dot(a, b).is_broken(solution) {
      dots.push(:dot(a, b))
    } else if signs.size < pupil.signs {
      signs.push(if Clue.sign(a, b).is_broken(solution) { :sign(b, a) } else { :sign(a, b) })
    }
  }

  (signs + dots).sorted_by(link => link.cells(solution.side).map(cell => (cell.row, cell.column)))
}

fn neighbors(grid: Grid) -> List<(Cell, Cell)> {
  var pairs = List<(Cell, Cell)>()
  for cell in grid.cells() {
    if cell.column > 0 { pairs.push((Cell { ..cell, column: cell.column - 1 }, cell)) }
    if cell.row > 0 { pairs.push((Cell { ..cell, row: cell.row - 1 }, cell)) }
  }

  pairs
}

pub fn shuffled<T: Copy>(edit rng: Rng, items: [T]) -> List<T> { rng.sample(items, items.size) }
