// Short ways to write cells, clues and grids in tests.
import ./clue { Clue }
import ./grid { Cell, Grid }

pub fn at(label: Str) -> Cell {
  Cell { row: Int(label[1] - '1'), column: Int(label[0] - 'A') }
}

pub fn row(number: Int) -> Clue { :house(:row(number - 1)) }

pub fn column(letter: Str) -> Clue { :house(:column(Int(letter[0] - 'A'))) }

pub fn less(smaller: Str, larger: Str) -> Clue { :sign(at(smaller), at(larger)) }

pub fn dot(a: Str, b: Str) -> Clue { :dot(at(a), at(b)) }

// Reads rows such as "12. ... ..1", where a period is a blank.
pub fn grid_of(picture: Str) -> Grid {
  rows = picture.split(' ').list()
  var grid = Grid(rows.size)
  for cell in grid.cells() {
    digit = rows[cell.row][cell.column].to_digit(10) else continue
    grid = grid.with_digit(cell, digit)
  }

  grid
}

pub fn picture_of(grid: Grid) -> Text {
  squares = grid.cells().map(cell => grid.at(cell).map(digit => "{digit}") else ".")
  List.filled_by(grid.side, i => squares.chunk(i, grid.side).join("")).join(" ")
}
