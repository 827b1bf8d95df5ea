// The clues that a step can cite, and what it means to obey one.
import json { Json }
import ./grid { Cell, Digit, Grid, Position, Side, column_letter }

// A row or a column. Puzzlers call either one a house.
pub type House = row(Position) | column(Position)
pub House is Json

pub type Clue = house(House) | sign(smaller: Cell, larger: Cell) | dot(Cell, Cell)
pub Clue is Json

pub fn House.has(self, cell: Cell) -> Bool {
  match self {
    :row(row) => cell.row == row
    :column(column) => cell.column == column
  }
}

pub fn House.cell(self, position: Position) -> Cell {
  match self {
    :row(row) => Cell { row, column: position }
    :column(column) => Cell { row: position, column }
  }
}

pub fn House.cells(self, side: Side) -> List<Cell> { List.filled_by(side, i => @cell(i)) }

pub fn House.label(self) -> Text {
  match self {
    :row(row) => "row {row + 1}"
    :column(column) => "column {column_letter(column)}"
  }
}

pub fn houses_of(cell: Cell) -> List<House> { [:row(cell.row), :column(cell.column)] }

pub fn house_clues(side: Side) -> List<Clue> {
  rows = List.filled_by(side, i => Clue.house(:row(i)))
  rows + List.filled_by(side, i => Clue.house(:column(i)))
}

// Claims use this in place of `cells`, so that they don't share a mistake with the code.
pub spec fn Clue.touches(self, cell: Cell, side: Side) -> Bool {
  match self {
    :house(:row(row)) => cell.row == row and cell.column < side
    :house(:column(column)) => cell.column == column and cell.row < side
    :sign(a, b) | :dot(a, b) => cell == a or cell == b
  }
}

pub fn Clue.cells(self, side: Side) -> List<Cell> {
  claim every cell: Cell { result.has(cell) == @touches(cell, side) }

  match self {
    :house(house) => house.cells(side)
    :sign(a, b) | :dot(a, b) => [a, b]
  }
}

pub fn Clue.label(self) -> Text {
  match self {
    :house(house) => house.label()
    :sign(smaller, larger) => "{smaller.label()} < {larger.label()}"
    :dot(a, b) => "{a.label()} ○ {b.label()}"
  }
}

// The rules of the puzzle. A grid obeys a clue only once all of the clue's cells are filled.
pub spec fn obeys(grid: Grid, clue: Clue) -> Bool {
  match clue {
    :house(house) => every i in 0..grid.side {
      grid.at(house.cell(i)) is not none
        and every j in 0..i { grid.at(house.cell(j)) != grid.at(house.cell(i)) }
    }
    :sign(a, b) => grid.at(a) is some(x) and grid.at(b) is some(y) and x < y
    :dot(a, b) => grid.at(a) is some(x) and grid.at(b) is some(y) and (x == y + 1 or y == x + 1)
  }
}

pub proof fn obeying_fills_a_clue(grid: Grid, clue: Clue) {
  require obeys(grid, clue)
  claim every cell: Cell {
    if clue.touches(cell, grid.side) { not grid.is_blank(cell) }
  }
}

pub proof fn equal_numbers_obey_alike(grid: Grid, other: Grid, clue: Clue) {
  require obeys(grid, clue) and other.side == grid.side
  require every cell: Cell { other.at(cell) == grid.at(cell) }
  claim obeys(other, clue)
}

// Whether the numbers that are already written go against the clue. Blanks never do.
pub fn Clue.is_broken(self, grid: Grid) -> Bool {
  match self {
    :house(house) => has_repeat(grid, house)
    :sign(a, b) => grid.at(a) is some(x) and grid.at(b) is some(y) and x >= y
    :dot(a, b) => grid.at(a) is some(x) and grid.at(b) is some(y) and (x - y).abs() != 1
  }
}

fn has_repeat(grid: Grid, house: House) -> Bool {
  for i in 0..grid.side {
    digit = grid.at(house.cell(i)) else continue
    for j in 0..i {
      if grid.at(house.cell(j)) == digit { return true }
    }
  }

  false
}
