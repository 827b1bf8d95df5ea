// A square grid of numbers, some of which are still missing.
import json { Json }

pub const max_side = 6

pub type Side = Int where 1 <= it <= max_side
pub type Digit = Int where 1 <= it <= max_side
pub type Position = Int where 0 <= it < max_side

pub data Cell { row: Position, column: Position }
pub Cell is Json

// Cells are named as in a spreadsheet, so C2 is in the third column and the second row.
pub fn Cell.label(self) -> Text { "{column_letter(@column)}{@row + 1}" }

pub fn column_letter(column: Position) -> Str { ["A", "B", "C", "D", "E", "F"][column] }

fn Cell.index(self) -> Int { @row * max_side + @column }

pub data Mark { cell: Cell, digit: Digit }
pub Mark is Json

// Every grid has room for the largest side, so that any cell can be looked up in any grid.
pub type Grid { pub readonly side: Side, squares: List<Digit?> }
  claim @squares.size == max_side * max_side
  claim every square in @squares { (square else 1) <= @side }

pub fn Grid.new(side: Side) -> Grid {
  Grid { side, squares: List.filled(max_side * max_side, none) }
}

pub fn Grid.at(self, cell: Cell) -> Digit? { @squares[cell.index()] }

pub fn Grid.is_blank(self, cell: Cell) -> Bool { @at(cell) is none }

pub fn Grid.with_digit(self, cell: Cell, digit: Digit) -> Grid {
  require digit <= @side
  claim result.side == @side and result.at(cell) == digit
  claim every other: Cell { other == cell or result.at(other) == @at(other) }

  var squares = copy @squares
  squares[cell.index()] = digit
  Grid { side: @side, squares }
}

pub fn Grid.without(self, cell: Cell) -> Grid {
  var squares = copy @squares
  squares[cell.index()] = none
  Grid { side: @side, squares }
}

pub fn Grid.digits(self) -> List<Digit> { List.filled_by(@side, i => i + 1) }

// The cells in reading order.
pub fn Grid.cells(self) -> List<Cell> {
  claim every cell: Cell {
    result.has(cell) == (cell.row < @side and cell.column < @side)
  }

  List.filled_by(@side * @side, i => Cell { row: i / @side, column: i % @side })
}

pub fn Grid.blanks(self) -> List<Cell> { @cells().filter(cell => @is_blank(cell)) }

pub fn Grid.has(self, cell: Cell) -> Bool { cell.row < @side and cell.column < @side }

pub fn Grid.is_full(self) -> Bool {
  claim result == every cell: Cell { not @has(cell) or not @is_blank(cell) }

  for row in 0..@side {
    for column in 0..@side {
      if @is_blank(Cell { row, column }) { return false }
    }
  }

  true
}
