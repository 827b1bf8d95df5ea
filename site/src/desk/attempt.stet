// A counterexample that the player is still putting together.
import ../rules/challenge { Verdict }
import ../rules/grid { Cell, Digit, Mark }

pub data Attempt {
  // The blanks that the challenged line's clues touch. Marks anywhere else could show nothing.
  open: List<Cell>,
  cursor: Cell,
  marks: List<Mark> = [],
  // What was said of just these marks, if they've been shown.
  verdict: Verdict? = none,
}

pub fn Attempt.mark_at(self, cell: Cell) -> Digit? {
  claim if result is some(digit) {
    @marks.has(Mark { cell, digit })
  } else {
    every mark in @marks { mark.cell != cell }
  }

  @marks.first_where(mark => mark.cell == cell)?.digit
}

pub fn Attempt.select(edit self, cell: Cell) {
  if @open.has(cell) { @cursor = cell }
}

pub fn Attempt.erase(edit self) {
  cursor = @cursor
  @marks.retain(mark => mark.cell != cursor)
  @verdict = none
}

pub fn Attempt.enter(edit self, digit: Digit) {
  @erase()
  @marks.push(Mark { cell: @cursor, digit })
}

pub fn Attempt.is_ready(self) -> Bool { not @marks.is_empty() and @verdict is none }
