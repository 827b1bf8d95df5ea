// A step of the player's own that's still in pencil.
import ../rules/clue { Clue, houses_of }
import ../rules/grid { Cell, Digit, Grid }
import ../rules/step { Step, max_cites }

pub data Draft {
  cell: Cell,
  cites: List<Clue>,
  digit: Digit? = none,
  // The counterexample that's shown for just this digit and these clues, if they've been refused.
  red_numbers: Grid? = none,
}

// Most steps need only the cell's own row and column, so those start out cited.
pub fn Draft.new(cell: Cell) -> Draft {
  Draft { cell, cites: houses_of(cell).map(house => Clue.house(house)) }
}

pub fn Draft.can_toggle(self, clue: Clue) -> Bool { @cites.has(clue) or @cites.size < max_cites }

pub fn Draft.toggle(edit self, clue: Clue) {
  if not @can_toggle(clue) { return }
  if @cites.find(clue) is some(i) { @cites.remove(i) } else { @cites.push(clue) }
  @red_numbers = none
}

pub fn Draft.set_digit(edit self, digit: Digit?) {
  @digit = digit
  @red_numbers = none
}

pub fn Draft.ready_step(self) -> Step? {
  if @red_numbers is not none { return none }
  Step { cell: @cell, digit: try @digit, cites: @cites }
}
