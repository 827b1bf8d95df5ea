// One sentence of a long line, and what it means for it to be true.
import ./clue { Clue, House }
import ./fact { Ground }
import ./grid { Cell, Digit, Grid, Mark }
import ./search { complete, is_completion }

// The part that a sentence plays in its line. This chooses its words, and has no say in its truth.
pub type Role =
  | listing
  | supposing
  | forcing
  | clashing(forced: Digit, ground: Ground)
  | rejecting
  | trying_case
  | closing_cases(count: Int)
  | using_up(House, pair: List<Digit>)
  | settling

// Every sentence says that a cell holds one of some digits, so a clash is one that lists none. If
// something is `supposed`, it says so only of that case.
pub data Sentence {
  role: Role,
  names: List<Clue> = [],
  supposed: Mark? = none,
  cell: Cell,
  digits: List<Digit>,
}

spec fn fills(filling: Grid, sentence: Sentence) -> Bool {
  filling.at(sentence.cell) is not none
    and if sentence.supposed is some(mark) { filling.at(mark.cell) is not none }
}

spec fn agrees(filling: Grid, sentence: Sentence) -> Bool {
  (sentence.supposed is some(mark) and filling.at(mark.cell) != mark.digit)
    or any digit in sentence.digits { filling.at(sentence.cell) == digit }
}

// An exception to a sentence keeps the numbers on the grid, obeys the clues that the sentence names
// and agrees with those before it, and yet goes against it.
pub spec fn is_exception(filling: Grid, grid: Grid, line: [Sentence], at: Int) -> Bool {
  is_completion(filling, grid, line[at].names)
    and (every i in 0..=at { fills(filling, line[i]) })
    and (every i in 0..at { agrees(filling, line[i]) })
    and not agrees(filling, line[at])
}

pub spec fn is_true(grid: Grid, line: [Sentence], at: Int) -> Bool {
  every filling: Grid { not is_exception(filling, grid, line, at) }
}

pub fn find_exception(grid: Grid, line: [Sentence], at: Int) -> Grid? {
  require 0 <= at < line.size
  claim if result is some(filling) { is_exception(filling, grid, line, at) }
  claim if result is none { is_true(grid, line, at) }

  for i in 0..=at {
    cell = line[i].open_cell(grid) else {
      if line[i].holds_in(grid) != (i < at) { return none }
      continue
    }

    for digit in 1..=grid.side {
      // No exception has any of the digits that have been tried.
      invariant every filling: Grid {
        if is_exception(filling, grid, line, at) { (filling.at(cell) else 0) >= digit }
      }

      if find_exception(grid.with_digit(cell, digit), line, at) is some(filling) { return filling }
    }

    return none
  }

  complete(grid, line[at].names)
}

fn Sentence.holds_in(self, grid: Grid) -> Bool {
  if @supposed is some(mark) and grid.at(mark.cell) != mark.digit { return true }
  grid.at(@cell) is some(digit) and @digits.has(digit)
}

// A cell that the sentence speaks of, and that the grid leaves blank.
fn Sentence.open_cell(self, grid: Grid) -> Cell? {
  if @supposed is some(mark) and grid.is_blank(mark.cell) { return mark.cell }
  if grid.is_blank(@cell) { @cell } else { none }
}

// A false sentence, by its place in the line, and an exception to it.
pub data Flaw { at: Int, exception: Grid }

pub fn flaws_in(grid: Grid, line: [Sentence]) -> List<Flaw> {
  claim every flaw in result {
    0 <= flaw.at < line.size and is_exception(flaw.exception, grid, line, flaw.at)
  }

  claim every at in 0..line.size { is_true(grid, line, at) or result.any(flaw => flaw.at == at) }

  var flaws = List<Flaw>()
  for at in 0..line.size {
    if find_exception(grid, line, at) is some(exception) { flaws.push(Flaw { at, exception }) }
  }

  flaws
}
