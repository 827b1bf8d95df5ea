// The ways in which a pupil argues for a step, and the sound arguments that a grid offers.
import ./clue { Clue, House, house_clues, houses_of }
import ./fact { Fact, Order, digits_left, essential, facts_about, house_fact }
import ./grid { Cell, Digit, Grid }
import ./long { Form }
import ./search { fits }
import ./sentence { Sentence }
import ./step { Step, answer_is_possible, max_cites }

// A short line that cites more than this is too long to be fun to check.
const max_short_line_cites = 4

// Whether an "if" leads from the clue to the answer, as it should, or from the answer to the clue.
pub type Direction = forward | backward

pub type Reason =
  | only_number(List<Fact>)
  // Each fact keeps the digit out of another of the house's cells.
  | only_place(House, List<Fact>)
  // The house needs just two digits, and a sign says which way round they go.
  | pair(house: House, partner: Digit, order: Order, neighbor: Cell)
  // The facts leave the digit and one rival, and an "if" about `decider` picks between them.
  | implication(facts: List<Fact>, rival: Digit, decider: Fact, direction: Direction)
  | long(Form, List<Sentence>)

pub data Argument { step: Step, reason: Reason }

pub fn argue(cell: Cell, digit: Digit, reason: Reason) -> Argument {
  var cites = List<Clue>()
  for clue in reason.mentions(cell) { cites.push_unique(clue) }
  Argument { step: Step { cell, digit, cites }, reason }
}

fn Reason.mentions(self, cell: Cell) -> List<Clue> {
  match self {
    :only_number(facts) => facts.flat_map(fact => fact.cites)
    :only_place(house, facts) => [Clue.house(house)] + facts.flat_map(fact => fact.cites)
    :pair(house, _, :less, neighbor) => [:house(house), :sign(cell, neighbor)]
    :pair(house, _, :greater, neighbor) => [:house(house), :sign(neighbor, cell)]
    :implication(facts, _, decider, _) => facts.flat_map(fact => fact.cites) + decider.cites
    :long(_, sentences) => sentences.flat_map(sentence => sentence.names)
  }
}

pub fn Argument.is_long(self) -> Bool { @reason is :long(_, _) }

// A short line has none, since its words aren't judged one sentence at a time.
pub fn Argument.sentences(self) -> List<Sentence> {
  if @reason is :long(_, sentences) { sentences } else { [] }
}

pub fn Argument.cites_few_enough(self) -> Bool {
  @step.cites.size <= if @is_long() { max_cites } else { max_short_line_cites }
}

// After a wrong number, even a sound argument can lead to a clash that a pupil would notice.
pub fn Argument.is_writable(self, grid: Grid, links: [Clue]) -> Bool {
  fits(grid, house_clues(grid.side) + links, @step.cell, @step.digit)
    and answer_is_possible(grid, @step)
}

pub fn sound_arguments(grid: Grid, links: [Clue], cell: Cell) -> List<Argument> {
  // Nobody would argue the long way round for a house's last blank.
  if last_in_house(grid, cell) is some(argument) { return [argument] }

  facts = essential(grid, facts_about(grid, links, cell))
  var found = List<Argument>()
  if digits_left(grid, facts) is [digit] {
    found.push(argue(cell, digit, :only_number(facts)))
    if by_implication(grid, cell, digit, facts) is some(argument) { found.push(argument) }
  }

  for house in houses_of(cell) {
    for digit in digits_left(grid, facts) {
      (blocks, open) = other_places(grid, links, house, cell, digit)
      if open.is_empty() { found.push(argue(cell, digit, :only_place(house, blocks))) }
    }

    if needed_by(grid, house) is [low, high] {
      found += pairings(grid, links, house, cell, low, high)
    }
  }

  found.filter(argument => argument.cites_few_enough())
}

pub fn last_in_house(grid: Grid, cell: Cell) -> Argument? {
  for house in houses_of(cell) {
    [digit] = needed_by(grid, house) else continue
    return argue(cell, digit, :only_number([house_fact(grid, house, cell)]))
  }

  none
}

pub fn needed_by(grid: Grid, house: House) -> List<Digit> {
  cells = house.cells(grid.side)
  grid.digits().filter(digit => cells.all(cell => grid.at(cell) != digit))
}

fn by_implication(grid: Grid, cell: Cell, digit: Digit, facts: [Fact]) -> Argument? {
  decider = try facts.last()
  if decider.ground is :taken(_) { return none }
  others = facts[..facts.size - 1]
  [rival] = digits_left(grid, others).filter(other => other != digit) else return none
  argue(cell, digit, :implication(others, rival, decider, :forward))
}

// Goes through the house's other blanks. Returns a fact for each that can't hold the digit, and
// then the ones that still can.
pub fn other_places(
  grid: Grid,
  links: [Clue],
  house: House,
  cell: Cell,
  digit: Digit,
) -> (List<Fact>, List<Cell>) {
  var blocks = List<Fact>(), open = List<Cell>()
  for other in house.cells(grid.side) {
    if other == cell or not grid.is_blank(other) { continue }
    match facts_about(grid, links, other).first_where(fact => fact.rules_out.has(digit)) {
      some(fact) => blocks.push(fact)
      none => open.push(other)
    }
  }

  (blocks, open)
}

// Shares two digits between the cell and each blank of the house that a sign joins it to.
pub fn pairings(
  grid: Grid,
  links: [Clue],
  house: House,
  cell: Cell,
  low: Digit,
  high: Digit,
) -> List<Argument> {
  var found = List<Argument>()
  for link in links {
    :sign(smaller, larger) = link else continue
    if not [smaller, larger].all(end => house.has(end) and grid.is_blank(end)) { continue }
    if smaller == cell {
      found.push(argue(cell, low, :pair(house, high, :less, larger)))
    }

    if larger == cell {
      found.push(argue(cell, high, :pair(house, low, :greater, smaller)))
    }
  }

  found
}
