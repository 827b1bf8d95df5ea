// The mistakes that can be planted. Each is a sound kind of argument with one thing wrong.
import ./argument { Argument, argue, last_in_house, needed_by, other_places, pairings }
import ./challenge { judge }
import ./clue { Clue, House, houses_of }
import ./fact { Fact, digits_left, essential, facts_about, house_fact, order_fact }
import ./grid { Cell, Digit, Grid, Mark }
import ./long { Form }
import ./search { fits, suppose }
import ./step { answer_is_possible }

pub table Kind         | label: Str               | form: Form? {
  overlooked_number    | "an overlooked number"   | none
  overlooked_place     | "an overlooked place"    | none
  reversed_implication | "a reversed implication" | none
  misread_sign         | "a misread sign"         | none
  imagined_number      | "an imagined number"     | none
  unforced_step        | "an unforced step"       | :supposing
  missed_case          | "a missed case"          | :cases
  false_pair           | "a false pair"           | :pair
}

pub const short_kinds = Kind.all.filter(kind => kind.form is none)

// `missed` is one possibility that the pupil didn't see. There may be others.
pub data Slip { kind: Kind, argument: Argument, missed: Mark }

pub fn possible_slips(grid: Grid, links: [Clue], cell: Cell) -> List<Slip> {
  if last_in_house(grid, cell) is not none { return [] }
  facts = facts_about(grid, links, cell)
  left = digits_left(grid, facts)
  var slips = List<Slip>()
  if left is [a, b] {
    slips += losing_a_rival(grid, facts, a, Mark { cell, digit: b })
    slips += losing_a_rival(grid, facts, b, Mark { cell, digit: a })
  }

  for house in houses_of(cell) {
    for digit in left {
      slips += losing_a_place(grid, links, house, Mark { cell, digit })
      slips += losing_a_third(grid, links, house, Mark { cell, digit })
    }
  }

  slips
}

// A slip has to be plausible at a glance, and the possibility that it missed has to refute it.
pub fn Slip.is_fair(self, grid: Grid, clues: [Clue]) -> Bool {
  step = @argument.step
  @argument.cites_few_enough()
    and fits(grid, clues, step.cell, step.digit)
    and answer_is_possible(grid, step)
    and judge(grid.with_digit(@missed.cell, @missed.digit), step) == :upheld
}

// The facts leave two digits for the cell, and the pupil finds a bad reason to drop one.
fn losing_a_rival(grid: Grid, facts: [Fact], digit: Digit, missed: Mark) -> List<Slip> {
  hasty = argue(missed.cell, digit, :only_number(essential(grid, facts)))
  var slips = List<Slip>()

  // Miscounting a single house would fool nobody.
  if hasty.step.cites is not [:house(_)] {
    slips.push(Slip { kind: :overlooked_number, argument: hasty, missed })
  }

  for i, fact in facts {
    others = essential(grid, facts[..i] + facts[i + 1..])
    if would_guarantee(grid, digit, fact) and digits_left(grid, others).size == 2 {
      argument = argue(missed.cell, digit, :implication(others, missed.digit, fact, :backward))
      slips.push(Slip { kind: :reversed_implication, argument, missed })
    }

    (kind, false_fact) = distorted(grid, fact, missed.digit) else continue
    believed = essential(grid, facts[..i] + [false_fact] + facts[i + 1..])
    if digits_left(grid, believed) == [digit] {
      slips.push(Slip { kind, argument: argue(missed.cell, digit, :only_number(believed)), missed })
    }
  }

  slips
}

// Whether the digit would be sure to satisfy the fact's sign or dot. A reversed implication is
// tempting only if it's true the other way round.
fn would_guarantee(grid: Grid, digit: Digit, fact: Fact) -> Bool {
  match fact.ground {
    :ordered(:less, [_], none) => digit == 1
    :ordered(:greater, [_], none) => digit == grid.side
    :ordered(_, [_], some(_)) | :beside(_, _) => true
    else => false
  }
}

fn distorted(grid: Grid, fact: Fact, rival: Digit) -> (Kind, Fact)? {
  match fact.ground {
    :taken(_) => (:imagined_number, imagining(fact, rival))
    :ordered(order, [neighbor], none) =>
      (:misread_sign, order_fact(grid, fact.cell, order.flipped(), [neighbor], fact.cites))
    else => none
  }
}

pub fn imagining(fact: Fact, digit: Digit) -> Fact {
  Fact { ..fact, rules_out: (fact.rules_out + [digit]).sorted() }
}

// The house has two places for the digit, and the pupil skips one or wrongly rules it out.
fn losing_a_place(grid: Grid, links: [Clue], house: House, answer: Mark) -> List<Slip> {
  (cell, digit) = (answer.cell, answer.digit)
  (blocks, open) = other_places(grid, links, house, cell, digit)
  [place] = open else return []
  if blocks.is_empty() { return [] }

  crossing: House = if house is :row(_) { :column(place.column) } else { :row(place.row) }
  imagined = imagining(house_fact(grid, crossing, place), digit)
  believed = (blocks + [imagined]).sorted_by(fact => (fact.cell.row, fact.cell.column))
  missed = Mark { cell: place, digit }
  skipping = argue(cell, digit, :only_place(house, blocks))
  excusing = argue(cell, digit, :only_place(house, believed))
  [
    Slip { kind: :overlooked_place, argument: skipping, missed },
    Slip { kind: :imagined_number, argument: excusing, missed },
  ]
}

// The house needs three digits, and the pupil treats it as needing two.
fn losing_a_third(grid: Grid, links: [Clue], house: House, missed: Mark) -> List<Slip> {
  [low, high] = needed_by(grid, house).filter(digit => digit != missed.digit) else return []
  pairings(grid, links, house, missed.cell, low, high)
    .map(argument => Slip { kind: :overlooked_number, argument, missed })
}
