// Vera's three long forms of argument, and the sound ones that a grid offers.
import ./argument { Argument, argue }
import ./clue { Clue, House, houses_of }
import ./fact { Fact, digits_left, essential, facts_about, house_fact }
import ./grid { Cell, Digit, Grid, Mark }
import ./sentence { Sentence }

pub type Form = supposing | cases | pair

pub fn long_arguments(grid: Grid, links: [Clue], form: Form) -> List<Argument> {
  listings = listings_of(grid, links)
  found = match form {
    :supposing => listings.flat_map(opening => {
      suppositions(grid, links, opening).filter_map(supposition => {
        by_supposing(supposition, listing(grid, supposition.clash.cell, supposition.facts))
      })
    })
    :cases => listings.flat_map(opening => by_cases(grid, links, opening))
    :pair => listings.flat_map(first => {
      listings.flat_map(second => by_pair(grid, links, first, second))
    })
  }

  found.filter(argument => argument.cites_few_enough())
}

// A sentence has no room for a chain of two signs.
pub fn plain_facts(grid: Grid, links: [Clue], cell: Cell) -> List<Fact> {
  facts_about(grid, links, cell).filter(fact => fact.cites.size == 1)
}

pub fn choices(grid: Grid, links: [Clue], cell: Cell) -> List<Digit> {
  digits_left(grid, plain_facts(grid, links, cell))
}

// Says what the facts leave for the cell, and names only the clues that it takes, houses last.
pub fn listing(grid: Grid, cell: Cell, facts: [Fact]) -> Sentence {
  names = essential(grid, facts).flat_map(fact => fact.cites).sorted_by(clue => clue is :house(_))
  Sentence { role: :listing, names, cell, digits: digits_left(grid, facts) }
}

pub fn listings_of(grid: Grid, links: [Clue]) -> List<Sentence> {
  grid.blanks().map(cell => listing(grid, cell, plain_facts(grid, links, cell)))
}

// The blanks that a sign or a dot joins to the cell. One with a single choice needs no long line.
fn open_neighbors(grid: Grid, links: [Clue], cell: Cell) -> List<Cell> {
  links
    .map(link => link.cells(grid.side))
    .filter(ends => ends.has(cell))
    .flatten()
    .filter(end => end != cell and grid.is_blank(end) and choices(grid, links, end).size > 1)
}

// With `rival` in the opening's cell, `facts` narrow a neighbor down, and `clash` is held back.
pub data Supposition {
  opening: Sentence,
  answer: Digit,
  rival: Mark,
  facts: List<Fact>,
  clash: Fact,
}

pub fn suppositions(grid: Grid, links: [Clue], opening: Sentence) -> List<Supposition> {
  [low, high] = opening.digits else return []
  var found = List<Supposition>()
  for neighbor in open_neighbors(grid, links, opening.cell) {
    for (answer, digit) in [(low, high), (high, low)] {
      rival = Mark { cell: opening.cell, digit }
      known = plain_facts(grid.with_digit(rival.cell, digit), links, neighbor)
      for i, clash in known {
        found.push(Supposition {
          opening,
          answer,
          rival,
          facts: known[..i] + known[i + 1..],
          clash,
        })
      }
    }
  }

  found
}

pub fn by_supposing(supposition: Supposition, forced: Sentence) -> Argument? {
  Supposition { opening, answer, rival, clash, .. } = supposition
  [digit] = forced.digits else return none
  if not clash.rules_out.has(digit) { return none }
  argue(rival.cell, answer, :long(:supposing, [
    opening,
    Sentence { role: :supposing, supposed: rival, cell: rival.cell, digits: [rival.digit] },
    Sentence { ..forced, role: :forcing, supposed: rival },
    Sentence {
      role: :clashing(digit, clash.ground),
      names: clash.cites,
      supposed: rival,
      cell: forced.cell,
      digits: [],
    },
    Sentence { role: :rejecting, cell: rival.cell, digits: [answer] },
  ]))
}

pub fn by_cases(grid: Grid, links: [Clue], opening: Sentence) -> List<Argument> {
  if opening.digits.size is not 2 | 3 { return [] }
  open_neighbors(grid, links, opening.cell).filter_map(cell => {
    cases = opening.digits.map(digit => Sentence {
      ..listing(grid, cell, plain_facts(grid.with_digit(opening.cell, digit), links, cell)),
      role: :trying_case,
      supposed: Mark { cell: opening.cell, digit },
    })

    [answer] = cases[0].digits else return none
    if cases.any(case => case.digits != [answer]) { return none }
    closing = Sentence { role: :closing_cases(cases.size), cell, digits: [answer] }
    some(argue(cell, answer, :long(:cases, [copy opening] + cases + [closing])))
  })
}

// The two blanks have to be in reading order.
pub fn by_pair(grid: Grid, links: [Clue], first: Sentence, second: Sentence) -> List<Argument> {
  pair = first.digits
  if pair.size != 2 or second.digits != pair { return [] }
  if (first.cell.row, first.cell.column) >= (second.cell.row, second.cell.column) { return [] }
  house = houses_of(first.cell).first_where(shared => shared.has(second.cell)) else return []
  house.cells(grid.side).filter_map(cell => {
    if not grid.is_blank(cell) or cell == first.cell or cell == second.cell { return none }
    settling = settled_by_pair(grid, links, house, pair, cell)
    [answer] = settling.digits else return none
    if choices(grid, links, cell).size == 1 { return none }
    using_up = Sentence {
      role: :using_up(house, pair),
      names: [:house(house)],
      cell,
      digits: grid.digits().filter(digit => not pair.has(digit)),
    }

    some(argue(cell, answer, :long(:pair, [copy first, copy second, using_up, settling])))
  })
}

fn settled_by_pair(grid: Grid, links: [Clue], house: House, pair: [Digit], cell: Cell) -> Sentence {
  taken = house_fact(grid, house, cell)
  others = plain_facts(grid, links, cell).filter(fact => fact != taken)
  used_up = Fact { ..taken, rules_out: taken.rules_out + pair }
  Sentence { ..listing(grid, cell, [used_up] + others), role: :settling }
}
