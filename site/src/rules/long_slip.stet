// The slips of the long forms. Each is built just as a sound line is, but in one sentence Vera sees
// a number in a row or column that isn't there.
import ./clue { Clue }
import ./fact { Fact, digits_left }
import ./grid { Cell, Digit, Grid, Mark }
import ./long {
  Form, by_cases, by_pair, by_supposing, choices, listing, listings_of, plain_facts, suppositions,
}
import ./search { suppose }
import ./sentence { Sentence }
import ./slip { Slip, imagining }
import ./step { Step, answer_is_possible, find_counterexample }

pub fn long_slips(grid: Grid, links: [Clue], form: Form) -> List<Slip> {
  match form {
    :supposing => unforced_steps(grid, links)
    :cases => missed_cases(grid, links)
    :pair => false_pairs(grid, links)
  }
}

// Each way to list one digit too few for the cell, with the digit that's left out.
fn misreadings(grid: Grid, cell: Cell, facts: [Fact]) -> List<(Sentence, Digit)> {
  var found = List<(Sentence, Digit)>()
  for i, fact in facts {
    if fact.ground is not :taken(_) { continue }
    for digit in digits_left(grid, facts) {
      believed = facts[..i] + [imagining(fact, digit)] + facts[i + 1..]
      found.push((listing(grid, cell, believed), digit))
    }
  }

  found
}

// The number that was left out may still allow the line's answer. Then it takes another number in
// the line's own cell to catch the slip.
fn telling_mark(grid: Grid, step: Step, left_out: Mark) -> Mark {
  marked = grid.with_digit(left_out.cell, left_out.digit)
  if not answer_is_possible(marked, step) { return left_out }
  digit = find_counterexample(marked, step)?.at(step.cell) else return left_out
  Mark { cell: step.cell, digit }
}

fn unforced_steps(grid: Grid, links: [Clue]) -> List<Slip> {
  var slips = List<Slip>()
  for supposition in listings_of(grid, links)
      .flat_map(opening => suppositions(grid, links, opening)) {
    cell = supposition.clash.cell
    for (forced, other) in misreadings(grid, cell, supposition.facts) {
      argument = by_supposing(supposition, forced) else continue

      // No sound line is about a neighbor that's settled before anything is supposed.
      if choices(grid, links, cell).count(digit => digit != other) < 2 { continue }
      slips.push(Slip { kind: :unforced_step, argument, missed: supposition.rival })
    }
  }

  slips
}

fn missed_cases(grid: Grid, links: [Clue]) -> List<Slip> {
  var slips = List<Slip>()
  for cell in grid.blanks() {
    for (opening, digit) in misreadings(grid, cell, plain_facts(grid, links, cell)) {
      for argument in take by_cases(grid, links, opening) {
        missed = telling_mark(grid, argument.step, Mark { cell, digit })
        slips.push(Slip { kind: :missed_case, argument, missed })
      }
    }
  }

  slips
}

fn false_pairs(grid: Grid, links: [Clue]) -> List<Slip> {
  listings = listings_of(grid, links)
  var slips = List<Slip>()
  for cell in grid.blanks() {
    for (hasty, digit) in misreadings(grid, cell, plain_facts(grid, links, cell)) {
      arguments = listings.flat_map(partner => {
        by_pair(grid, links, hasty, partner) + by_pair(grid, links, partner, hasty)
      })

      for argument in take arguments {
        missed = telling_mark(grid, argument.step, Mark { cell, digit })
        slips.push(Slip { kind: :false_pair, argument, missed })
      }
    }
  }

  slips
}
