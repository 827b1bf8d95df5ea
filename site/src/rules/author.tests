import codec
import json
import sha256
import ./argument { Reason }
import ./fact { Fact }
import ./grid { Cell, Digit }
import ./notation { picture_of }
import ./samples { each_sheet }
import ./search { suppose }
import ./sheet { Pupil, sheets_per_pupil }

fn facts_of(reason: Reason) -> List<Fact> {
  match reason {
    :only_number(facts) | :only_place(_, facts) => facts
    :implication(facts, _, decider, _) => facts + [decider]
    :pair(_, _, _, _) | :long(_, _) => []
  }
}

// A sound line could still be worded with a false remark, which a player would rightly challenge.
fn says_only_true_things(grid: Grid, argument: Argument) -> Bool {
  facts_of(argument.reason).all(fact => {
    fact.rules_out.all(digit => suppose(grid, fact.cites, fact.cell, digit) is none)
  })
}

// True remarks could still fall short of the conclusion, and the line would read as a second slip.
fn leaves_no_gap(grid: Grid, argument: Argument) -> Bool {
  (cell, digit) = (argument.step.cell, argument.step.digit)
  match argument.reason {
    :only_number(facts) => survivors(grid, facts, cell) == [digit]
    :only_place(house, facts) => grid.blanks()
        .filter(place => house.has(place) and survivors(grid, facts, place).has(digit))
      == [cell]
    :pair(house, partner, order, neighbor) => grid.cells()
        .filter(place => house.has(place))
        .all(place => {
          held = grid.at(place) else return place == cell or place == neighbor
          held != digit and held != partner
        })
      and (order == :less) == (digit < partner)
    :implication(facts, rival, decider, direction) => direction == :forward
      and survivors(grid, facts, cell) == [digit, rival].sorted()
      and survivors(grid, facts + [decider], cell) == [digit]
    :long(_, long) =>
      long.last() is some(last) and (last.supposed, last.cell, last.digits) == (none, cell, [digit])
  }
}

fn survivors(grid: Grid, facts: [Fact], cell: Cell) -> List<Digit> {
  grid.digits()
    .filter(digit => not facts.any(fact => fact.cell == cell and fact.rules_out.has(digit)))
}

test "every sheet gets written, and nothing but its slip is amiss" {
  sheet = each_sheet()
  homework = homework_for(sheet)
  working = homework.working
  expect 2 <= homework.slip_at < working.lines.size - 3
  expect working.lines[homework.slip_at] == homework.slip.argument
  expect not homework.answer.clues.any(clue => clue.is_broken(working.end()))
  expect (working.end() == homework.solution()) == homework.is_lucky()
  expect working.end().is_full() == homework.is_lucky()
  for i, line in working.lines {
    expect line.step.cites.any(clue => clue.cells(sheet.pupil.side).has(line.step.cell))
    expect facts_of(line.reason).all(fact => fact.cites.all(clue => line.step.cites.has(clue)))
    expect i == homework.slip_at or leaves_no_gap(working.before(i), line)
    expect i == homework.slip_at or says_only_true_things(working.before(i), line)
  }
}

table expected_side(pupil: Pupil) -> Int {
  :pip    => 4
  :marnie => 5
  :otto   => 6
  :vera   => 5
}

// The proofs take the puzzle's clues as they come, and the board has room for just one sign or dot
// between two neighbors.
test "every puzzle has all of its rows and columns, and signs and dots that can be drawn" {
  sheet = each_sheet()
  (homework, side) = (homework_for(sheet), expected_side(sheet.pupil))
  clues = homework.answer.clues
  expect homework.printed().side == side
  for i in 0..side {
    expect clues.has(:house(:row(i))) and clues.has(:house(:column(i)))
  }

  var gaps = Set<(Int, Int)>()
  for clue in clues {
    :sign(a, b) | :dot(a, b) = clue else continue
    expect (a.row - b.row).abs() + (a.column - b.column).abs() == 1
    expect gaps.add((a.row + b.row, a.column + b.column))
  }
}

test "a pupil's first five sheets have every short kind of slip, and both lucky and wrong answers" {
  pupil = each(Pupil.all.filter(other => other != :vera))
  pile = List.filled_by(5, i => homework_for(Sheet { pupil, number: i + 1 }))
  expect short_kinds.size == 5
  expect short_kinds.all(kind => pile.any(homework => homework.slip.kind == kind))
  expect 0 < pile.count(homework => homework.is_lucky()) < 5
}

// The digest covers all that a saved move can depend on: the clues, the pupil's steps, and the
// answer that the hints come from. The wording is free to change.
fn fingerprint(sheet: Sheet) -> Text {
  homework = homework_for(sheet)
  steps = (homework.working.lines + homework.answer.working.lines).map(line => line.step)
  digest = sha256.sha256(json.encode(homework.answer.clues) + json.encode(steps))
  "{sheet.pupil.name} {sheet.number}: {picture_of(homework.printed())}, "
    + "line {homework.slip_at + 1} {homework.slip.kind.name}, {codec.hex(digest[..6])}"
}

const published: Str = embed "published-sheets.txt"

// If this fails, mend the generator and not the list, since people have links to these sheets.
test "every sheet is as it was published" {
  (sheet, lines) = (each_sheet(), published.lines())
  expect lines.size == Pupil.all.size * sheets_per_pupil
  expect fingerprint(sheet) == lines[Int(sheet.pupil) * sheets_per_pupil + sheet.number - 1]
}
