import ./author { homework_for }
import ./clue { houses_of }
import ./sheet { Sheet }
import ./step { Step, find_counterexample }

fn sheet_of_hers(number: SheetNumber) -> Homework { homework_for(Sheet { pupil: :vera, number }) }

// This is how one of `good_attempts` is found.
fn first_good_attempt(number: SheetNumber, from: Int) -> Int {
  var attempt = from
  while veras_attempt(number, attempt) is none { attempt += 1 }
  attempt
}

test "a search finds a sheet's own attempt, and others that make other sheets" {
  expect first_good_attempt(7, from: 0) == good_attempts[6]
  expect veras_attempt(7, first_good_attempt(7, from: 1)) is some(other)
    and other != sheet_of_hers(7)
}

// Writes every number that its own row and column would justify, until there are no more.
fn by_houses_alone(take grid: Grid) -> Grid {
  for _ in 0..grid.blanks().size {
    for cell in grid.blanks() {
      cites = houses_of(cell).map(house => Clue.house(house))
      digit = grid.digits()
          .first_where(digit => find_counterexample(grid, Step { cell, digit, cites }) is none)
        else continue
      grid = grid.with_digit(cell, digit)
    }
  }

  grid
}

test "each sheet has signs, dots and 18 blanks, a long line before its slip, and no easy finish" {
  homework = sheet_of_hers(each(1..=60))
  (clues, working) = (homework.answer.clues, homework.working)
  expect clues.any(clue => clue is :sign(_, _)) and clues.any(clue => clue is :dot(_, _))
  expect homework.printed().blanks().size >= 18
  expect working.lines[..homework.slip_at].any(line => line.reason is :long(_, _))
  expect not by_houses_alone(working.before(homework.slip_at)).is_full()
}

test "the slips are shared out as they should be, and no form gives one away" {
  set_time_limit(120s)
  pile = List.filled_by(60, i => sheet_of_hers(i + 1))
  expect Set.of(pile.map(homework => homework.printed())).size == 60
  expect pile.count(homework => homework.slip_at + 1 <= 5) >= 10
  expect pile.count(homework => homework.slip_at + 1 >= 10) >= 15
  for kind in short_kinds {
    expect pile.count(homework => homework.slip.kind == kind) >= 4
  }

  read = pile.flat_map(homework => homework.working.lines[..homework.slip_at + 1].list())
  slips = pile.map(homework => homework.slip.argument)
  for (kind, form) in [
    (Kind.unforced_step, Form.supposing),
    (:missed_case, :cases),
    (:false_pair, :pair),
  ] {
    planted = pile.filter(homework => homework.slip.kind == kind)
    expect planted.size == 12 and 0 < planted.count(homework => homework.is_lucky()) < 12
    expect planted.all(homework => has_form(homework.slip.argument, form))
    expect 3 * slips.count(line => has_form(line, form)) <= read.count(line => has_form(line, form))
  }

  // Nor does the number of cases, or the kind of clash.
  for shape in ["2 cases", "3 cases", "a clash with a house", "a clash with a sign or dot"] {
    expect 0 < slips.count(line => variety(line) == shape)
    expect 2 * slips.count(line => variety(line) == shape)
      <= read.count(line => variety(line) == shape)
  }
}

fn has_form(line: Argument, form: Form) -> Bool { line.reason is :long(its, _) and its == form }

fn variety(line: Argument) -> Text {
  for sentence in line.sentences() {
    match sentence.role {
      :closing_cases(count) => return "{count} cases"
      :clashing(_, :taken(_)) => return "a clash with a house"
      :clashing(_, _) => return "a clash with a sign or dot"
      else => {}
    }
  }

  ""
}
