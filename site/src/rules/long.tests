import ./challenge { Verdict }
import ./marks { judge_marks }
import ./notation { at, column, dot, grid_of, less, row }
import ./sentence { flaws_in }
import ./step { find_counterexample }
import ./wording { wording_of }

// The long line that the position offers in these words. All that it offers have to be sound.
fn offered(picture: Str, links: [Clue], form: Form, words: Str) -> Argument {
  grid = grid_of(picture)
  lines = long_arguments(grid, links, form)
  for line in lines {
    expect find_counterexample(grid, line.step) is none
    expect flaws_in(grid, line.sentences()).is_empty()
  }

  lines.first_where(line => wording_of(line).join(" ") == words) else panic("it isn't offered")
}

pub fn verdict_on(picture: Str, line: Argument, cell: Str, digit: Digit) -> Verdict? {
  judge_marks(grid_of(picture), [Mark { cell: at(cell), digit }], line.step)
}

pub fn supposing_example() -> Argument {
  words = "Row 1 and column A leave 2 or 3 for A1. Suppose it's 3. "
    + "Then the sign and row 1 leave only 4 for B1. But column B has a 4. So A1 is 2."
  offered("...15 ..... 4.... .4... .....", [less("A1", "B1")], :supposing, words)
}

pub fn cases_example() -> Argument {
  words = "Column A leaves 1 or 3 for A1. If it's 1, the dot leaves only 2 for B1. "
    + "If it's 3, the dot and column B leave only 2 for B1. Either way, B1 is 2."
  offered("..... 2.... 4.... 5.... .4...", [dot("A1", "B1")], :cases, words)
}

pub fn pair_example() -> Argument {
  words = "Row 1 and column A leave 2 or 3 for A1. Row 1 and column B leave 2 or 3 for B1. "
    + "Those two use up row 1's 2 and 3. So row 1 and column C leave only 1 for C1."
  offered("....5 1.... 41... .4... ..4..", [], :pair, words)
}

test "each form cites just the clues that it names" {
  expect supposing_example().step.cites == [row(1), column("A"), less("A1", "B1"), column("B")]
  expect cases_example().step.cites == [column("A"), dot("A1", "B1"), column("B")]
  expect pair_example().step.cites == [row(1), column("A"), column("B"), column("C")]
}

test "marking what a sound line supposes is a failed challenge" {
  expect verdict_on("...15 ..... 4.... .4... .....", supposing_example(), "A1", 3)
    == some(:dead_end)
}

test "a supposition can clash with a sign, and two signs are told apart" {
  words = "Row 1 and column A leave 3 or 4 for A1. Suppose it's 4. Then the A1–B1 sign leaves only "
    + "5 for B1. But the B1–B2 sign says B1 is less than B2. So A1 is 3."
  links = [less("A1", "B1"), less("B1", "B2")]
  expect offered("...1. ..... 2.... 5.... .....", links, :supposing, words).step.digit == 3
}

test "there can be three cases" {
  words = "The sign and column A leave 2, 3 or 4 for A1. If it's 2, the sign leaves only 1 for B1. "
    + "If it's 3, the sign and column B leave only 1 for B1. "
    + "If it's 4, the sign and column B leave only 1 for B1. In every case, B1 is 1."
  line = offered("..... 5.... .2... .3... .....", [less("B1", "A1")], :cases, words)
  expect line.step.cell == at("B1") and line.step.digit == 1
}

test "an empty grid offers no long line" {
  empty = grid_of("..... ..... ..... ..... .....")
  for form in Form.all {
    expect long_arguments(empty, [dot("A1", "B1")], form).is_empty()
  }
}
