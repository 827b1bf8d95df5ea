import ./argument { Argument }
import ./long { cases_example, long_arguments, pair_example, supposing_example, verdict_on }
import ./notation { at, dot, grid_of, less }
import ./sentence { flaws_in }
import ./step { find_counterexample }

// The line is a fair slip in this position. Returns the number of each false sentence.
fn false_sentences(picture: Str, links: [Clue], form: Form, line: Argument) -> List<Int> {
  grid = grid_of(picture)
  expect long_slips(grid, links, form)
    .any(slip => slip.argument == line and slip.is_fair(grid, links))
  expect not long_arguments(grid, links, form).has(line)
  flaws_in(grid, line.sentences()).map(flaw => flaw.at + 1)
}

fn catches(picture: Str, line: Argument, cell: Str, digit: Digit) -> Bool {
  verdict_on(picture, line, cell, digit) is some(:upheld)
}

test "an unforced step" {
  (position, line) = ("...1. ..... 4.... .4... 5....", supposing_example())
  expect false_sentences(position, [less("A1", "B1")], :supposing, line) == [3]
  expect catches(position, line, "A1", 3)
  expect verdict_on(position, line, "B1", 5) == some(:inconclusive)
}

test "a missed case" {
  (position, line) = ("..... 2.... ..... 5.... .4...", cases_example())
  expect false_sentences(position, [dot("A1", "B1")], :cases, line) == [1]
  expect catches(position, line, "A1", 4)
  expect catches(position, line, "B1", 3) and catches(position, line, "B1", 5)
  expect verdict_on(position, line, "B1", 1) == some(:dead_end)
}

test "a line with a false sentence and no counterexample is neither sound nor a slip" {
  (grid, line) = (grid_of("..... 2.... 4.... ..... .4..."), cases_example())
  links = [dot("A1", "B1")]
  expect flaws_in(grid, line.sentences()).map(flaw => flaw.at) == [0]
  expect find_counterexample(grid, line.step) is none
  expect not long_arguments(grid, links, :cases).has(line)
  expect not long_slips(grid, links, :cases)
    .any(slip => slip.argument == line and slip.is_fair(grid, links))
}

test "a false pair" {
  (position, line) = ("....5 1.... 4.... .4... ..4..", pair_example())
  expect false_sentences(position, [], :pair, line) == [2]
  expect catches(position, line, "B1", 1)
  expect catches(position, line, "C1", 2) and catches(position, line, "C1", 3)
}

// A1 could be 5 too, and then B1 could be 1 or 4.
test "if the missed case still allows the answer, the hint's mark is in the line's own cell" {
  (grid, links) = (grid_of("..... 1.... 42... .3... .5..."), [less("B1", "A1")])
  slips = long_slips(grid, links, :cases).filter(slip => slip.is_fair(grid, links))
  expect slips.any(
    slip => slip.argument.step.digit == 1 and slip.missed == Mark { cell: at("B1"), digit: 4 }
  )
}
