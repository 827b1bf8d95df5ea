import ./notation { at, column, grid_of, less, picture_of, row }
import ./repeats { tidiest_counterexample }

// On "1... .... .... ....", someone says that B1 is 2, because it's less than C1.
const b1_is_2 = Step { cell: at("B1"), digit: 2, cites: [row(1), less("B1", "C1")] }

fn verdict_on(marked: Str) -> Verdict { judge(grid_of(marked), b1_is_2) }

// The counterexample that's shown, if the marks are upheld.
fn upheld_as(marked: Str) -> Text? {
  if verdict_on(marked) != :upheld { return none }
  picture_of(tidiest_counterexample(grid_of(marked), b1_is_2))
}

test "a whole counterexample is upheld as it stands" {
  expect upheld_as("1342 .... .... ....") == "1342 .... .... ...."
}

test "one telling mark is enough, in the step's cell or in another" {
  expect upheld_as("13.. .... .... ....") == "1342 .... .... ...."
  expect upheld_as("1..2 .... .... ....") == "1342 .... .... ...."
}

test "a counterexample needn't obey clues that weren't cited" {
  expect column("B").is_broken(grid_of("13.. .3.. .... ...."))
  expect upheld_as("13.. .3.. .... ....") == "1342 .3.. .... ...."
}

test "marks that fail are told why" {
  expect verdict_on("11.. .... .... ....") == :breaks(row(1))
  expect verdict_on("132. .... .... ....") == :breaks(less("B1", "C1"))
  expect verdict_on("14.. .... .... ....") == :dead_end
  expect verdict_on("1.4. .... .... ....") == :inconclusive
  expect verdict_on("1... .... .... ....") == :inconclusive
}
