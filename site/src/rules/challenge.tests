import ./notation { at, column, grid_of, less, row }

// On "1... .... .... ....", someone says that B1 is 2, because it's less than C1.
fn verdict_on(marked: Str) -> Verdict {
  judge(grid_of(marked), Step { cell: at("B1"), digit: 2, cites: [row(1), less("B1", "C1")] })
}

test "a whole counterexample is upheld as it stands" {
  expect verdict_on("1342 .... .... ....") == :upheld(grid_of("1342 .... .... ...."))
}

test "one telling mark is enough, in the step's cell or in another" {
  expect verdict_on("13.. .... .... ....") == :upheld(grid_of("1342 .... .... ...."))
  expect verdict_on("1..2 .... .... ....") == :upheld(grid_of("1342 .... .... ...."))
}

test "a counterexample needn't obey clues that weren't cited" {
  expect column("B").is_broken(grid_of("13.. .3.. .... ...."))
  expect verdict_on("13.. .3.. .... ....") == :upheld(grid_of("1342 .3.. .... ...."))
}

test "marks that fail are told why" {
  expect verdict_on("11.. .... .... ....") == :breaks(row(1))
  expect verdict_on("132. .... .... ....") == :breaks(less("B1", "C1"))
  expect verdict_on("14.. .... .... ....") == :dead_end
  expect verdict_on("1.4. .... .... ....") == :inconclusive
  expect verdict_on("1... .... .... ....") == :inconclusive
}
