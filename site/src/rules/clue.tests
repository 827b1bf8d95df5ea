import ./notation { at, column, dot, grid_of, less, picture_of, row }

expect at("C2") == Cell { row: 1, column: 2 }
expect picture_of(grid_of("12. ... ..1").without(at("B1")).with_digit(at("C2"), 3)) == "1.. ..3 ..1"

test "clues are named as the board labels them" {
  labels = [row(2), column("C"), less("B1", "A1"), dot("A1", "A2")].map(clue => clue.label())
  expect labels == ["row 2", "column C", "B1 < A1", "A1 ○ A2"]
}

test "a repeat breaks just the house that it's in" {
  grid = grid_of("1.1 .2. .2.")
  expect [1, 2, 3].map(n => row(n).is_broken(grid)) == [true, false, false]
  expect ["A", "B", "C"].map(letter => column(letter).is_broken(grid)) == [false, true, false]
}

test "a sign is broken by a tie or the wrong order, but not by a blank" {
  grid = grid_of("13. 1.. ...")
  expect not less("A1", "B1").is_broken(grid)
  expect less("B1", "A1").is_broken(grid)
  expect less("A1", "A2").is_broken(grid)
  expect not less("B1", "C1").is_broken(grid)
}

test "a dot joins numbers that are one apart, in either order" {
  grid = grid_of("132 1.. ...")
  expect not dot("B1", "C1").is_broken(grid) and not dot("C1", "B1").is_broken(grid)
  expect dot("A1", "B1").is_broken(grid) and dot("A1", "A2").is_broken(grid)
}
