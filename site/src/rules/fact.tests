import ./notation { at, column, dot, grid_of, less }

fn left_for_a1(picture: Str, links: [Clue]) -> List<Digit> {
  grid = grid_of(picture)
  digits_left(grid, facts_about(grid, links, at("A1")))
}

const empty = ".... .... .... ...."

expect left_for_a1(empty, []) == [1, 2, 3, 4]
expect left_for_a1("..1. .2.. 4... ....", []) == [2, 3]
expect left_for_a1(".3.. .... .... ....", [dot("B1", "A1")]) == [2, 4]
expect left_for_a1(empty, [less("A1", "B1")]) == [1, 2, 3]
expect left_for_a1(empty, [less("B1", "A1"), less("B2", "B1")]) == [3, 4]
expect left_for_a1(empty, [less("B1", "A1"), less("B1", "B2")]) == [2, 3, 4]
expect left_for_a1(".... .3.. .... ....", [less("A1", "B1"), less("B1", "B2")]) == [1]

test "a fact that the others cover is left out" {
  grid = grid_of(".4.. .... 4... 2...")
  facts = facts_about(grid, [less("A1", "B1")], at("A1"))
  expect facts.size == 3
  expect essential(grid, facts).flat_map(fact => fact.cites) == [column("A")]
}
