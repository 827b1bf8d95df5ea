import ./notation { at, grid_of, less }
import ./wording { wording_of }

// The fair slips of one kind for A1, in words, each with what it missed.
fn slips_in_a1(picture: Str, links: [Clue], kind: Kind) -> List<Text> {
  grid = grid_of(picture)
  slips = possible_slips(grid, links, at("A1"))
  slips.filter(slip => slip.kind == kind and slip.is_fair(grid, links)).map(slip => {
    "{wording_of(slip.argument).join(" ")} ({slip.missed.cell.label()} = {slip.missed.digit})"
  })
}

test "an overlooked number" {
  expect slips_in_a1("..3. .... 1... ....", [], :overlooked_number) == [
    "Row 1 already has a 3. Column A already has a 1. That leaves only 2. (A1 = 4)",
    "Row 1 already has a 3. Column A already has a 1. That leaves only 4. (A1 = 2)",
  ]
}

test "a forgotten third number is a slip only if it could go in the cell" {
  expect slips_in_a1("...4 .... .... ....", [less("A1", "B1")], :overlooked_number) == [
    "Row 1 still needs 2 and 3. A1 is less than B1, so it gets the 2. (A1 = 1)",
    "Row 1 still needs 1 and 3. A1 is less than B1, so it gets the 1. (A1 = 2)",
  ]
}

test "an overlooked place, and an imagined number that would excuse it" {
  begins = "Row 1 needs a 4. It can't go in B1, as column B has one."
  expect slips_in_a1("...2 .4.. .... ....", [], :overlooked_place)
    == ["{begins} That leaves only A1. (C1 = 4)"]
  expect slips_in_a1("...2 .4.. .... ....", [], :imagined_number)
    == ["{begins} It can't go in C1, as column C has one. That leaves only A1. (C1 = 4)"]
}

test "a reversed implication is true as it's written" {
  expect slips_in_a1("..1. .... 2... ....", [less("B1", "A1")], :reversed_implication) == [
    "Row 1 already has a 1. Column A already has a 2. So A1 is 3 or 4. "
      + "It's 4 only if it's greater than B1. The sign says it is, so it's 4. (A1 = 3)",
  ]
}

test "a misread sign" {
  expect slips_in_a1("..2. .... 4... ....", [less("A1", "B1")], :misread_sign) == [
    "Row 1 already has a 2. Column A already has a 4. A1 is greater than B1, so it can't be 1. "
      + "That leaves only 3. (A1 = 1)",
  ]
}
