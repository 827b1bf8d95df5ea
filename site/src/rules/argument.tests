import ./notation { at, dot, grid_of, less }
import ./step { find_counterexample }
import ./wording { wording_of }

// Every sound argument for A1 in words, each of which the search has to agree with.
fn said_of_a1(picture: Str, links: [Clue]) -> List<Text> {
  grid = grid_of(picture)
  found = sound_arguments(grid, links, at("A1"))
  for argument in found { expect find_counterexample(grid, argument.step) is none }
  found.map(argument => wording_of(argument).join(" "))
}

test "a cell that's still open has no argument" {
  expect said_of_a1("..3. .... .... ....", [less("A1", "B1")]).is_empty()
}

test "a house's last blank gets only the plain reason" {
  expect said_of_a1(".243 .... .... ....", [less("A1", "B1")])
    == ["Row 1 already has 2, 3 and 4. That leaves only 1."]
}

test "a dot can settle it, directly or by an if" {
  expect said_of_a1(".2.. .... 1... ....", [dot("A1", "B1")])
    == ["Column A already has a 1. A1 is one away from the 2 in B1. That leaves only 3."]
  expect said_of_a1(".2.1 .... .... ....", [dot("A1", "B1")])[1]
    == "Row 1 already has 1 and 2. So A1 is 3 or 4. It's 3 if it's one away from the 2 in B1. "
      + "The dot says it is, so it's 3."
}

test "a digit can have just one place left" {
  expect said_of_a1("...2 .4.. .... ....", [less("C1", "C2")]) == [
    "Row 1 needs a 4. It can't go in B1, as column B has one. "
      + "It can't go in C1, as that's less than C2. That leaves only A1.",
  ]
}

test "a sign orders a house's last two digits" {
  expect said_of_a1("..14 .... .... ....", [less("B1", "A1")])
    == ["Row 1 still needs 2 and 3. A1 is greater than B1, so it gets the 3."]
}

test "two signs in a row make a chain" {
  expect said_of_a1(".... .... 2... ....", [less("A1", "B1"), less("B1", "B2")]) == [
    "Column A already has a 2. A1 is less than B1, which is less than B2, so it can't be 3 or 4. "
      + "That leaves only 1.",
  ]
}
