// On Pip's first sheet, line 5 misreads B2 < A2, and says that B2 is 2 when it could still be 1.
import test_tabs { css, open_tab }
import ./player { board_in, challenge_with, heading, put, score, status, tick }

with test_tabs

test "the slip is caught by the number that it missed, though its answer was right" {
  tab = open_tab("/")
  tick(tab, 4)
  challenge_with(tab, "B2", 1)
  expect heading(tab) == "Caught: a misread sign"
  expect status(tab)
    == "The sign points the other way, so B2 could be 1. "
      + "The answer happens to be right, but it wasn't earned."
  expect board_in(tab, "red") == ".... 41.. .2.. ...."
  expect tab.texts(css(".disputed")) == ["2?"] and score(tab) == "10/10"
}

test "another counterexample is accepted, even after the line was ticked" {
  tab = open_tab("/")
  tick(tab, 7)
  tab.click("B2 = 2")
  tab.click("Challenge it")
  put(tab, "A2", 4)
  put(tab, "B3", 2)
  tab.click("Make my case")
  expect board_in(tab, "red") == ".... 41.. .2.. ...."
  expect tab.count(css(".lines li")) == 5
  expect tab.count(css(".lines .tick")) == 4 and tab.count(css(".lines .cross")) == 1
}

test "challenging a sound line costs a mark each time, and shows what broke" {
  tab = open_tab("/")
  challenge_with(tab, "B2", 3)
  expect status(tab) == "That's no counterexample: row 2 would have a number twice."
  expect tab.attribute(css(".clue.broken"), "aria-label") == "row 2"
  expect score(tab) == "9/10" and tab.is_disabled("Make my case")
  tab.click("Erase")
  put(tab, "B1", 1)
  expect tab.count(css(".broken")) == 0
  tab.click("Make my case")
  expect status(tab).contains("can't then be filled") and score(tab) == "8/10"
}

test "marks that leave the answer possible cost nothing" {
  tab = open_tab("/")
  tick(tab, 4)
  challenge_with(tab, "A2", 4)
  expect status(tab)
    == "Your marks obey the cited clues and cost nothing, but B2 could still be 2. "
      + "Add or change a mark to rule that out."
  expect score(tab) == "10/10"
}

test "only the cited blanks take marks, and a withdrawn challenge leaves none behind" {
  tab = open_tab("/")
  tick(tab, 4)
  tab.click("Challenge it")
  expect tab.count(css(".square:not([disabled])")) == 3
  put(tab, "B3", 1)
  put(tab, "B3", 2)
  expect board_in(tab, "marked") == ".... .... .2.. ...."
  tab.click("Withdraw")
  tab.click("Challenge it")
  expect board_in(tab, "marked") == ".... .... .... ...."
  expect tab.is_disabled("Make my case")
}

test "marks that break a sign are told which way it points" {
  tab = open_tab("/")
  tick(tab, 4)
  challenge_with(tab, "A2", 1)
  put(tab, "B2", 1)
  tab.click("Make my case")
  expect status(tab) == "That's no counterexample: B2 has to be less than A2."
}

test "each other kind of slip is named and explained once it's caught" {
  (sheet, ticks, cell, digit, kind, explanation) = each(
    (3, 4, "D2", 4, "a reversed implication", "a 2 would fit the clue, but so could a 4."),
    (4, 2, "C1", 1, "an overlooked place", "Nothing cited keeps the 1 out of C1."),
    (5, 5, "A3", 1, "an imagined number", "The 1 that's meant to block A3 isn't there."),
  )
  tab = open_tab("/?pupil=pip&sheet={sheet}")
  tick(tab, ticks)
  challenge_with(tab, cell, digit)
  expect heading(tab) == "Caught: {kind}" and status(tab).contains(explanation)
}

test "the hints and the verdict name each long slip, and the verdict says which sentence fails" {
  (number, line, kind, cell, digit, verdict) = each(
    (
      2,
      4,
      "an unforced step",
      "B2",
      3,
      "The third sentence fails: with a 3 in B2, the dot and column B also leave 2 for B1. "
        + "The answer is wrong, too.",
    ),
    (
      10,
      4,
      "a missed case",
      "B1",
      4,
      "The first sentence fails: column C also leaves 5 for C1. "
        + "The answer happens to be right, but it wasn't earned.",
    ),
    (
      1,
      8,
      "a false pair",
      "A1",
      4,
      "The second sentence fails: the sign and row 5 also leave 1 for A5. "
        + "The answer happens to be right, but it wasn't earned.",
    ),
  )
  tab = open_tab("/?pupil=vera&sheet={number}")
  hints = [
    "Look out for {kind}.",
    "Line {line} has {kind}.",
    "Challenge line {line}, and mark a {digit} in {cell}.",
  ]
  for hint in hints {
    tab.click("Hint, for one mark")
    expect tab.texts(css(".hint")) == [hint]
  }

  tick(tab, line - 1)
  challenge_with(tab, cell, digit)
  expect heading(tab) == "Caught: {kind}" and status(tab) == verdict
}

test "a number that Vera left out may not catch her alone, and the note says how to go on" {
  tab = open_tab("/?pupil=vera&sheet=10")
  tick(tab, 3)
  challenge_with(tab, "C1", 5)
  expect status(tab)
    == "Your marks obey the cited clues and cost nothing, but B1 could still be 1. "
      + "Add or change a mark to rule that out."
  put(tab, "B1", 4)
  tab.click("Make my case")
  expect heading(tab).starts_with("Caught") and score(tab) == "10/10"
}

test "a line of Vera's that follows gets the same words for marks that leave its answer possible" {
  tab = open_tab("/?pupil=vera&sheet=1")
  challenge_with(tab, "D3", 2)
  expect status(tab)
    == "Your marks obey the cited clues and cost nothing, but D1 could still be 5. "
      + "Add or change a mark to rule that out."
  expect score(tab) == "10/10"
}
