import test_tabs { css, open_tab }
import ./player { board_in, challenge_with, heading, highlights_just, score, status, tick }

with test_tabs

test "the page opens at the pupil's first line, with its clues highlighted" {
  tab = open_tab("/")
  expect heading(tab) == "Does line 1 of 11 follow?"
  expect board_in(tab, "printed") == "..2. ...3 3..2 .4.."
  expect board_in(tab, "pupil") == ".3.. .... .... ...."
  expect tab.texts(css(".reason")) == [
    "B1 = 3 Column B needs a 3. It can't go in B2, as row 2 has one. "
      + "It can't go in B3, as row 3 has one. That leaves only B1.",
  ]
  expect tab.texts(css(".cites")) == ["Cites column B, row 2, row 3"]
  expect highlights_just(tab, ["column B", "row 2", "row 3"])
}

test "ticking moves on, and turning back rewinds the grid but keeps the ticks" {
  tab = open_tab("/")
  expect tab.is_disabled("Previous line")
  tick(tab, 3)
  expect board_in(tab, "pupil") == ".3.4 .... .... 2.3."
  tab.click("Previous line")
  expect highlights_just(tab, ["row 4", "D4 < C4"])
  tab.click("A4 = 2")
  expect board_in(tab, "pupil") == ".3.. .... .... 2..."
  tick(tab, 1)
  expect heading(tab) == "Does line 3 of 11 follow?"
  expect tab.count(css(".lines .tick")) == 3
}

test "the slip is drawn like any other line until it's caught" {
  tab = open_tab("/")
  for ticks in 1..=11 {
    tick(tab, 1)
    expect tab.count(css(".lines .tick")) == ticks and score(tab) == "10/10"
    expect tab.count(css(".faulty")) == 0 and tab.count(css(".cross")) == 0
  }

  tab.click("B2 = 2")
  challenge_with(tab, "B2", 1)
  expect tab.count(css(".faulty .cross")) == 1
}

test "someone who ticks every line is sent back" {
  tab = open_tab("/")
  tick(tab, 11)
  expect status(tab).starts_with("You've ticked every line") and tab.is_disabled("It follows")
}

test "three hints close in on the slip, for a mark each" {
  tab = open_tab("/")
  hints = [
    "Look out for a misread sign.",
    "Line 5 has a misread sign.",
    "Challenge line 5, and mark a 1 in B2.",
  ]
  for hint in hints {
    tab.click("Hint, for one mark")
    expect tab.texts(css(".hint")) == [hint]
  }

  expect score(tab) == "7/10" and not tab.is_visible("Hint, for one mark")
}

test "the last hint names the cell that was missed, even if the line is about another" {
  tab = open_tab("/?pupil=pip&sheet=4")
  for _ in 0..3 { tab.click("Hint, for one mark") }
  expect tab.texts(css(".hint")) == ["Challenge line 3, and mark a 1 in C1."]
}
