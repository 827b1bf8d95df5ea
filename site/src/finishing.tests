import test_tabs { css, open_tab }
import ./player {
  board_in, catch_the_slip, challenge_with, finish_the_grid, heading, highlights_just, ink,
  pip_1_at, put, score, status,
}

with test_tabs

test "the player takes over from just before the slip, and finishes" {
  tab = pip_1_at(:choosing)
  expect heading(tab) == "Finish the grid: 7 to go"
  expect board_in(tab, "pupil") == ".3.4 .... .... 2.3."
  finish_the_grid(tab)
  expect board_in(tab, "player") == "1... 421. .14. ...1"
  expect heading(tab) == "Marked and corrected" and score(tab) == "10/10"
  expect tab.count(css(".sticker.gold")) == 1
}

test "a right number is refused with a counterexample until its sign is cited" {
  tab = pip_1_at(:choosing)
  ink(tab, "C3", 4)
  expect status(tab).starts_with("That doesn't follow: your clues also allow C3 = 1")
  expect board_in(tab, "red") == ".... ..4. .41. ...."
  expect score(tab) == "9/10" and tab.is_disabled("Ink it in")
  tab.click("D3 < C3")
  tab.click("Cite column C")
  expect highlights_just(tab, ["row 3", "D3 < C3"])
  expect board_in(tab, "penciled") == ".... .... ..4. ...."
  tab.click("Ink it in")
  expect tab.texts(css(".own p")) == ["C3 = 4 From row 3, the C3–D3 sign"]
  expect heading(tab) == "Finish the grid: 6 to go"
}

test "the note says whether a refused step's clues rule its number out, or allow another too" {
  tab = pip_1_at(:choosing)
  ink(tab, "A1", 3)
  expect status(tab)
    == "That doesn't follow: your clues rule out A1 = 3, and allow A1 = 1, as shown in red. "
      + "No other clue counts. Think again."

  // No clue is broken on the spot, but B2 would have to be less than 1.
  put(tab, "A2", 1)
  tab.click("B2 < A2")
  tab.click("Ink it in")
  expect status(tab)
    == "That doesn't follow: your clues rule out A2 = 1, and allow A2 = 4, as shown in red. "
      + "No other clue counts. Think again."

  ink(tab, "B2", 2)
  expect status(tab)
    == "That doesn't follow: your clues also allow B2 = 1, as shown in red. "
      + "No other clue counts. Cite others, or think again."
  expect score(tab) == "7/10"
}

test "a step that cites nothing is refused, with a red number in just its own cell" {
  tab = pip_1_at(:choosing)
  put(tab, "A1", 1)
  for clue in ["row 1", "column A"] { tab.click(clue) }
  tab.click("Ink it in")
  expect status(tab).starts_with("That doesn't follow: your clues also allow A1 = 2,")
  expect board_in(tab, "red") == "2... .... .... ...." and score(tab) == "9/10"
}

test "a wrong number is never written, and the report counts each kind of mistake" {
  tab = open_tab("/")
  challenge_with(tab, "B1", 1)
  tab.click("Withdraw")
  catch_the_slip(tab)
  ink(tab, "A1", 2)
  ink(tab, "A1", 3)
  expect board_in(tab, "player") == ".... .... .... ...."
  finish_the_grid(tab)
  expect tab.texts(css(".report dd")) == ["1", "2", "0"] and score(tab) == "7/10"
}

test "an unsound step costs nothing more when its clues are cited in another order" {
  tab = pip_1_at(:choosing)
  ink(tab, "B2", 2)
  expect score(tab) == "9/10"
  for _ in 0..2 { tab.click("Cite row 2") }
  tab.click("Ink it in")
  expect status(tab).starts_with("That doesn't follow") and score(tab) == "9/10"
  tab.click("Cite row 2")
  tab.click("Ink it in")
  expect score(tab) == "8/10"
}

test "a sixth clue can't be cited, and another cell starts afresh" {
  tab = pip_1_at(:choosing)
  put(tab, "B2", 2)
  for clue in ["row 1", "row 3", "row 4"] { tab.click(clue) }
  expect tab.is_disabled("column A") and status(tab).starts_with("A step can cite only 5 clues")
  tab.click("D4, blank")
  expect highlights_just(tab, ["row 4", "column D"]) and tab.is_disabled("Ink it in")
  expect board_in(tab, "penciled") == ".... .... .... ...."
}

test "a hint picks a cell and its clues, and is paid for only once" {
  tab = pip_1_at(:choosing)
  tab.click("Hint, for one mark")
  tab.click("D4, blank")
  expect tab.count(css(".hint")) == 0
  tab.click("Hint, for one mark")
  expect tab.texts(css(".hint")) == ["What's highlighted is enough to settle A1."]
  expect highlights_just(tab, ["row 1"])
  finish_the_grid(tab)
  expect tab.texts(css(".report dd")) == ["0", "0", "1"]
  expect tab.texts(css(".sticker text")) == ["9"] and tab.count(css(".sticker.gold")) == 0
}

test "a hint replaces the step that's in pencil, even one on the hint's own cell" {
  tab = pip_1_at(:choosing)
  put(tab, "B2", 2)
  tab.click("Hint, for one mark")
  expect heading(tab) == "What goes in A1, and why?" and highlights_just(tab, ["row 1"])
  expect tab.is_visible("B2, blank") and score(tab) == "9/10"
  tab.click("Number 1")
  expect tab.is_visible("A1, penciled 1")
  tab.click("Hint, for one mark")
  expect tab.is_visible("A1, blank") and score(tab) == "9/10"
}

test "a hint's words come back with its clues, in whatever order they're cited" {
  tab = pip_1_at(:choosing)
  for (cell, digit) in [("A1", 1), ("A2", 4), ("D4", 1)] { ink(tab, cell, digit) }
  tab.click("Hint, for one mark")
  expect highlights_just(tab, ["row 2", "column C"])
  tab.click("Cite row 2")
  expect tab.count(css(".hint")) == 0
  tab.click("Cite row 2")
  expect tab.texts(css(".hint")) == ["What's highlighted is enough to settle B2."]
}

test "a double click doesn't buy a hint by accident" {
  tab = open_tab("/")
  tab.double_click("Hint, for one mark")
  expect score(tab) == "9/10"
}
