// What Enter does, after a click and after Tab.
import test_tabs { BrowserTab, css, open_tab }
import ./player { board_in, catch_the_slip, heading, highlights_just, put, score, tick }

with test_tabs

const hint = "Hint, for one mark"

test "Enter after a click on Hint doesn't buy another" {
  tab = open_tab("/")
  tab.click(hint)
  for _ in 0..2 { tab.press("enter") }
  expect score(tab) == "9/10" and tab.texts(css(".hint")) == ["Look out for a misread sign."]
}

test "Enter makes the case after a click on a number, or on Hint" {
  (hints, expected) = each((0, "10/10"), (1, "9/10"), (3, "7/10"))
  tab = open_tab("/")
  tick(tab, 4)
  tab.click("Challenge it")
  put(tab, "B2", 1)
  for _ in 0..hints { tab.click(hint) }
  tab.press("enter")
  expect heading(tab) == "Caught: a misread sign" and score(tab) == expected
}

test "Enter inks the step after a click on a clue" {
  tab = open_tab("/")
  catch_the_slip(tab)
  put(tab, "A1", 1)
  tab.click("column A")
  tab.press("enter")
  expect tab.texts(css(".own p")) == ["A1 = 1 From row 1"]
  expect heading(tab) == "Finish the grid: 6 to go" and score(tab) == "10/10"
}

test "Enter after a click on a clue does nothing while the step has no number" {
  tab = open_tab("/")
  catch_the_slip(tab)
  tab.click("A1, blank")
  tab.click("column A")
  tab.press("enter")
  expect heading(tab) == "What goes in A1, and why?" and highlights_just(tab, ["row 1"])
}

fn move_to(tab: BrowserTab, control: Str, key: Str) {
  for _ in 0..40 {
    tab.press(key)
    if tab.is_focused(control) { return }
  }

  panic("{key} never reached {control}")
}

test "Enter presses a clue or Hint that was reached with Tab" {
  tab = open_tab("/")
  catch_the_slip(tab)
  put(tab, "A1", 1)
  move_to(tab, "column A", "shift+tab")
  tab.press("enter")
  expect highlights_just(tab, ["row 1"]) and board_in(tab, "player") == ".... .... .... ...."
  move_to(tab, hint, "tab")
  tab.press("enter")
  expect score(tab) == "9/10" and tab.count(css(".hint")) == 1
}
