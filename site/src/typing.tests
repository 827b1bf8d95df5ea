// Which blank a typed number goes in.
import test_tabs { BrowserTab, css, open_tab }
import ./player { board_in, catch_the_slip, heading, move_to, press_each, score, tick }

with test_tabs

test "a number that's typed after Tab is inked in the blank that has the focus" {
  tab = open_tab("/")
  catch_the_slip(tab)
  tab.click("C2, blank")
  press_each(tab, "tab 1 enter")
  expect tab.texts(css(".own p")) == ["B3 = 1 From row 3, column B"]
  expect tab.is_visible("C2, blank") and score(tab) == "10/10"
}

test "a number that's typed after Tab marks the blank that has the focus" {
  tab = open_tab("/")
  tick(tab, 4)
  press_each(tab, "c tab 2")
  expect board_in(tab, "marked") == ".... .... .2.. ...."
  tab.press("enter")
  expect heading(tab) == "Caught: a misread sign" and score(tab) == "10/10"
  expect board_in(tab, "supposed") == ".... 41.. .2.. ...."
}

test "Backspace after Tab leaves the mark in the blank before" {
  tab = open_tab("/")
  tick(tab, 4)
  press_each(tab, "c 1 tab backspace")
  expect board_in(tab, "marked") == ".... .1.. .... ...."
}

test "tabbing past blanks picks none, even if a number that's too big is typed on the way" {
  tab = open_tab("/")
  catch_the_slip(tab)
  tab.click("A1, blank")
  press_each(tab, "1 tab")
  before = tab.screen()
  tab.press("5")
  expect tab.screen() == before and tab.is_focused("A2, blank")
  move_to(tab, "Ink it in", "tab")
  tab.press("enter")
  expect board_in(tab, "player") == "1... .... .... ...." and score(tab) == "10/10"
}
