// Which blank a typed number goes in.
import random
import test_tabs { css, open_tab }
import ./player {
  board_in, catch_the_slip, heading, move_to, press_each, put, score, square_at, tick,
}
import ./rules/grid { Grid }
import ./rules/puzzle { shuffled }

with test_tabs

test "a number that's typed after Tab is inked in the blank that has the focus" {
  tab = open_tab("/")
  catch_the_slip(tab)
  tab.click("C2, blank")
  press_each(tab, "tab 1 enter")
  expect tab.texts(css(".own p")) == ["B3 = 1 From row 3, column B"]
  expect tab.is_visible("C2, blank") and score(tab) == "10/10"
}

test "a number that's typed after Tab marks the blank that has the focus" {
  tab = open_tab("/")
  tick(tab, 4)
  press_each(tab, "c tab 2")
  expect board_in(tab, "marked") == ".... .... .2.. ...."
  tab.press("enter")
  expect heading(tab) == "Caught: a misread sign" and score(tab) == "10/10"
  expect board_in(tab, "supposed") == ".... 41.. .2.. ...."
}

test "Backspace after Tab leaves the mark in the blank before" {
  tab = open_tab("/")
  tick(tab, 4)
  press_each(tab, "c 1 tab backspace")
  expect board_in(tab, "marked") == ".... .1.. .... ...."
}

test "tabbing past blanks picks none, even if a number that's too big is typed on the way" {
  tab = open_tab("/")
  catch_the_slip(tab)
  tab.click("A1, blank")
  press_each(tab, "1 tab")
  before = tab.screen()
  tab.press("5")
  expect tab.screen() == before and tab.is_focused("A2, blank")
  move_to(tab, "Ink it in", "tab")
  tab.press("enter")
  expect board_in(tab, "player") == "1... .... .... ...." and score(tab) == "10/10"
}

// Two players make the same random moves, one by the keys and one by the mouse.
test "whichever blank has the focus, typing does what clicking it and the keypad would" {
  set_time_limit(120s)
  (pupil, side, keys) = each(
    ("pip", 4, "right right right right c"),
    ("pip", 4, "right right right right c 1 enter enter"),
    ("marnie", 5, "c"),
    ("otto", 6, "c"),
  )
  address = "/?pupil={pupil}&sheet=1"
  (by_key, by_click) = (open_tab(address), open_tab(address, browser: "other"))
  for tab in [by_key, by_click] { press_each(tab, keys) }
  blanks = Grid(side)
    .cells()
    .map(cell => cell.label())
    .filter(cell => by_key.is_enabled(css(square_at(cell))))

  var rng = random.new(side)
  for digit in shuffled(edit rng, List.filled_by(24, i => i % 8)) {
    cell = rng.choice(blanks) else panic("there are blanks to pick")
    blank = css(square_at(cell))
    by_key.focus(blank)
    by_key.press(if digit == 0 { "backspace" } else { "{digit}" })
    if digit == 0 {
      by_click.click(blank)
      if by_click.is_enabled("Erase") { by_click.click("Erase") }
    } else if digit <= side {
      put(by_click, cell, digit)
    }

    expect by_key.screen() == by_click.screen() and by_key.is_focused(blank)

    // While finishing, this goes back to having no blank picked.
    if heading(by_key).starts_with("What goes in") and rng.below(3) == 0 {
      for tab in [by_key, by_click] { tab.press("escape") }
    }
  }
}
