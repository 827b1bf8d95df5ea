// What the keys do: first in general, and then typed numbers, Enter and Space.
import random
import test_tabs { BrowserTab, css, open_tab }
import ./player {
  Checkpoint, board_in, enabled_controls, heading, highlights_just, keys_to, pip_1_at, press_each,
  put, score, square_at, tick,
}
import ./rules/grid { Grid }
import ./rules/puzzle { shuffled }

with test_tabs

const hint = "Hint, for one mark"

// Unlike `click`, this will press a control that's disabled.
fn press_on(tab: BrowserTab, control: Str) {
  tab.hover(control)
  tab.pointer_down()
  tab.pointer_up()
}

type Gesture = click | tap | right_click | slide_off | keyboard_first

fn point_at_hint(tab: BrowserTab, gesture: Gesture) {
  match gesture {
    :click => tab.click(hint)
    :tap => tab.tap(hint)
    :right_click => tab.right_click(hint)
    :slide_off => {
      tab.hover(hint)
      tab.pointer_down()
      tab.hover(css(".note h2"))
      tab.pointer_up()
    }
    :keyboard_first => {
      tab.focus(hint)
      tab.click(hint)
    }
  }
}

fn move_to(tab: BrowserTab, control: Str, key: Str) {
  for _ in 0..40 {
    tab.press(key)
    if tab.is_focused(control) { return }
  }

  panic("{key} never reached {control}")
}

test "a sheet can be marked from the keyboard" {
  tab = open_tab("/")
  press_each(tab, "right right right right right left c down 1 backspace 6 up left 4")
  expect board_in(tab, "marked") == ".... 4... .... ...."
  press_each(tab, "escape c 1 enter")
  expect heading(tab) == "Caught: a misread sign"
  press_each(tab, "enter right 1 enter left 1 enter")
  expect board_in(tab, "player") == "1... .... .... ...1" and score(tab) == "10/10"
}

test "each arrow goes through the blanks in its own direction, and wraps around" {
  (key, route) = each(
    ("right", "A1 A2 B2 C2 B3 C3 D4 A1"),
    ("left", "D4 C3 B3 C2 B2 A2 A1 D4"),
    ("down", "A1 A2 B2 B3 C2 C3 D4 A1"),
    ("up", "D4 C3 C2 B3 B2 A2 A1 D4"),
  )
  tab = pip_1_at(:choosing)
  for cell in route.split(' ') {
    tab.press(key)
    expect tab.is_focused("{cell}, blank")
  }
}

test "a penciled number can be erased, and its step withdrawn, for nothing" {
  tab = pip_1_at(:choosing)
  press_each(tab, "right 2")
  expect board_in(tab, "penciled") == "2... .... .... ...."
  tab.press("backspace")
  expect board_in(tab, "penciled") == ".... .... .... ...." and tab.is_disabled("Ink it in")
  press_each(tab, "3 escape")
  expect heading(tab) == "Finish the grid: 7 to go" and score(tab) == "10/10"
}

test "keys don't reach the book while the help is open" {
  tab = open_tab("/")
  tab.click("How to mark")
  expect tab.count(css(".kind")) == 8
  press_each(tab, "right right escape right")
  expect heading(tab) == "Does line 2 of 11 follow?"
}

test "a number that's typed after Tab is inked in the blank that has the focus" {
  tab = pip_1_at(:choosing)
  tab.click("C2, blank")
  press_each(tab, "tab 1 enter")
  expect tab.texts(css(".own p")) == ["B3 = 1 From row 3, column B"]
  expect tab.is_visible("C2, blank") and score(tab) == "10/10"
}

test "a number that's typed after Tab marks the blank that has the focus" {
  tab = pip_1_at(:slip_challenged)
  press_each(tab, "tab 2")
  expect board_in(tab, "marked") == ".... .... .2.. ...."
  tab.press("enter")
  expect heading(tab) == "Caught: a misread sign" and score(tab) == "10/10"
  expect board_in(tab, "red") == ".... 41.. .2.. ...."
}

test "Backspace after Tab leaves the mark in the blank before" {
  tab = pip_1_at(:right_marks)
  press_each(tab, "tab backspace")
  expect board_in(tab, "marked") == ".... .1.. .... ...."
}

test "the keypad writes in the blank that was picked, wherever Tab has gone since" {
  tab = pip_1_at(:choosing)
  tab.click("C2, blank")
  tab.press("tab")
  expect tab.is_focused("B3, blank")
  tab.click("Number 1")
  expect board_in(tab, "penciled") == ".... ..1. .... ...." and tab.is_visible("B3, blank")
}

test "tabbing past blanks picks none, even if a number that's too big is typed on the way" {
  tab = pip_1_at(:choosing)
  tab.click("A1, blank")
  press_each(tab, "1 tab")
  before = tab.screen()
  tab.press("5")
  expect tab.screen() == before and tab.is_focused("A2, blank")
  move_to(tab, "Ink it in", "tab")
  tab.press("enter")
  expect board_in(tab, "player") == "1... .... .... ...." and score(tab) == "10/10"
}

// Two players make the same random moves, one by the keys and one by the mouse.
test "whichever blank has the focus, typing does what clicking it and the keypad would" {
  set_time_limit(120s)
  (pupil, side, keys) = each(
    ("pip", 4, keys_to(:slip_challenged)),
    ("pip", 4, keys_to(:choosing)),
    ("marnie", 5, "c"),
    ("otto", 6, "c"),
  )
  address = "/?pupil={pupil}&sheet=1"
  (by_key, by_click) = (open_tab(address), open_tab(address, browser: "other"))
  for tab in [by_key, by_click] { press_each(tab, keys) }
  blanks = Grid(side)
    .cells()
    .map(cell => cell.label())
    .filter(cell => by_key.is_enabled(css(square_at(cell))))

  var rng = random.new(side)
  for digit in shuffled(edit rng, List.filled_by(24, i => i % 8)) {
    cell = rng.choice(blanks) else panic("there are blanks to pick")
    blank = css(square_at(cell))
    by_key.focus(blank)
    by_key.press(if digit == 0 { "backspace" } else { "{digit}" })
    if digit == 0 {
      by_click.click(blank)
      if by_click.is_enabled("Erase") { by_click.click("Erase") }
    } else if digit <= side {
      put(by_click, cell, digit)
    }

    expect by_key.screen() == by_click.screen() and by_key.is_focused(blank)

    // While finishing, this goes back to having no blank picked.
    if heading(by_key).starts_with("What goes in") and rng.below(3) == 0 {
      for tab in [by_key, by_click] { tab.press("escape") }
    }
  }
}

test "Enter after a click on Hint doesn't buy another" {
  tab = open_tab("/")
  tab.click(hint)
  for _ in 0..2 { tab.press("enter") }
  expect score(tab) == "9/10" and tab.texts(css(".hint")) == ["Look out for a misread sign."]
}

test "Enter makes the case after a click on a number, or on Hint" {
  (hints, expected) = each((0, "10/10"), (1, "9/10"), (3, "7/10"))
  tab = open_tab("/")
  tick(tab, 4)
  tab.click("Challenge it")
  put(tab, "B2", 1)
  for _ in 0..hints { tab.click(hint) }
  tab.press("enter")
  expect heading(tab) == "Caught: a misread sign" and score(tab) == expected
}

test "Enter inks the step after a click on a clue" {
  tab = pip_1_at(:choosing)
  put(tab, "A1", 1)
  tab.click("column A")
  tab.press("enter")
  expect tab.texts(css(".own p")) == ["A1 = 1 From row 1"]
  expect heading(tab) == "Finish the grid: 6 to go" and score(tab) == "10/10"
}

test "Enter after a click on a clue does nothing while the step has no number" {
  tab = pip_1_at(:choosing)
  tab.click("A1, blank")
  tab.click("column A")
  tab.press("enter")
  expect heading(tab) == "What goes in A1, and why?" and highlights_just(tab, ["row 1"])
}

test "Enter presses a clue or Hint that was reached with Tab" {
  tab = pip_1_at(:choosing)
  put(tab, "A1", 1)
  move_to(tab, "column A", "shift+tab")
  tab.press("enter")
  expect highlights_just(tab, ["row 1"]) and board_in(tab, "player") == ".... .... .... ...."
  move_to(tab, hint, "tab")
  tab.press("enter")
  expect score(tab) == "9/10" and tab.count(css(".hint")) == 1
}

test "whatever was clicked, Enter does just what the button that hands in would, even if held" {
  set_time_limit(120s)
  (checkpoint, button) =
    each<(Checkpoint, Str)>((:right_marks, "Make my case"), (:right_step, "Ink it in"))
  (by_key, by_button) = (pip_1_at(checkpoint), pip_1_at(checkpoint, browser: "other"))
  leaving = ["Homework pile", "How to mark", "Withdraw", button]
  controls = enabled_controls(by_key).filter(control => not leaving.any(it => it == control))
    + [css(".square:disabled[aria-label^='C1']"), css(".clue[aria-label='B3 < B4']")]
  control = controls[each(0..controls.size)]
  for tab in [by_key, by_button] { press_on(tab, control) }

  by_key.key_down("enter")
  by_key.key_repeat("enter")
  by_key.key_up("enter")
  if by_button.is_enabled(button) { by_button.click(button) }
  expect by_key.screen() == by_button.screen()
  expect by_key.stored(:local, "mark-book") == by_button.stored(:local, "mark-book")
}

test "however a pointer leaves the focus on Hint, and at any stage, Enter costs nothing" {
  set_time_limit(120s)
  tab = pip_1_at(each(:second_line, :no_marks, :choosing, :no_number))
  point_at_hint(tab, each(Gesture.all))
  before = tab.screen()
  press_each(tab, "enter shift+enter enter")
  expect tab.screen() == before
}

test "Enter on a blank hands in unless Shift is held, when it only picks the blank" {
  (key, expected) =
    each(("shift+enter", "What did line 5 miss?"), ("ctrl+enter", "Caught: a misread sign"))
  tab = pip_1_at(:right_marks)
  tab.press(key)
  expect heading(tab) == expected
}

test "a click counts for just the button that it was on, and until that button goes" {
  tab = pip_1_at(:right_marks)
  tab.click(hint)
  tab.click("Number 1")
  tab.press_in(hint, "enter")
  expect heading(tab) == "Caught: a misread sign" and score(tab) == "9/10"
  tab.press("enter")
  tab.press_in(hint, "enter")
  expect heading(tab) == "What goes in A1, and why?" and score(tab) == "8/10"
  tab.click("Cite row 1")
  tab.press_in("row 1", "enter")
  expect highlights_just(tab, ["row 1"])
}

test "Enter on another button presses it, and doesn't hand the marks in" {
  tab = open_tab("/")
  tab.click("Challenge it")
  put(tab, "B1", 4)
  tab.press_in("Withdraw", "enter")
  expect heading(tab) == "Does line 1 of 11 follow?" and score(tab) == "10/10"
}

test "Enter held down on a blank picks it, and doesn't hand the marks in" {
  tab = pip_1_at(:wrong_marks)
  tab.press("tab")
  expect tab.is_focused("A2, blank")
  tab.key_down("enter")
  tab.key_repeat("enter")
  tab.key_up("enter")
  expect tab.attribute("A2, blank", "aria-current") == "true"
  expect score(tab) == "10/10"
  tab.press("enter")
  expect score(tab) == "9/10"
}

test "holding Enter does no more than pressing it, on any control and at any stage" {
  set_time_limit(120s)
  tab = pip_1_at(each(:second_line, :wrong_marks, :caught, :choosing, :wrong_step, :finished))
  controls = enabled_controls(tab)
  expect controls.size == tab.count(css("button:not([disabled]), a"))
  tab.focus(controls[each(0..controls.size)])
  tab.key_down("enter")
  pressed = (tab.screen(), tab.stored(:local, "mark-book"))
  for _ in 0..3 { tab.key_repeat("enter") }
  tab.key_up("enter")
  expect (tab.screen(), tab.stored(:local, "mark-book")) == pressed
}

test "Space after a click on Hint doesn't buy another, until Tab has come back to it" {
  tab = open_tab("/")
  tab.click(hint)
  press_each(tab, "space space")
  expect score(tab) == "9/10" and tab.texts(css(".hint")) == ["Look out for a misread sign."]
  press_each(tab, "shift+tab tab space")
  expect score(tab) == "8/10"
}

test "Space after a click on a clue presses it again" {
  tab = pip_1_at(:choosing)
  put(tab, "C2", 1)
  tab.click("Cite row 2")
  expect highlights_just(tab, ["column C"])
  tab.press("space")
  expect highlights_just(tab, ["row 2", "column C"]) and score(tab) == "10/10"
}

test "however a pointer leaves the focus on Hint, and at any stage, Space does nothing" {
  set_time_limit(120s)
  tab = pip_1_at(each(:second_line, :right_marks, :choosing, :right_step))
  point_at_hint(tab, each(Gesture.all))
  before = tab.screen()
  press_each(tab, "space shift+space")
  tab.key_down("space")
  tab.key_repeat("space")
  tab.key_up("space")
  expect tab.screen() == before
}

test "whatever was clicked, Space costs no mark and hands nothing in" {
  set_time_limit(120s)
  tab = pip_1_at(each(:second_line, :right_marks, :right_step))

  // These two hand in by themselves, and the focus then goes to whatever comes next.
  controls = enabled_controls(tab).filter(control => control is not "Make my case" | "Ink it in")
  tab.click(controls[each(0..controls.size)])
  before = (score(tab), tab.count(css(".own, .faulty")))
  press_each(tab, "space space")
  expect (score(tab), tab.count(css(".own, .faulty"))) == before
}

test "Enter and Space press a control that Tab has come back to, just as a click would" {
  set_time_limit(120s)
  key = each("enter", "space")
  (checkpoint, control) = each<(Checkpoint, Str)>(
    (:second_line, hint),
    (:right_marks, hint),
    (:right_step, "row 2"),
    (:right_step, "Cite column A"),
  )
  (by_key, by_click) = (pip_1_at(checkpoint), pip_1_at(checkpoint, browser: "other"))
  by_key.click(control)
  press_each(by_key, "shift+tab tab {key}")
  for _ in 0..2 { by_click.click(control) }
  expect by_key.screen() == by_click.screen()
}
