// What Enter does, after a click and after Tab.
import test_tabs { css, open_tab }
import ./presses { Gesture, after, challenging, choosing, drafting, hint, point_at_hint, press_on }
import ./player {
  board_in, catch_the_slip, enabled_controls, heading, highlights_just, move_to, press_each, put,
  score, tick,
}

with test_tabs

test "Enter after a click on Hint doesn't buy another" {
  tab = open_tab("/")
  tab.click(hint)
  for _ in 0..2 { tab.press("enter") }
  expect score(tab) == "9/10" and tab.texts(css(".hint")) == ["Look out for a misread sign."]
}

test "Enter makes the case after a click on a number, or on Hint" {
  (hints, expected) = each((0, "10/10"), (1, "9/10"), (3, "7/10"))
  tab = open_tab("/")
  tick(tab, 4)
  tab.click("Challenge it")
  put(tab, "B2", 1)
  for _ in 0..hints { tab.click(hint) }
  tab.press("enter")
  expect heading(tab) == "Caught: a misread sign" and score(tab) == expected
}

test "Enter inks the step after a click on a clue" {
  tab = open_tab("/")
  catch_the_slip(tab)
  put(tab, "A1", 1)
  tab.click("column A")
  tab.press("enter")
  expect tab.texts(css(".own p")) == ["A1 = 1 From row 1"]
  expect heading(tab) == "Finish the grid: 6 to go" and score(tab) == "10/10"
}

test "Enter after a click on a clue does nothing while the step has no number" {
  tab = open_tab("/")
  catch_the_slip(tab)
  tab.click("A1, blank")
  tab.click("column A")
  tab.press("enter")
  expect heading(tab) == "What goes in A1, and why?" and highlights_just(tab, ["row 1"])
}

test "Enter presses a clue or Hint that was reached with Tab" {
  tab = open_tab("/")
  catch_the_slip(tab)
  put(tab, "A1", 1)
  move_to(tab, "column A", "shift+tab")
  tab.press("enter")
  expect highlights_just(tab, ["row 1"]) and board_in(tab, "player") == ".... .... .... ...."
  move_to(tab, hint, "tab")
  tab.press("enter")
  expect score(tab) == "9/10" and tab.count(css(".hint")) == 1
}

test "whatever was clicked, Enter does just what the button that hands in would, even if held" {
  set_time_limit(120s)
  (keys, button) = each((challenging, "Make my case"), (drafting, "Ink it in"))
  (by_key, by_button) = (after(keys), after(keys, browser: "other"))
  leaving = ["Homework pile", "How to mark", "Withdraw", button]
  controls = enabled_controls(by_key).filter(control => not leaving.any(it => it == control))
    + [css(".square:disabled[aria-label^='C1']"), css(".clue[aria-label='B3 < B4']")]
  control = controls[each(0..controls.size)]
  for tab in [by_key, by_button] { press_on(tab, control) }

  by_key.key_down("enter")
  by_key.key_repeat("enter")
  by_key.key_up("enter")
  if by_button.is_enabled(button) { by_button.click(button) }
  expect by_key.screen() == by_button.screen()
  expect by_key.stored(:local, "mark-book") == by_button.stored(:local, "mark-book")
}

test "however a pointer leaves the focus on Hint, and at any stage, Enter costs nothing" {
  set_time_limit(120s)
  tab = after(each("right", "c", choosing, "{choosing} left"))
  point_at_hint(tab, each(Gesture.all))
  before = tab.screen()
  press_each(tab, "enter shift+enter enter")
  expect tab.screen() == before
}

test "a control that was clicked is pressed by Enter again once Tab has come back to it" {
  set_time_limit(120s)
  (keys, control) = each(("right", hint), (drafting, "row 2"), (drafting, "Cite column A"))
  (by_key, by_click) = (after(keys), after(keys, browser: "other"))
  by_key.click(control)
  press_each(by_key, "shift+tab tab enter")
  for _ in 0..2 { by_click.click(control) }
  expect by_key.screen() == by_click.screen()
}
