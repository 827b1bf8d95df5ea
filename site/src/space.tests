// What Space does, after a click and after Tab.
import test_tabs { css, open_tab }
import ./player { enabled_controls, press_each, score }
import ./presses { Gesture, after, challenging, choosing, drafting, hint, point_at_hint }

with test_tabs

test "Space after a click on Hint doesn't buy another, until Tab has come back to it" {
  tab = open_tab("/")
  tab.click(hint)
  press_each(tab, "space space")
  expect score(tab) == "9/10" and tab.texts(css(".hint")) == ["Look out for a misread sign."]
  press_each(tab, "shift+tab tab space")
  expect score(tab) == "8/10"
}

test "however a pointer leaves the focus on Hint, and at any stage, Space does nothing" {
  set_time_limit(120s)
  tab = after(each("right", challenging, choosing, drafting))
  point_at_hint(tab, each(Gesture.all))
  before = tab.screen()
  press_each(tab, "space shift+space")
  tab.key_down("space")
  tab.key_repeat("space")
  tab.key_up("space")
  expect tab.screen() == before
}

test "whatever was clicked, Space costs no mark and hands nothing in" {
  set_time_limit(120s)
  tab = after(each("right", challenging, drafting))

  // These two hand in by themselves, and the focus then goes to whatever comes next.
  controls = enabled_controls(tab).filter(control => control is not "Make my case" | "Ink it in")
  tab.click(controls[each(0..controls.size)])
  before = (score(tab), tab.count(css(".own, .faulty")))
  press_each(tab, "space space")
  expect (score(tab), tab.count(css(".own, .faulty"))) == before
}

test "Space presses a control that Tab has come back to, just as a click would" {
  set_time_limit(120s)
  (keys, control) = each(("right", hint), (challenging, hint), (drafting, "Cite column A"))
  (by_key, by_click) = (after(keys), after(keys, browser: "other"))
  by_key.click(control)
  press_each(by_key, "shift+tab tab space")
  for _ in 0..2 { by_click.click(control) }
  expect by_key.screen() == by_click.screen()
}
