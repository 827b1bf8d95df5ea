// What Space does, after a click and after Tab.
import test_tabs { css, open_tab }
import ./player { press_each, score }

with test_tabs

const hint = "Hint, for one mark"

test "Space after a click on Hint doesn't buy another, until Tab has come back to it" {
  tab = open_tab("/")
  tab.click(hint)
  press_each(tab, "space space")
  expect score(tab) == "9/10" and tab.texts(css(".hint")) == ["Look out for a misread sign."]
  press_each(tab, "shift+tab tab space")
  expect score(tab) == "8/10"
}
