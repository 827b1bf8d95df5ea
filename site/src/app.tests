import test_tabs { css, open_tab }
import ./player { catch_the_slip, heading, score, tick }

with test_tabs

test "the example in README.md runs as shown" {
  tab = open_tab("/")
  expect tab.address() == "/?pupil=pip&sheet=1"
  tick(tab, 4)
  expect tab.has_text(css("#current-line"), "B2 is greater than A2")
  for button in ["Challenge it", "Number 1", "Make my case"] { tab.click(button) }
  expect heading(tab) == "Caught: a misread sign" and tab.is_visible("B2, supposed 1")
  for button in ["Finish the grid", "A1, blank", "Number 1", "Ink it in"] { tab.click(button) }
  expect heading(tab) == "Finish the grid: 6 to go" and score(tab) == "10/10"
}

test "clicking at random never breaks the page" {
  set_time_limit(120s)
  tab = open_tab("/")
  if each(false, true) { catch_the_slip(tab) }
  tab.run_random_steps(80)
}

test "the largest grid fits a phone" {
  set_time_limit(120s)
  tab = open_tab("/?pupil=otto&sheet=60")
  tab.resize(360, 740)
  tab.click("Challenge it")
  expect not tab.overflows_horizontally(css("html"))
}

test "the help says that marks must rule out the answer, which a left-out number may not do" {
  tab = open_tab("/")
  tab.click("How to mark")
  help = css(".popup")
  expect tab.has_text(help, "Your marks must obey the cited clues, and rule out the line's answer.")
  expect tab.has_text(
    help,
    "The number that one of Vera's sentences left out may not do that alone.",
  )
  expect not tab.has_text(help, "will do")
}
