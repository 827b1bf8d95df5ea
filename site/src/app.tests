import test_tabs { css, open_tab }
import ./player { catch_the_slip }

with test_tabs

test "clicking at random never breaks the page" {
  set_time_limit(120s)
  tab = open_tab("/")
  if each(false, true) { catch_the_slip(tab) }
  tab.run_random_steps(80)
}

test "the largest grid fits a phone" {
  set_time_limit(120s)
  tab = open_tab("/?pupil=otto&sheet=60")
  tab.resize(360, 740)
  tab.click("Challenge it")
  expect not tab.overflows_horizontally(css("html"))
}
