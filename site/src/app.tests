import test_tabs { css, open_tab }
import ./player { catch_the_slip }

with test_tabs

test "clicking at random never breaks the page" {
  set_time_limit(120s)
  tab = open_tab("/")
  if each(false, true) { catch_the_slip(tab) }
  tab.run_random_steps(80)
}

test "the largest grid fits a phone" {
  set_time_limit(120s)
  tab = open_tab("/?pupil=otto&sheet=60")
  tab.resize(360, 740)
  tab.click("Challenge it")
  expect not tab.overflows_horizontally(css("html"))
}

test "the help says that marks must rule out the answer, which a left-out number may not do" {
  tab = open_tab("/")
  tab.click("How to mark")
  help = css(".popup")
  expect tab.has_text(help, "Your marks must obey the cited clues, and rule out the line's answer.")
  expect tab.has_text(
    help,
    "The number that one of Vera's sentences left out may not do that alone.",
  )
  expect not tab.has_text(help, "will do")
}
