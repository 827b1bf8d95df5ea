// Pip's sheets, which the other page tests play, have no dots and no number above 4.
import test_tabs { css, open_tab }
import ./player { board_in, heading, highlights_just, play_out, put, score, status, tick }
import ./rules/author { homework_for }
import ./rules/notation { picture_of }
import ./rules/sheet { Pupil, Sheet }

with test_tabs

test "a larger sheet can be marked and finished, with the keypad or the number keys" {
  set_time_limit(120s)
  (pupil, number) = each((Pupil.marnie, 49), (Pupil.otto, 45))
  uses_keys = each(false, true)
  homework = homework_for(Sheet { pupil, number })
  steps = homework.answer.working.lines.map(line => line.step)
  expect homework.slip.missed.digit == 5
  expect homework.printed().digits().all(digit => steps.any(step => step.digit == digit))

  tab = open_tab("/?pupil={pupil.name}&sheet={number}")
  expect board_in(tab, "printed") == picture_of(homework.printed())
  play_out(tab, homework, uses_keys)
  expect heading(tab) == "Marked and corrected" and score(tab) == "10/10"
}

// Line 7 says that C6 is 3, since it's one away from the 2 in B6.
test "a blank that only a cited dot touches can be marked" {
  tab = open_tab("/?pupil=otto&sheet=57")
  tick(tab, 6)
  expect tab.texts(css(".cites")) == ["Cites the B6–C6 dot"]
  tab.click("Challenge it")
  expect highlights_just(tab, ["B6 ○ C6"]) and tab.count(css(".square:not([disabled])")) == 1
  put(tab, "C6", 6)
  tab.click("Make my case")
  expect status(tab) == "That's no counterexample: B6 and C6 have to be one apart."
  put(tab, "C6", 1)
  tab.click("Make my case")
  expect heading(tab) == "Caught: an overlooked number" and score(tab) == "9/10"
}

test "the rules under the board suit the pupil's grid" {
  (pupil, side, dots) =
    each(("pip", 4, ""), ("marnie", 5, " A dot joins numbers that are one apart."))
  expect open_tab("/?pupil={pupil}&sheet=1").texts(css(".rubric"))
    == ["Each row and column has 1 to {side} once. A sign points at the smaller number.{dots}"]
}
