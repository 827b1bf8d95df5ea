// Pip's sheets, which the other page tests play, have no dots and no number above 4.
import test_tabs { BrowserTab, css, open_tab }
import ./player { board_in, heading, highlights_just, put, score, square_at, status, tick }
import ./rules/author { homework_for }
import ./rules/clue { houses_of }
import ./rules/notation { picture_of }
import ./rules/sheet { Pupil, Sheet }

with test_tabs

test "a larger sheet can be marked and finished, with the keypad or the number keys" {
  set_time_limit(120s)
  (pupil, number) = each((Pupil.marnie, 49), (Pupil.otto, 45))
  uses_keys = each(false, true)
  homework = homework_for(Sheet { pupil, number })
  steps = homework.answer.working.lines.map(line => line.step)
  expect homework.slip.missed.digit == 5
  expect homework.printed().digits().all(digit => steps.any(step => step.digit == digit))

  tab = open_tab("/?pupil={pupil.name}&sheet={number}")
  expect board_in(tab, "printed") == picture_of(homework.printed())
  tick(tab, homework.slip_at)
  tab.click("Challenge it")
  write(tab, homework.slip.missed.cell.label(), 5, uses_keys)
  tab.click("Make my case")
  tab.click("Finish the grid")
  for step in steps {
    cell = step.cell.label()
    write(tab, cell, step.digit, uses_keys)
    for house in houses_of(step.cell) { tab.click(house.label()) }
    for clue in step.cites { tab.click(clue.label()) }
    tab.click("Ink it in")
    expect tab.is_visible("{cell}, your {step.digit}")
  }

  expect heading(tab) == "Marked and corrected" and score(tab) == "10/10"
}

fn write(tab: BrowserTab, cell: Str, digit: Int, uses_keys: Bool) {
  tab.click(css(square_at(cell)))
  if uses_keys { tab.press("{digit}") } else { tab.click("Number {digit}") }
}

// Line 7 says that C6 is 3, since it's one away from the 2 in B6.
test "a blank that only a cited dot touches can be marked" {
  tab = open_tab("/?pupil=otto&sheet=57")
  tick(tab, 6)
  expect tab.texts(css(".cites")) == ["Cites the B6–C6 dot"]
  tab.click("Challenge it")
  expect highlights_just(tab, ["B6 ○ C6"]) and tab.count(css(".square:not([disabled])")) == 1
  put(tab, "C6", 6)
  tab.click("Make my case")
  expect status(tab) == "That's no counterexample: B6 and C6 have to be one apart."
  put(tab, "C6", 1)
  tab.click("Make my case")
  expect heading(tab) == "Caught: an overlooked number" and score(tab) == "9/10"
}

test "the rules under the board suit the pupil's grid" {
  (pupil, side, dots) =
    each(("pip", 4, ""), ("marnie", 5, " A dot joins numbers that are one apart."))
  expect open_tab("/?pupil={pupil}&sheet=1").texts(css(".rubric"))
    == ["Each row and column has 1 to {side} once. A sign points at the smaller number.{dots}"]
}
