// Vera's sheets on the page.
import test_tabs { BrowserTab, css, open_tab }
import ./player { challenge_with, heading, open_with, put, score, status, tick }
import ./rules/author { homework_for }
import ./rules/clue { houses_of }
import ./rules/homework { Homework }
import ./rules/sheet { Pupil, Sheet }

with test_tabs

// Catches the slip and takes the answer's steps, which loses no marks.
fn play_out(tab: BrowserTab, homework: Homework) {
  tick(tab, homework.slip_at)
  challenge_with(tab, homework.slip.missed.cell.label(), homework.slip.missed.digit)
  tab.click("Finish the grid")
  for line in homework.answer.working.lines {
    step = line.step
    put(tab, step.cell.label(), step.digit)
    for house in houses_of(step.cell) { tab.click(house.label()) }
    for clue in step.cites { tab.click(clue.label()) }
    tab.click("Ink it in")
  }
}

test "Next sheet goes from Otto to Vera, and from Vera to Pip" {
  set_time_limit(120s)
  (pupil, next) = each((Pupil.otto, "Vera"), (Pupil.vera, "Pip"))
  tab = open_tab("/?pupil={pupil.name}&sheet=60")
  expect tab.texts(css(".label dd")) == [pupil.title, "60", "10/10"]
  play_out(tab, homework_for(Sheet { pupil, number: 60 }))
  tab.click("Next sheet")
  expect tab.texts(css(".label dd")) == [next, "1", "10/10"]
}

test "a mark book from before Vera keeps its scores, and all four pupils fit a phone's pile" {
  set_time_limit(120s)
  tab = open_with(`{"entries":[{"sheet":{"pupil":"pip","number":1},"moves":[],"score":9}]}`)
  tab.resize(390, 800)
  tab.click("Homework pile")
  expect tab.is_visible("Sheet 1 9/10")
  pile = tab.bounding_box(css(".popup"))
  for pupil in ["Pip 4×4", "Marnie 5×5", "Otto 6×6", "Vera 5×5"] {
    box = tab.bounding_box(pupil)
    expect pile.x <= box.x and box.x + box.width <= min(pile.x + pile.width, 390.0)
    tab.click(pupil)
    expect tab.attribute(pupil, "aria-selected") == "true"
  }

  expect not tab.overflows_horizontally(css(".pupils"))
    and tab.has_text(css(".tally"), "None marked yet")
  tab.click("Sheet 7")
  expect tab.address() == "/?pupil=vera&sheet=7" and tab.count(css(".chatter .pupil-vera")) == 1
  expect tab.has_text(css(".chatter"), "I've considered every case.")
}

test "the hints and the verdict name each long slip, and the verdict says which sentence fails" {
  (number, line, kind, cell, digit, verdict) = each(
    (
      2,
      4,
      "an unforced step",
      "B2",
      3,
      "The third sentence fails: with a 3 in B2, the dot and column B also leave 2 for B1. "
        + "The answer is wrong, too.",
    ),
    (
      10,
      4,
      "a missed case",
      "B1",
      4,
      "The first sentence fails: column C also leaves 5 for C1. "
        + "The answer happens to be right, but it wasn't earned.",
    ),
    (
      1,
      8,
      "a false pair",
      "A1",
      4,
      "The second sentence fails: the sign and row 5 also leave 1 for A5. "
        + "The answer happens to be right, but it wasn't earned.",
    ),
  )
  tab = open_tab("/?pupil=vera&sheet={number}")
  hints = [
    "Look out for {kind}.",
    "Line {line} has {kind}.",
    "Challenge line {line}, and mark a {digit} in {cell}.",
  ]
  for hint in hints {
    tab.click("Hint, for one mark")
    expect tab.texts(css(".hint")) == [hint]
  }

  tick(tab, line - 1)
  challenge_with(tab, cell, digit)
  expect heading(tab) == "Caught: {kind}" and status(tab) == verdict
}

test "three hints make 7/10, which stands through practice and a reload" {
  set_time_limit(120s)
  homework = homework_for(Sheet { pupil: :vera, number: 12 })
  tab = open_tab("/?pupil=vera&sheet=12")
  for _ in 0..3 { tab.click("Hint, for one mark") }
  play_out(tab, homework)
  expect heading(tab) == "Marked and corrected" and score(tab) == "7/10"
  tab.click("Mark it again")
  play_out(tab, homework)
  tab.reload()
  expect tab.texts(css(".practice"))
    == ["This was practice, and you scored 10. Your first score, 7/10, stands."]
  tab.click("Homework pile")
  expect tab.is_visible("Sheet 12 7/10")
}

test "a number that Vera left out may not catch her alone, and the note says how to go on" {
  tab = open_tab("/?pupil=vera&sheet=10")
  tick(tab, 3)
  challenge_with(tab, "C1", 5)
  expect status(tab)
    == "Your marks obey the cited clues and cost nothing, but B1 could still be 1. "
      + "Add or change a mark to rule that out."
  put(tab, "B1", 4)
  tab.click("Make my case")
  expect heading(tab).starts_with("Caught") and score(tab) == "10/10"
}

test "a line of Vera's that follows gets the same words for marks that leave its answer possible" {
  tab = open_tab("/?pupil=vera&sheet=1")
  challenge_with(tab, "D3", 2)
  expect status(tab)
    == "Your marks obey the cited clues and cost nothing, but D1 could still be 5. "
      + "Add or change a mark to rule that out."
  expect score(tab) == "10/10"
}

test "the help says that marks must rule out the answer, which a left-out number may not do" {
  tab = open_tab("/")
  tab.click("How to mark")
  help = css(".popup")
  expect tab.has_text(help, "Your marks must obey the cited clues, and rule out the line's answer.")
  expect tab.has_text(
    help,
    "The number that one of Vera's sentences left out may not do that alone.",
  )
  expect not tab.has_text(help, "will do")
}
