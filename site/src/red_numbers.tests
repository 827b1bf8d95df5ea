// The numbers that the page fills in for a counterexample. A mark is drawn in the same red.
import test_tabs { BrowserTab, open_tab }
import ./player { board_in, heading, ink, open_with, put, score, status, tick }
import ./rules/author { homework_for }
import ./rules/sheet { Sheet }

with test_tabs

fn caught(pupil: Str, sheet: Int, line: Int, marks: [(Str, Int)]) -> BrowserTab {
  tab = open_tab("/?pupil={pupil}&sheet={sheet}")
  tick(tab, line - 1)
  tab.click("Challenge it")
  for (cell, digit) in marks { put(tab, cell, digit) }
  tab.click("Make my case")
  expect heading(tab).starts_with("Caught") and score(tab) == "10/10"
  tab
}

fn red(tab: BrowserTab) -> Text { board_in(tab, "red") }

test "Pip 4 has no repeat, and the same red numbers after a reload" {
  tab = caught("pip", 4, 3, [("C1", 1)])
  expect red(tab) == "..1. ..4. .... ..24"
  tab.reload()
  expect red(tab) == "..1. ..4. .... ..24"
}

test "Marnie 8 has no repeat" {
  expect red(caught("marnie", 8, 5, [("D3", 5)])) == "..... ..... .4152 ..... ....."
}

test "Vera 5 keeps both marks, in either order, and the note names a number that's shown" {
  (first, second) = each((("C2", 3), ("A2", 4)), (("A2", 4), ("C2", 3)))
  tab = caught("vera", 5, 3, [first, second])
  expect red(tab) == "..1.. 45312 ...4. ..43. ...5."
  expect status(tab).contains("1 for D2.")
}

test "Vera 5 has no repeat with just the one mark" {
  expect red(caught("vera", 5, 3, [("C2", 3)])) is "..1.. 45312 ...4. ..43. ...5."
    | "..1.. 25314 ...4. ..43. ...5."
}

test "Otto 12 has no repeat" {
  expect red(caught("otto", 12, 8, [("C4", 5)])) == "...... ...... 6..4.. 3.5142 ...3.. 1....."
}

test "a mark that repeats is left as it is" {
  expect red(caught("pip", 4, 3, [("C1", 1), ("C2", 2)])) == "..1. ..2. .... ..42"
}

test "a catch that was saved with the old red numbers opens with its score and the new ones" {
  tab = open_with(
    `{"entries":[{"sheet":{"pupil":"pip","number":4},"moves":["hint","tick","tick",`
      + `{"challenge":[2,[{"cell":{"row":0,"column":2},"digit":1}]]}],"score":null}]}`
  )
  expect heading(tab) == "Caught: an overlooked place" and score(tab) == "9/10"
  expect red(tab) == "..1. ..4. .... ..24"
}

test "a step's red numbers don't repeat, ignore uncited signs, and are what the note says" {
  tab = caught("marnie", 8, 5, [("D3", 5)])
  tab.click("Finish the grid")
  before = (board_in(tab, "printed"), board_in(tab, "pupil"))
  for _ in 0..2 {
    ink(tab, "D3", 5)
    expect red(tab) == "..... ..... .4215 ...4. ...5." and score(tab) == "9/10"
    expect status(tab).starts_with("That doesn't follow: your clues also allow D3 = 1,")
    expect (board_in(tab, "printed"), board_in(tab, "pupil")) == before

    // The same step again, with its clues in the other order.
    for _ in 0..2 { tab.click("Cite row 3") }
  }
}

// This is among the slowest steps to answer. None of its 663,552 counterexamples has fewer than two
// repeats, which here are B1 and F5.
test "a step that cites five rows of Otto's always gets the same red numbers" {
  homework = homework_for(Sheet { pupil: :otto, number: 11 })
  missed = homework.slip.missed
  tab = caught("otto", 11, homework.slip_at + 1, [(missed.cell.label(), missed.digit)])
  tab.click("Finish the grid")
  put(tab, "F5", 6)
  for clue in ["column F", "row 4", "row 2", "row 6", "row 1"] { tab.click(clue) }
  tab.click("Ink it in")
  expect red(tab) == "26.53. ..2.6. ...... .4365. 5.6142 6.5.1."
  expect status(tab).starts_with("That doesn't follow: your clues also allow F5 = 2,")
}
