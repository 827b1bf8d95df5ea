// A sheet's first score stands, and every later try is practice.
import test_tabs { BrowserTab, css, open_tab }
import ./player {
  catch_the_slip, challenge_with, edit_saved_book, finish_the_grid, finish_with_hints, heading,
  open_with, pip_1_at, play_out, score, tick,
}
import ./rules/author { homework_for }
import ./rules/sheet { Sheet }

with test_tabs

fn run_with_hints(tab: BrowserTab, hints: Int) {
  for _ in 0..hints { tab.click("Hint, for one mark") }
  catch_the_slip(tab)
  finish_the_grid(tab)
}

// The scores in the pile, and then its tally.
fn pile(tab: BrowserTab) -> List<Text> {
  tab.click("Homework pile")
  shown = tab.texts(css(".sheets .marked small")) + tab.texts(css(".tally"))
  tab.click("Close")
  shown
}

fn practice(tab: BrowserTab) -> Text { tab.texts(css(".practice")).join("") }

fn has_gold_star(tab: BrowserTab) -> Bool { tab.count(css(".sticker.gold")) > 0 }

fn open_from_pile(tab: BrowserTab, number: Int) {
  tab.click("Homework pile")
  tab.click(css(".sheets a:nth-child({number})"))
}

test "a better second try doesn't raise the score" {
  tab = open_tab("/")
  run_with_hints(tab, 3)
  expect practice(tab) == ""
  tab.click("Mark it again")
  expect practice(tab) == "This is practice. Your first score, 7/10, stands."
  run_with_hints(tab, 0)
  for way in ["at once", "after a reload", "from the pile"] {
    if way == "after a reload" { tab.reload() }
    if way == "from the pile" {
      open_from_pile(tab, 2)
      expect practice(tab) == ""
      open_from_pile(tab, 1)
    }

    expect heading(tab) == "Marked and corrected" and score(tab) == "10/10"
    expect practice(tab) == "This was practice, and you scored 10. Your first score, 7/10, stands."
    expect tab.texts(css(".sticker text")) == ["10"] and not has_gold_star(tab)
    expect pile(tab) == ["7/10", "1 of 60 marked, with 0 gold stars."]
  }
}

test "a worse second try doesn't lose a gold star" {
  tab = open_tab("/")
  run_with_hints(tab, 0)
  expect has_gold_star(tab)
  tab.click("Mark it again")
  run_with_hints(tab, 1)
  expect tab.texts(css(".sticker text")) == ["9"] and not has_gold_star(tab)
  expect practice(tab) == "This was practice, and you scored 9. Your first score, 10/10, stands."
  expect pile(tab) == ["10/10", "1 of 60 marked, with 1 gold star."]
}

test "a score of 0 stands too" {
  tab = open_tab("/")
  challenge_with(tab, "B2", 3)
  tab.click("Withdraw")
  for _ in 0..3 { tab.click("Hint, for one mark") }
  catch_the_slip(tab)
  finish_with_hints(tab, 7)
  expect score(tab) == "0/10" and tab.texts(css(".report dd")) == ["1", "0", "10"]
  tab.click("Mark it again")
  expect practice(tab) == "This is practice. Your first score, 0/10, stands."
  expect pile(tab) == ["0/10", "1 of 60 marked, with 0 gold stars."]
}

test "a sheet that an earlier release had begun again keeps its score" {
  tab = open_with(
    `{"entries":[{"sheet":{"pupil":"pip","number":1},"moves":["tick","tick"],"score":9}]}`
  )
  expect heading(tab) == "Does line 3 of 11 follow?"
  expect practice(tab) == "This is practice. Your first score, 9/10, stands."
  tick(tab, 2)
  challenge_with(tab, "B2", 1)
  tab.click("Finish the grid")
  finish_the_grid(tab)
  tab.reload()
  expect heading(tab) == "Marked and corrected" and score(tab) == "10/10"
  expect pile(tab) == ["9/10", "1 of 60 marked, with 0 gold stars."]
}

test "practice is saved, and shared between tabs that take turns at it" {
  (first, second) = (open_tab("/"), open_tab("/"))
  run_with_hints(first, 1)
  second.click("Mark it again")
  challenge_with(first, "B2", 3)
  tick(second, 4)
  first.reload()
  expect heading(first) == "Does line 5 of 11 follow?" and score(first) == "9/10"
  first.click("Hint, for one mark")
  challenge_with(second, "B2", 1)
  first.click("Finish the grid")
  finish_the_grid(first)
  for tab in [first, second] {
    expect heading(tab) == "Marked and corrected" and score(tab) == "8/10"
    expect practice(tab) == "This was practice, and you scored 8. Your first score, 9/10, stands."
    expect pile(tab)[0] == "9/10"
  }
}

test "a stale score is corrected from the first try, and not from practice" {
  tab = open_tab("/")
  run_with_hints(tab, 2)
  tab.click("Mark it again")
  if each(false, true) { run_with_hints(tab, 0) }
  edit_saved_book(tab, book => book.entries[0].score = 5)
  tab.reload()
  expect score(tab) == "10/10" and pile(tab)[0] == "8/10"
}

test "the first score stands even while nothing can be saved" {
  tab = open_tab("/")
  tab.set_storage_full(true)
  run_with_hints(tab, 1)
  tab.click("Mark it again")
  run_with_hints(tab, 0)
  expect not has_gold_star(tab) and pile(tab)[0] == "9/10"
}

test "a tab that missed the first finish can't replace its score" {
  (early, late) = (open_tab("/", browser: "other"), pip_1_at(:last_step))
  run_with_hints(early, 2)
  late.store(:local, "mark-book", early.stored(:local, "mark-book"), is_heard: false)
  late.click("Ink it in")
  shown = late.screen()
  expect not has_gold_star(late) and pile(late)[0] == "8/10"
  late.reload()
  expect late.screen() == shown
}

test "three hints make 7/10, which stands through practice and a reload" {
  set_time_limit(120s)
  homework = homework_for(Sheet { pupil: :vera, number: 12 })
  tab = open_tab("/?pupil=vera&sheet=12")
  for _ in 0..3 { tab.click("Hint, for one mark") }
  play_out(tab, homework)
  expect heading(tab) == "Marked and corrected" and score(tab) == "7/10"
  tab.click("Mark it again")
  play_out(tab, homework)
  tab.reload()
  expect tab.texts(css(".practice"))
    == ["This was practice, and you scored 10. Your first score, 7/10, stands."]
  tab.click("Homework pile")
  expect tab.is_visible("Sheet 12 7/10")
}
