// What a player sees and does, for the page tests to share.
import json
import test_tabs { BrowserTab, css, open_blank_tab, open_tab, role }
import ./desk/mark_book { MarkBook }
import ./rules/clue { houses_of }
import ./rules/homework { Homework }

pub fn open_with(book: Str) -> BrowserTab {
  tab = open_blank_tab()
  tab.store(:local, "mark-book", book)
  tab.visit("/")
  tab
}

pub fn saved_book(tab: BrowserTab) -> MarkBook {
  json.decode<MarkBook>(tab.stored(:local, "mark-book") else panic("a move has been made"))
}

// The page hears of this as it would of another tab's write.
pub fn edit_saved_book(tab: BrowserTab, change: fn(edit MarkBook)) {
  var book = saved_book(tab)
  change(edit book)
  tab.store(:local, "mark-book", json.encode(book))
}

pub fn square_at(cell: Str) -> Text { ".square[aria-label^='{cell},']" }

// The board as rows such as "..2. ...3", with only the numbers in one ink.
pub fn board_in(tab: BrowserTab, ink: Str) -> Text {
  side = tab.count(css(".clue[aria-label^='row']"))
  rows = List.filled_by(side, row => {
    List
      .filled_by(side, column => digit_at(tab, "{"ABCDEF"[column..column + 1]}{row + 1}", ink))
      .join("")
  })

  rows.join(" ")
}

fn digit_at(tab: BrowserTab, cell: Str, ink: Str) -> Text {
  target = css("{square_at(cell)}.ink-{ink}:not(.blank)")
  if tab.count(target) == 0 { return "." }
  label = tab.attribute(target, "aria-label") else ""
  label[label.size - 1..]
}

pub fn highlights_just(tab: BrowserTab, clues: [Str]) -> Bool {
  tab.count(css(".clue[aria-pressed='true']")) == clues.size
    and clues.all(clue => tab.count(css(".clue[aria-pressed='true'][aria-label='{clue}']")) == 1)
}

// The screen shows a control as "[label]", "[label: text]", "[label, on]" or "[label, disabled]".
pub fn enabled_controls(tab: BrowserTab) -> List<Text> {
  var labels = List<Text>()
  for piece in tab.screen().split('[') {
    (control, some(_)) = piece.cut(']') else continue
    if not control.ends_with(", disabled") { labels.push(control.cut(':').0.replace(", on", "")) }
  }

  labels
}

pub fn press_each(tab: BrowserTab, keys: Str) {
  for key in keys.split(' ') { tab.press(key) }
}

pub fn heading(tab: BrowserTab) -> Text { tab.texts(css(".note h2")).join("") }

pub fn status(tab: BrowserTab) -> Text { tab.texts(css(".note [role='status']")).join("") }

pub fn alerts(tab: BrowserTab) -> List<Text> { tab.texts(role(:alert)) }

pub fn tick(tab: BrowserTab, lines: Int) {
  for _ in 0..lines { tab.click("It follows") }
}

pub fn score(tab: BrowserTab) -> Text { tab.texts(css(".score")).join("") }

pub fn put(tab: BrowserTab, cell: Str, digit: Int, uses_keys: Bool = false) {
  tab.click(css(square_at(cell)))
  if uses_keys { tab.press("{digit}") } else { tab.click("Number {digit}") }
}

pub fn challenge_with(tab: BrowserTab, cell: Str, digit: Int) {
  tab.click("Challenge it")
  put(tab, cell, digit)
  tab.click("Make my case")
}

pub fn ink(tab: BrowserTab, cell: Str, digit: Int) {
  put(tab, cell, digit)
  tab.click("Ink it in")
}

// Catches the slip and takes the answer's steps, which loses no marks.
pub fn play_out(tab: BrowserTab, homework: Homework, uses_keys: Bool = false) {
  tick(tab, homework.slip_at)
  tab.click("Challenge it")
  put(tab, homework.slip.missed.cell.label(), homework.slip.missed.digit, uses_keys)
  tab.click("Make my case")
  tab.click("Finish the grid")
  for step in homework.answer.working.lines.map(line => line.step) {
    put(tab, step.cell.label(), step.digit, uses_keys)
    for house in houses_of(step.cell) { tab.click(house.label()) }
    for clue in step.cites { tab.click(clue.label()) }
    tab.click("Ink it in")
    expect tab.is_visible("{step.cell.label()}, your {step.digit}")
  }
}

// The rest is for Pip's first sheet, where line 5 says that B2 is 2 when it could still be 1.
pub fn catch_the_slip(tab: BrowserTab) {
  tick(tab, 4)
  challenge_with(tab, "B2", 1)
  tab.click("Finish the grid")
}

// In this order, each follows from its own row and column.
const steps_left: List<(Str, Int)> = [
  ("A1", 1), ("A2", 4), ("C2", 1), ("B2", 2), ("B3", 1), ("C3", 4), ("D4", 1),
]

pub fn finish_the_grid(tab: BrowserTab) {
  for (cell, digit) in steps_left { ink(tab, cell, digit) }
}

// The first few steps are whichever the hints set up.
pub fn finish_with_hints(tab: BrowserTab, hints: Int) {
  for _ in 0..hints {
    tab.click("Hint, for one mark")
    (cell, digit) = steps_left.first_where(
      step => heading(tab) == "What goes in {step.0}, and why?"
    ) else panic("a hint picks a blank")
    ink(tab, cell, digit)
  }

  for (cell, digit) in steps_left {
    if tab.is_enabled(css(square_at(cell))) { ink(tab, cell, digit) }
  }
}

pub type Checkpoint =
  | second_line
  | last_line
  // In these two, line 1 is being challenged.
  | no_marks
  | wrong_marks
  | slip_challenged
  | right_marks
  | caught
  | choosing
  | no_number
  | wrong_step
  | right_step
  | last_step
  | finished

pub table keys_to(checkpoint: Checkpoint) -> Text {
  :second_line     => "right"
  :last_line       => "right ".repeat(10).trim()
  :no_marks        => "c"
  :wrong_marks     => "c 1"
  :slip_challenged => "right right right right c"
  :right_marks     => "{keys_to(:slip_challenged)} 1"
  :caught          => "{keys_to(:right_marks)} enter"
  :choosing        => "{keys_to(:caught)} enter"
  :no_number       => "{keys_to(:choosing)} left"
  :wrong_step      => "{keys_to(:choosing)} right 2"
  :right_step      => "{keys_to(:choosing)} right 1"
  :last_step       => "{keys_to(:right_step)} enter right 4 enter right right 1 enter "
    + "right 2 enter right 1 enter right 4 enter right 1"
  :finished        => "{keys_to(:last_step)} enter"
}

// This goes by the keys, so that no control has been clicked yet.
pub fn pip_1_at(checkpoint: Checkpoint, browser: Str = "tab") -> BrowserTab {
  tab = open_tab("/", browser: browser)
  press_each(tab, keys_to(checkpoint))
  tab
}

test "each checkpoint is where its name says" with test_tabs {
  checkpoint = each(Checkpoint.all)
  tab = pip_1_at(checkpoint)
  expect score(tab) == "10/10"
    and heading(tab) == match checkpoint {
      :second_line => "Does line 2 of 11 follow?"
      :last_line => "Does line 11 of 11 follow?"
      :no_marks | :wrong_marks => "What did line 1 miss?"
      :slip_challenged | :right_marks => "What did line 5 miss?"
      :caught => "Caught: a misread sign"
      :choosing => "Finish the grid: 7 to go"
      :wrong_step | :right_step => "What goes in A1, and why?"
      :no_number | :last_step => "What goes in D4, and why?"
      :finished => "Marked and corrected"
    }
}
