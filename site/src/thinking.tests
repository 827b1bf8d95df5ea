// Stepping through a long line. On Vera's second sheet, line 1 is by cases, line 2 is short, and
// lines 3 and 4 both suppose something. Line 4 is the slip.
import test_tabs { BrowserTab, css, open_tab }
import ./player { board_in, heading, highlights_just, press_each, score, square_at, tick }

with test_tabs

fn at_line(line: Int) -> BrowserTab {
  tab = open_tab("/?pupil=vera&sheet=2")
  tick(tab, line - 1)
  tab
}

// The squares with jottings, in reading order, as in "D3 2 or 4".
fn jottings(tab: BrowserTab) -> List<Text> {
  var found = List<Text>()
  for piece in tab.screen().split('[') {
    (cell, some(rest)) = piece.cut_text(", blank, with ") else continue
    digits = rest.cut_text(" in pencil").0
    expect tab.count(css("{square_at(cell)} .jotting .numeral"))
      == digits.split(' ').list().count(word => word != "or")
    found.push("{cell} {digits}")
  }

  expect tab.count(css(".jotting")) == found.size
  found
}

fn current(tab: BrowserTab) -> Text { tab.texts(css(".thought")).join("|") }

test "supposing is penciled a sentence at a time, sound or not, and stepping back rubs it out" {
  (line, opening, supposed, both, answer) = each(
    (3, "D3 2 or 4", "D3 2", "C3 1, D3 2", "D3 4"),
    (4, "B2 3 or 4", "B2 3", "B1 4, B2 3", "B2 4"),
  )
  tab = at_line(line)
  (before, saved) = (tab.screen(), tab.stored(:local, "mark-book"))
  expect tab.is_disabled("Previous sentence")
  tab.click("Think it through")
  expect jottings(tab) == [opening]
  tab.click("Next sentence")
  expect jottings(tab) == [supposed]
  tab.click("Next sentence")
  expect jottings(tab).join(", ") == both
  tab.click("Previous sentence")
  expect jottings(tab) == [supposed]
  for _ in 0..3 { tab.click("Next sentence") }
  expect jottings(tab) == [answer] and tab.is_disabled("Next sentence")
  expect tab.count(css(".false-sentence")) == 0
  press_each(tab, "down up up up up up up")
  expect tab.screen() == before and tab.stored(:local, "mark-book") == saved
}

test "the sentence stands out with its clues, and is announced" {
  tab = at_line(1)
  expect current(tab) == "" and tab.texts(css(".stepper [role='status']")).join("") == ""
  press_each(tab, "down down")
  expect current(tab) == "If it's 2, the dot and column E leave only 3 for E3."
  expect highlights_just(tab, ["D3 ○ E3", "column E"])
  expect tab.texts(css(".stepper [role='status']")) == [
    "Sentence 2 of 4: If it's 2, the dot and column E leave only 3 for E3. "
      + "In pencil: D3 is 2, and E3 is 3.",
  ]
}

test "a new case rubs out the last, and a challenge begins with no pencil and no marks" {
  tab = at_line(1)
  press_each(tab, "down down down")
  expect jottings(tab) == ["D3 4", "E3 3"]
  tab.click("Challenge it")
  expect jottings(tab).is_empty() and current(tab) == "" and tab.count(css(".stepper")) == 0
  expect board_in(tab, "marked") == "..... ..... ..... ..... ....."
  expect tab.is_disabled("Make my case") and score(tab) == "10/10"
  tab.click("Withdraw")
  expect jottings(tab).is_empty() and tab.is_visible("Think it through")
}

test "a pair shows both its numbers" {
  tab = open_tab("/?pupil=vera&sheet=1")
  press_each(tab, "down down down down")
  expect jottings(tab) == ["D1 5", "D3 2 or 4", "D4 2 or 4"]
}

test "leaving the line clears the pencil, and a hint doesn't" {
  tab = at_line(3)
  press_each(tab, "down down")
  tab.click("Hint, for one mark")
  expect jottings(tab) == ["D3 2"]
  match each("tick", "back", "another line", "reload", "another sheet") {
    "tick" => press_each(tab, "right left")
    "back" => press_each(tab, "left right")
    "another line" => for line in ["E3 = 3", "D3 = 4"] { tab.click(line) }
    "reload" => tab.reload()
    else => {
      tab.click("Homework pile")
      tab.click("Sheet 3")
      tab.back()
    }
  }

  expect heading(tab) == "Does line 3 of 15 follow?"
  expect jottings(tab).is_empty() and current(tab) == ""
}

test "a short line has nothing to step through" {
  tab = at_line(2)
  before = tab.screen()
  tab.press("down")
  expect tab.screen() == before and tab.count(css(".stepper")) == 0
}

test "once the slip is caught, its false sentence is underlined" {
  tab = at_line(4)
  press_each(tab, "c 3 enter")
  expect tab.texts(css(".false-sentence")) == ["Then the dot and column B leave only 4 for B1."]
}

test "holding Enter steps just once" {
  tab = at_line(3)
  tab.focus("Think it through")
  tab.key_down("enter")
  tab.key_repeat("enter")
  tab.key_up("enter")
  expect jottings(tab) == ["D3 2 or 4"]
}

test "on a phone, the grid and the buttons are in view together, and the buttons stay put" {
  set_time_limit(120s)
  tab = at_line(1)
  tab.resize(360, 740)
  back = tab.bounding_box("Previous sentence")
  tab.click("Think it through")
  for _ in 0..3 { tab.click("Next sentence") }
  expect tab.bounding_box("Previous sentence") == back and back.y + back.height <= 740.0
  expect tab.bounding_box(css(".board")).y >= 0.0
  expect not tab.overflows_horizontally(css("html"))
    and not tab.overflows_horizontally(css(".lines"))

  // The button that has the focus has just been disabled.
  tab.press("up")
  expect jottings(tab) == ["D3 4", "E3 3"]
}

test "clicking at random in the middle of a long line never breaks the page" {
  set_time_limit(120s)
  tab = at_line(3)
  press_each(tab, "down down")
  tab.run_random_steps(40)
}

fn on_a_phone(sheet: Int, line: Int) -> BrowserTab {
  tab = open_tab("/?pupil=vera&sheet={sheet}")
  tab.resize(390, 800)
  tick(tab, line - 1)
  tab
}

test "on a phone, the numbers that are penciled in one square are set apart" {
  set_time_limit(120s)
  (sheet, keys, cell, digits) = each(
    (1, "down down", "D3", "2 or 4"),
    (1, "down down", "D4", "2 or 4"),
    (45, "right down", "E4", "2, 3 or 4"),
  )
  tab = on_a_phone(sheet, 1)
  press_each(tab, keys)
  expect jottings(tab).has("{cell} {digits}")
  square = tab.bounding_box(css(square_at(cell)))
  patches = List.filled_by(tab.count(css("{square_at(cell)} .numeral")), i => {
    tab.bounding_box(css("{square_at(cell)} .jotted:nth-child({i + 1})"))
  })

  for i, patch in patches {
    expect square.x <= patch.x and patch.x + patch.width <= square.x + square.width
    expect square.y <= patch.y and patch.y + patch.height <= square.y + square.height
    expect patch.height >= 16.0

    // No number is level with the one before it, or touches any other.
    if i > 0 { expect (patch.y - patches[i - 1].y).abs() > patch.height }
    if i > 1 { expect patch.x - patches[0].x > patch.width + 4.0 }
  }
}

// The boxes come one below another, so none is covered, and all are on the screen.
fn expect_in_view(tab: BrowserTab) {
  for button in ["It follows", "Challenge it"] {
    boxes = [".board", ".thought", ".onward"].map(part => tab.bounding_box(css(part)))
    var bottom = 0.0
    for box in boxes + [tab.bounding_box(button)] {
      expect box.y >= bottom and box.x >= 0.0 and box.x + box.width <= 390.0
      bottom = box.y + box.height
    }

    expect bottom <= 800.0
  }

  expect tab.bounding_box(css(".masthead")).y == 0.0
}

// The last three are Vera's longest lines.
test "on a phone, a long line can be thought through and answered without scrolling" {
  set_time_limit(120s)
  (sheet, line) = each((1, 1), (45, 2), (60, 2), (49, 1))
  tab = on_a_phone(sheet, line)
  before = tab.bounding_box("It follows")
  for _ in 0..4 {
    tab.click(css(".onward"))
    expect_in_view(tab)
  }

  expect tab.bounding_box("It follows") == before
}

test "on a phone, the hints show above the buttons, and leave them in view on Vera's first line" {
  set_time_limit(120s)
  tab = on_a_phone(1, 1)
  press_each(tab, "down down")
  for _ in 0..3 {
    tab.click("Hint, for one mark")
    expect_in_view(tab)
    expect tab.bounding_box(css(".hint")).y < tab.bounding_box("It follows").y
  }
}
