// The other page tests read the board by its labels. These check that the picture agrees with them.
import test_tabs { BrowserTab, css, open_tab }
import ./player { square_at, tick }

with test_tabs

fn center(tab: BrowserTab, selector: Str) -> (F64, F64) {
  box = tab.bounding_box(css(selector))
  (box.x + box.width / 2.0, box.y + box.height / 2.0)
}

fn is_midway(tab: BrowserTab, selector: Str, from: Str, to: Str) -> Bool {
  (x, y) = center(tab, selector)
  (a, b) = (center(tab, square_at(from)), center(tab, square_at(to)))
  (x - (a.0 + b.0) / 2.0).abs() < 1.0 and (y - (a.1 + b.1) / 2.0).abs() < 1.0
}

// A sign is two strokes around the origin, and its tip is where they meet.
fn tip_of(tab: BrowserTab, sign: Str) -> List<F64> {
  path = tab.attribute(css("{sign} path"), "d") else panic("a sign has a path")
  path.split('L').list()[1].split(' ').list().filter_map(number => number.to_float())
}

test "a sign stands between its cells and points at the smaller, and a dot stands between its own" {
  set_time_limit(120s)
  for (sheet, smaller, larger) in [
    (1, "B2", "A2"), (1, "B3", "B4"), (1, "D4", "D3"), (3, "C2", "D2"),
  ] {
    tab = open_tab("/?pupil=pip&sheet={sheet}")
    sign = ".clue[aria-label='{smaller} < {larger}']"
    expect is_midway(tab, sign, smaller, larger)
    (tip, to, from) = (tip_of(tab, sign), center(tab, square_at(smaller)), center(tab, sign))
    expect tip[0] * (to.0 - from.0) + tip[1] * (to.1 - from.1) > 10.0
  }

  tab = open_tab("/?pupil=otto&sheet=1")
  expect is_midway(tab, ".clue[aria-label='A1 ○ B1']", "A1", "B1")
}

test "the highlighter covers the cited clues, and the ring is on the line's own cell" {
  set_time_limit(120s)
  tab = open_tab("/")
  tick(tab, 7)
  expect tab.texts(css(".cites")) == ["Cites row 4"]
  expect is_midway(tab, ".highlight", "A4", "D4")
  band = tab.bounding_box(css(".highlight"))
  covered =
    ["A3", "A4", "D3", "D4"].map(cell => band.overlaps(tab.bounding_box(css(square_at(cell)))))
  expect covered == [false, true, false, true]
  expect tab.count(css(".ring")) == 1 and tab.count(css("{square_at("D4")} .ring")) == 1
}

test "a number on the grid is drawn like the key that writes it" {
  tab = open_tab("/")
  tick(tab, 8)
  tab.click("Challenge it")
  expect tab.texts(css(".ink-printed:not(.blank)")) == ["2", "3", "3", "2", "4"]
  for i, cell in ["D4", "A4", "B1", "D1"] {
    key = tab.attribute(css("[aria-label='Number {i + 1}'] path"), "d")
      else panic("a key has a path")
    expect tab.attribute(css("{square_at(cell)} .numeral path"), "d") == key
  }
}

test "no two numbers are drawn alike" {
  tab = open_tab("/?pupil=otto&sheet=1")
  tab.click("Challenge it")
  shapes = List.filled_by(6, i => tab.attribute(css("[aria-label='Number {i + 1}'] path"), "d"))
  expect shapes.all(shape => shapes.count(other => other == shape) == 1)
}

test "each heading names the row or column that it stands beside" {
  set_time_limit(120s)
  tab = open_tab("/?pupil=otto&sheet=1")
  for i, letter in ["A", "B", "C", "D", "E", "F"] {
    (row, column) = (".clue[aria-label='row {i + 1}']", ".clue[aria-label='column {letter}']")
    expect tab.texts(css("{row} text")) == ["{i + 1}"]
      and tab.texts(css("{column} text")) == [letter]
    (x, y) = center(tab, square_at("{letter}{i + 1}"))
    expect (center(tab, row).1 - y).abs() < 1.0 and (center(tab, column).0 - x).abs() < 1.0
  }
}
