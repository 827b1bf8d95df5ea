import test_tabs { css, open_tab }
import ./desk/mark_book { Entry }
import ./player {
  board_in, catch_the_slip, challenge_with, edit_saved_book, finish_the_grid, heading, ink,
  open_with, pip_1_at, play_out, put, saved_book, score, status, tick,
}
import ./rules/sheet { Pupil }

with test_tabs

test "a reload keeps each stage, and the marks that were lost" {
  tab = open_tab("/")
  challenge_with(tab, "B2", 3)
  tab.reload()
  tick(tab, 4)
  tab.reload()
  challenge_with(tab, "B2", 1)
  tab.reload()
  expect board_in(tab, "red") == ".... 41.. .2.. ...."
  tab.click("Finish the grid")
  ink(tab, "D4", 1)
  tab.reload()
  expect heading(tab) == "Finish the grid: 6 to go" and score(tab) == "9/10"
  expect board_in(tab, "player") == ".... .... .... ...1"
}

test "a reload drops marks that haven't been handed in, and returns to the first unticked line" {
  tab = open_tab("/")
  tick(tab, 4)
  for _ in 0..2 { tab.click("Previous line") }
  tab.click("Challenge it")
  put(tab, "C4", 1)
  expect heading(tab) == "What did line 3 miss?"
  expect board_in(tab, "marked") == ".... .... .... ..1."
  tab.reload()
  expect heading(tab) == "Does line 5 of 11 follow?" and score(tab) == "10/10"
  expect board_in(tab, "marked") == ".... .... .... ...."
}

test "a reload drops a step that hasn't been inked" {
  tab = pip_1_at(:choosing)
  put(tab, "A1", 1)
  expect tab.is_visible("A1, penciled 1")
  tab.reload()
  expect heading(tab) == "Caught: a misread sign" and score(tab) == "10/10"
  expect tab.is_visible("A1, blank")
}

test "the next sheet starts afresh, and the pile keeps the score" {
  tab = pip_1_at(:finished)
  tab.click("Next sheet")
  expect board_in(tab, "printed") == "1.2. 3... ...3 4..."
  tick(tab, 3)
  challenge_with(tab, "C4", 3)
  expect status(tab) == "Nothing cited stops C4 from being 3. The answer is wrong, too."
  tab.click("Homework pile")
  expect tab.texts(css(".tally")) == ["1 of 60 marked, with 1 gold star."]
  expect tab.is_visible("Sheet 2 begun")
  tab.click("Sheet 1 10/10")
  expect heading(tab) == "Marked and corrected"
}

test "marking a sheet again keeps its first score" {
  tab = open_tab("/")
  tab.click("Hint, for one mark")
  catch_the_slip(tab)
  finish_the_grid(tab)
  tab.click("Mark it again")
  tab.reload()
  expect heading(tab) == "Does line 1 of 11 follow?" and score(tab) == "10/10"
  tab.click("Homework pile")
  expect tab.is_visible("Sheet 1 9/10")
  expect tab.texts(css(".tally")) == ["1 of 60 marked, with 0 gold stars."]
  tab.click("Otto 6×6")
  expect tab.has_text(css(".tally"), "None marked yet")
}

test "a sheet has its own address, and Back returns to the one before" {
  tab = open_tab("/")
  tab.click("Homework pile")
  tab.click("Marnie 5×5")
  tab.click("Sheet 7")
  expect tab.address() == "/?pupil=marnie&sheet=7" and tab.count(css(".square")) == 25
  expect tab.texts(css(".label dd")) == ["Marnie", "7", "10/10"]
  tick(tab, 1)
  expect open_tab("/").address() == "/?pupil=marnie&sheet=7"
  tab.back()
  expect heading(tab) == "Does line 1 of 11 follow?"
}

test "two tabs on one sheet share its marking, and a tab on another sheet disturbs neither" {
  (first, second) = (open_tab("/"), open_tab("/"))
  tick(first, 2)
  tick(second, 2)
  expect heading(first) == "Does line 5 of 11 follow?"
  first.click("Challenge it")
  tick(open_tab("/?pupil=pip&sheet=3"), 1)
  expect heading(first) == "What did line 5 miss?"
  second.reload()
  expect heading(second) == "Does line 5 of 11 follow?"
}

// The first release saved this, having charged twice for B2 = 2 from row 2 and column B.
const charged_twice = `{"entries":[{"sheet":{"pupil":"pip","number":1},"moves":[`
  + `"tick","tick","tick","tick",{"challenge":[4,[{"cell":{"row":1,"column":1},"digit":1}]]},`
  + `{"write":{"cell":{"row":1,"column":1},"digit":2,`
  + `"cites":[{"house":{"row":1}},{"house":{"column":1}}]}},`
  + `{"write":{"cell":{"row":1,"column":1},"digit":2,`
  + `"cites":[{"house":{"column":1}},{"house":{"row":1}}]}}]}]}`

test "a saved game that paid twice for one step gets its mark back, and plays on undisturbed" {
  tab = open_tab("/")
  tab.store(:local, "mark-book", charged_twice)
  tab.reload()
  tab.click("Finish the grid")
  tick(open_tab("/?pupil=pip&sheet=3"), 1)
  expect heading(tab) == "Finish the grid: 7 to go" and score(tab) == "9/10"
}

test "a finished game that paid twice for one step gets its mark back in the pile too" {
  tab = open_tab("/")
  tab.store(:local, "mark-book", charged_twice)
  tab.reload()
  tab.click("Finish the grid")
  finish_the_grid(tab)

  // The first release would have kept the repeated step, and scored the game 8.
  edit_saved_book(tab, book => {
    book.entries[0].moves.insert(6, book.entries[0].moves[5])
    book.entries[0].score = 8
  })

  tab.reload()
  expect score(tab) == "9/10"
  tab.click("Homework pile")
  expect tab.is_visible("Sheet 1 9/10")
}

test "however a finished sheet is opened, the pile agrees with it, whatever score was saved" {
  tab = open_tab("/")
  tab.click("Hint, for one mark")
  catch_the_slip(tab)
  finish_the_grid(tab)
  finished = saved_book(tab).entries[0]
  tab.click("Next sheet")

  other = Entry { sheet: Sheet { pupil: :pip, number: 2 }, moves: [:tick], score: 4 }
  stale = Entry { ..finished, score: each(none, some(0), some(8), some(10)) }
  edit_saved_book(tab, book => book.entries = [other, stale])
  match each("its address", "no address", "Back", "the pile") {
    "its address" => tab.visit("/?pupil=pip&sheet=1")
    "no address" => tab.visit("/")
    "Back" => tab.back()
    else => {
      tab.click("Homework pile")
      tab.click(css(".sheets a:first-child"))
    }
  }

  expect heading(tab) == "Marked and corrected" and score(tab) == "9/10"
  tab.click("Homework pile")
  expect tab.texts(css(".sheets .marked small")) == ["9/10", "4/10"]
  expect saved_book(tab).entries == [other, finished]
}

test "the page plays on when what's saved is damaged, or nothing can be saved" {
  tab = open_tab("/")
  tab.store(:local, "mark-book", "not a mark book")
  tab.reload()
  tab.set_storage_full(true)
  catch_the_slip(tab)
  expect heading(tab) == "Finish the grid: 7 to go"
}

test "Next sheet goes from Otto to Vera, and from Vera to Pip" {
  set_time_limit(120s)
  (pupil, next) = each((Pupil.otto, "Vera"), (Pupil.vera, "Pip"))
  tab = open_tab("/?pupil={pupil.name}&sheet=60")
  expect tab.texts(css(".label dd")) == [pupil.title, "60", "10/10"]
  play_out(tab, homework_for(Sheet { pupil, number: 60 }))
  tab.click("Next sheet")
  expect tab.texts(css(".label dd")) == [next, "1", "10/10"]
}

test "a mark book from before Vera keeps its scores, and all four pupils fit a phone's pile" {
  set_time_limit(120s)
  tab = open_with(`{"entries":[{"sheet":{"pupil":"pip","number":1},"moves":[],"score":9}]}`)
  tab.resize(390, 800)
  tab.click("Homework pile")
  expect tab.is_visible("Sheet 1 9/10")
  pile = tab.bounding_box(css(".popup"))
  for pupil in ["Pip 4×4", "Marnie 5×5", "Otto 6×6", "Vera 5×5"] {
    box = tab.bounding_box(pupil)
    expect pile.x <= box.x and box.x + box.width <= min(pile.x + pile.width, 390.0)
    tab.click(pupil)
    expect tab.attribute(pupil, "aria-selected") == "true"
  }

  expect not tab.overflows_horizontally(css(".pupils"))
    and tab.has_text(css(".tally"), "None marked yet")
  tab.click("Sheet 7")
  expect tab.address() == "/?pupil=vera&sheet=7" and tab.count(css(".chatter .pupil-vera")) == 1
  expect tab.has_text(css(".chatter"), "I've considered every case.")
}
