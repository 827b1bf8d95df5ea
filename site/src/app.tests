import test_tabs { BrowserTab, css, open_tab }
import ./player {
  board_in, catch_the_slip, enabled_controls, finish_the_grid, heading, press_each, put, score,
}

with test_tabs

test "a sheet can be marked from the keyboard" {
  tab = open_tab("/")
  press_each(tab, "right right right right right left c down 1 backspace 6 up left 4")
  expect board_in(tab, "marked") == ".... 4... .... ...."
  press_each(tab, "escape c 1 enter")
  expect heading(tab) == "Caught: a misread sign"
  press_each(tab, "enter right 1 enter left 1 enter")
  expect board_in(tab, "player") == "1... .... .... ...1" and score(tab) == "10/10"
}

test "each arrow goes through the blanks in its own direction, and wraps around" {
  (key, route) = each(
    ("right", "A1 A2 B2 C2 B3 C3 D4 A1"),
    ("left", "D4 C3 B3 C2 B2 A2 A1 D4"),
    ("down", "A1 A2 B2 B3 C2 C3 D4 A1"),
    ("up", "D4 C3 C2 B3 B2 A2 A1 D4"),
  )
  tab = open_tab("/")
  catch_the_slip(tab)
  for cell in route.split(' ') {
    tab.press(key)
    expect tab.is_focused("{cell}, blank")
  }
}

test "a penciled number can be erased, and its step withdrawn, for nothing" {
  tab = open_tab("/")
  catch_the_slip(tab)
  press_each(tab, "right 2")
  expect board_in(tab, "penciled") == "2... .... .... ...."
  tab.press("backspace")
  expect board_in(tab, "penciled") == ".... .... .... ...." and tab.is_disabled("Ink it in")
  press_each(tab, "3 escape")
  expect heading(tab) == "Finish the grid: 7 to go" and score(tab) == "10/10"
}

test "Enter on another button presses it, and doesn't hand the marks in" {
  tab = open_tab("/")
  tab.click("Challenge it")
  put(tab, "B1", 4)
  tab.press_in("Withdraw", "enter")
  expect heading(tab) == "Does line 1 of 11 follow?" and score(tab) == "10/10"
}

test "Enter held down on a blank picks it, and doesn't hand the marks in" {
  tab = open_tab("/")
  press_each(tab, "c 1 tab")
  expect tab.is_focused("A2, blank")
  tab.key_down("enter")
  tab.key_repeat("enter")
  tab.key_up("enter")
  expect tab.attribute("A2, blank", "aria-current") == "true"
  expect score(tab) == "10/10"
  tab.press("enter")
  expect score(tab) == "9/10"
}

test "holding Enter does no more than pressing it, on any control and at any stage" {
  set_time_limit(120s)
  tab = open_tab("/")
  caught = "right right right right c 1 enter"
  match each("reading", "challenging", "caught", "choosing", "drafting", "finished") {
    "reading" => tab.press("right")
    "challenging" => press_each(tab, "c 1")
    "caught" => press_each(tab, caught)
    "choosing" => press_each(tab, "{caught} enter")
    "drafting" => press_each(tab, "{caught} enter right 2")
    else => {
      catch_the_slip(tab)
      finish_the_grid(tab)
    }
  }

  controls = enabled_controls(tab)
  expect controls.size == tab.count(css("button:not([disabled]), a"))
  tab.focus(controls[each(0..controls.size)])
  tab.key_down("enter")
  pressed = (tab.screen(), tab.stored(:local, "mark-book"))
  for _ in 0..3 { tab.key_repeat("enter") }
  tab.key_up("enter")
  expect (tab.screen(), tab.stored(:local, "mark-book")) == pressed
}

test "keys don't reach the book while the help is open" {
  tab = open_tab("/")
  tab.click("How to mark")
  expect tab.count(css(".kind")) == 8
  press_each(tab, "right right escape right")
  expect heading(tab) == "Does line 2 of 11 follow?"
}

test "clicking at random never breaks the page" {
  set_time_limit(120s)
  tab = open_tab("/")
  if each(false, true) { catch_the_slip(tab) }
  tab.run_random_steps(80)
}

test "the largest grid fits a phone" {
  set_time_limit(120s)
  tab = open_tab("/?pupil=otto&sheet=60")
  tab.resize(360, 740)
  tab.click("Challenge it")
  expect not tab.overflows_horizontally(css("html"))
}
