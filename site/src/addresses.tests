// Which sheet an address opens, and what's said if it names none.
import test_tabs { BrowserTab, css, open_tab, wait }
import ./player { alerts, heading, pip_1_at, tick }

with test_tabs

const message = "That address named no sheet. This is Marnie's sheet 8."

fn after_marnie_8(address: Str) -> BrowserTab {
  tab = open_tab("/?pupil=marnie&sheet=8")
  tick(tab, 2)
  tab.visit(address)
  tab
}

fn sheet_shown(tab: BrowserTab) -> Text { tab.texts(css(".label dd:not(.score)")).join(" ") }

test "capitals in a pupil's name don't matter, and an address needn't give a sheet at all" {
  (address, sheet) =
    each(("/?pupil=Vera&sheet=5", "Vera 5"), ("/", "Marnie 8"), ("/?from=club", "Marnie 8"))
  tab = after_marnie_8(address)
  expect sheet_shown(tab) == sheet and alerts(tab).is_empty()
}

test "capitals elsewhere in an address aren't forgiven, so it gives neither a pupil nor a sheet" {
  tab = after_marnie_8("/?Pupil=vera&Sheet=5")
  expect sheet_shown(tab) == "Marnie 8" and alerts(tab).is_empty()
}

test "a mistyped address opens the last sheet as it was left, and says so until another is opened" {
  tab = after_marnie_8(
    each("/?pupil=vera&sheet=61", "/?pupil=vera&sheet=5.", "/?pupil=verra&sheet=5", "/?pupil=vera")
  )
  expect sheet_shown(tab) == "Marnie 8" and heading(tab).starts_with("Does line 3 of")
  expect alerts(tab) == [message]
  tick(tab, 1)
  expect alerts(tab) == [message]
  tab.click("Homework pile")
  tab.click("Pip 4×4")
  tab.click("Sheet 1")
  expect sheet_shown(tab) == "Pip 1" and alerts(tab).is_empty()
}

test "until a sheet has been worked on, a mistyped address opens Pip 1, and says so" {
  tab = open_tab(each("/?pupil=otto&sheet=61", "/?pupil=nobody&sheet=2", "/?sheet=x"))
  expect tab.address() == "/?pupil=pip&sheet=1"
  expect alerts(tab) == ["That address named no sheet. This is Pip's sheet 1."]
}

// Each part of an address comes with what it names, if anything.
test "an address with a pupil or a sheet opens just what it names, or says that it names none" {
  set_time_limit(120s)
  (pupil, name) = each(
    ("", none),
    ("&pupil=pip", some("Pip")),
    ("&pupil=oTTO", some("Otto")),
    ("&pupil=", none),
    ("&pupil=ver", none),
    ("&pupil=vera%20", none),
  )
  (sheet, number) = each(
    ("", none),
    ("&sheet=1", some(1)),
    ("&sheet=60", some(60)),
    ("&sheet=", none),
    ("&sheet=0", none),
    ("&sheet=5th", none),
    ("&sheet=99999999999999999999", none),
  )
  tab = after_marnie_8("/?from=club{sheet}{pupil}")
  if name is some(title) and number is some(n) {
    expect sheet_shown(tab) == "{title} {n}" and alerts(tab).is_empty()
  } else {
    expect sheet_shown(tab) == "Marnie 8" and tab.address() == "/?pupil=marnie&sheet=8"
    expect alerts(tab).has(message) == (pupil != "" or sheet != "")
  }
}

test "the message stays until it's dismissed or the page is reloaded, and Back doesn't revive it" {
  tab = after_marnie_8("/?pupil=vera")
  wait(1h)
  tab.click("Homework pile")
  tab.click("Sheet 8 begun")
  expect alerts(tab) == [message]
  match each("dismiss", "reload", "leave and go back") {
    "dismiss" => tab.click("Dismiss the message about the address")
    "reload" => tab.reload()
    else => {
      tab.click("Homework pile")
      tab.click("Sheet 9")
      tab.back()
    }
  }

  tick(tab, 1)
  expect sheet_shown(tab) == "Marnie 8" and alerts(tab).is_empty()
}

test "the message and the one about an unreadable mark book both show, and are dismissed apart" {
  loss = "Your saved marking couldn't be read, so a new mark book has been started."
  bad_address = "That address named no sheet. This is Pip's sheet 1."
  tab = open_tab("/")
  tab.store(:local, "mark-book", "not a mark book")
  tab.visit("/?pupil=verra&sheet=5")
  expect alerts(tab) == [loss, bad_address]
  (button, left) =
    each(("Dismiss this message", bad_address), ("Dismiss the message about the address", loss))
  tab.click(button)
  expect alerts(tab) == [left]
}

// A caught or finished sheet gives the focus to a button far down the page.
test "the message is in view on a small screen, at whatever stage the sheet opens" {
  set_time_limit(120s)
  tab = pip_1_at(each(:last_line, :caught, :finished))
  (width, height) = each((360, 560), (844, 390))
  tab.resize(width, height)
  tab.visit("/?pupil=vera")
  wait(1s)
  notice = tab.bounding_box(css("#mistyped_address"))
  expect -1.0 < notice.y and notice.y + notice.height <= tab.bounding_box(css(".book")).y
  expect not tab.overflows_horizontally(css("html"))
}
