// What happens when the saved mark book can't be read.
import test_tabs { css, open_tab, wait }
import ./player { alerts, edit_saved_book, heading, open_with, pip_1_at, tick }

with test_tabs

const message = "Your saved marking couldn't be read, so a new mark book has been started."

test "an unreadable mark book is announced until the new one is saved, and its text is kept" {
  damaged = each(
    "not a mark book",
    "",
    `{"entries":[{"sheet":{"pupil":"pip","number":1},"moves":["tick"],"sco`,
    `{"entries":[{"sheet":{"pupil":"pip","number":61},"moves":[],"score":9}]}`,
    `{"entrees":[{"sheet":{"pupil":"pip","number":1},"moves":[],"score":9}]}`,
  )
  tab = open_with(damaged)
  expect heading(tab) == "Does line 1 of 11 follow?" and alerts(tab) == [message]
  tab.reload()
  tick(tab, 1)
  expect alerts(tab) == [message]
  tab.reload()
  expect heading(tab) == "Does line 2 of 11 follow?" and alerts(tab).is_empty()
  expect tab.stored(:local, "mark-book.unread") == damaged
}

test "there's no message on a first visit, or for a mark book that can be read" {
  expect alerts(open_tab("/")).is_empty()
  readable = each(
    `{"entries":[]}`,
    `{"entries":[{"sheet":{"pupil":"pip","number":1},"moves":["tick"],"later":1}]}`,
  )
  expect alerts(open_with(readable)).is_empty()
}

test "the message stays until it's dismissed, and then stays away, even if nothing can be saved" {
  tab = open_with("not a mark book")
  tab.set_storage_full(each(false, true))
  wait(1h)
  tab.click("Homework pile")
  tab.click("Sheet 2")
  expect tab.is_visible(message)
  tab.click("Dismiss this message")
  tick(tab, 2)
  expect not tab.is_visible(message)
}

test "a mark book that's damaged while the page is open isn't replaced without a word, each time" {
  tab = open_tab("/")
  is_heard = each(true, false)
  for (damaged, key) in [("once", "mark-book.unread"), ("twice", "mark-book.unread.2")] {
    tick(tab, 1)
    expect alerts(tab).is_empty()
    tab.store(:local, "mark-book", damaged, is_heard: is_heard)
    tick(tab, 1)
    expect alerts(tab) == [message] and tab.stored(:local, key) == damaged
    tab.click("Dismiss this message")
  }
}

test "correcting a stale score doesn't replace a damaged mark book without a word" {
  tab = pip_1_at(:finished)
  tab.click("Next sheet")
  edit_saved_book(tab, book => book.entries[0].score = 5)
  tab.store(:local, "mark-book", "not a mark book", is_heard: false)
  tab.back()
  expect alerts(tab) == [message]
}

test "the message comes into view on a phone, and covers none of the book" {
  set_time_limit(120s)
  tab = open_tab("/")
  tab.resize(360, 560)
  tick(tab, 1)
  expect tab.bounding_box(css(".book")).y < 0.0
  tab.store(:local, "mark-book", "not a mark book")
  wait(1s)
  notice = tab.bounding_box(css("#unreadable_book"))
  expect -1.0 < notice.y and notice.y + notice.height <= tab.bounding_box(css(".book")).y
  expect not tab.overflows_horizontally(css("html"))
}
