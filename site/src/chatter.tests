// What the pupil says on the page.
import test_tabs { BrowserTab, css, open_tab }
import ./player { challenge_with, finish_with_hints, heading, pip_1_at, put, score, tick }

with test_tabs

fn chatter(tab: BrowserTab) -> Text { tab.texts(css(".chatter p")).join("") }

test "at the last line, the pupil says whether the grid came out" {
  (pupil, number, line, words) = each(
    ("pip", 1, 11, "Pip says: And it all fits. Full marks, then?"),
    ("pip", 2, 9, "Pip says: Then I got stuck. I think the puzzle's broken."),
    (
      "vera",
      2,
      15,
      "Vera says: Here it jams. Either I'm wrong or the puzzle is, so it's the puzzle.",
    ),
  )
  tab = open_tab("/?pupil={pupil}&sheet={number}")
  tick(tab, line - 1)
  expect heading(tab) == "Does line {line} of {line} follow?" and chatter(tab) == words
}

test "the pupil gloats over a failed challenge, and blushes at a good one" {
  tab = open_tab("/")
  tick(tab, 4)
  challenge_with(tab, "B2", 3)
  expect tab.count(css(".chatter .mood-smug")) == 1
  put(tab, "B2", 1)
  tab.click("Make my case")
  expect tab.count(css(".chatter .mood-sheepish")) == 1
  expect tab.has_text(css(".chatter"), "But I got the right answer")
}

test "Pip's last word is kind from 7 marks up" {
  (hints, marks, words) = each(
    (3, "7/10", "Pip says: So that's how it's done! Can I copy it out?"),
    (4, "6/10", "Pip says: It's harder than it looks, isn't it?"),
  )
  tab = pip_1_at(:choosing)
  finish_with_hints(tab, hints)
  expect score(tab) == marks and chatter(tab) == words
}
