// What the pupil says. Until the slip is caught, nothing here depends on where it is.
import ./desk { Desk }

pub type Mood = eager | wary | smug | sheepish | delighted

pub data Remark { mood: Mood, words: Text }

const patter: List<Text> = [
  "I'm quite proud of this one.",
  "I did this bit on the bus.",
  "I checked this one twice. Well, once.",
  "It's obvious, really.",
  "You're reading very slowly.",
  "That smudge is jam. Please ignore it.",
  "My sister got the same, so it must be right.",
]

pub fn remark_on(desk: Desk) -> Remark {
  (mood, words) = reaction(desk)
  Remark { mood, words }
}

fn reaction(desk: Desk) -> (Mood, Text) {
  marking = desk.marking
  is_last_line = desk.line == marking.homework.working.lines.size - 1
  match desk.stage {
    :reading if desk.line == 0 => (:eager, "Here's my homework. I gave a reason for every number!")
    :reading if is_last_line and marking.homework.working.end().is_full() =>
      (:smug, "And it all fits. Full marks, then?")
    :reading if is_last_line => (:wary, "Then I got stuck. I think the puzzle's broken.")
    :reading => (:eager, patter[(desk.line - 1) % patter.size])
    :challenging(_) if desk.is_setback() => (:smug, "I don't think that works, actually.")
    :challenging(_) => (:wary, "Oh? What else could it be?")
    :caught(_) if marking.homework.is_lucky() =>
      (:sheepish, "But I got the right answer… Oh. I see.")
    :caught(_) => (:sheepish, "Oh. So that's why the rest wouldn't come out.")
    :drafting(_) if desk.is_setback() => (:smug, "Ooh, can I borrow the red pen?")
    :choosing | :drafting(_) if marking.correction.steps.is_empty() =>
      (:wary, "Go on, then. I'll be checking yours.")
    :choosing | :drafting(_) => (:eager, "All right, that follows. What's next?")
    :finished if marking.score() >= 7 => (:delighted, "So that's how it's done! Can I copy it out?")
    :finished => (:smug, "It's harder than it looks, isn't it?")
  }
}
