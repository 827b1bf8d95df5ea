// What the pupil says. Until the slip is caught, nothing here depends on where it is.
import ../rules/sheet { Pupil }
import ./desk { Desk }

pub type Mood = eager | wary | smug | sheepish | delighted

pub data Remark { mood: Mood, words: Text }

const patter: List<Text> = [
  "I'm quite proud of this one.",
  "I did this bit on the bus.",
  "I checked this one twice. Well, once.",
  "It's obvious, really.",
  "You're reading very slowly.",
  "That smudge is jam. Please ignore it.",
  "My sister got the same, so it must be right.",
]

const veras_patter: List<Text> = [
  "I put it to you that this one is watertight.",
  "I argued this with the cat. I won.",
  "Take your time. The last marker needed a lie-down.",
  "I'm captain of the debating team. I just mention it.",
  "Suppose I'm right. Well, there you are.",
  "I wore out an eraser on this page.",
  "No objections? Then I'll go on.",
]

pub fn remark_on(desk: Desk, pupil: Pupil) -> Remark {
  (mood, usual, veras) = reaction(desk)
  Remark { mood, words: if pupil == :vera { veras } else { usual } }
}

// The mood, what most pupils say, and what Vera says.
fn reaction(desk: Desk) -> (Mood, Text, Text) {
  marking = desk.marking
  is_last_line = desk.line == marking.homework.working.lines.size - 1
  match desk.stage {
    :reading if desk.line == 0 => (
      :eager,
      "Here's my homework. I gave a reason for every number!",
      "Here's my homework. I've considered every case.",
    )
    :reading if is_last_line and marking.homework.working.end().is_full() =>
      (:smug, "And it all fits. Full marks, then?", "And it all fits. I rest my case.")
    :reading if is_last_line => (
      :wary,
      "Then I got stuck. I think the puzzle's broken.",
      "Here it jams. Either I'm wrong or the puzzle is, so it's the puzzle.",
    )
    :reading => (
      :eager,
      patter[(desk.line - 1) % patter.size],
      veras_patter[(desk.line - 1) % veras_patter.size],
    )
    :challenging(_) if desk.is_setback() =>
      (:smug, "I don't think that works, actually.", "Objection overruled.")
    :challenging(_) =>
      (:wary, "Oh? What else could it be?", "An objection? Let's see your evidence.")
    :caught(_) if marking.homework.is_lucky() => (
      :sheepish,
      "But I got the right answer… Oh. I see.",
      "The conclusion stands! The argument… doesn't.",
    )
    :caught(_) => (
      :sheepish,
      "Oh. So that's why the rest wouldn't come out.",
      "Ah. I withdraw my remarks about the puzzle.",
    )
    :drafting(_) if desk.is_setback() =>
      (:smug, "Ooh, can I borrow the red pen?", "Objection! You've missed a case.")
    :choosing | :drafting(_) if marking.correction.steps.is_empty() =>
      (:wary, "Go on, then. I'll be checking yours.", "Your turn. I shall be cross-examining.")
    :choosing | :drafting(_) =>
      (:eager, "All right, that follows. What's next?", "I'll allow it. Proceed.")
    :finished if marking.score() >= 7 => (
      :delighted,
      "So that's how it's done! Can I copy it out?",
      "Well argued! Would you join the debating team?",
    )
    :finished =>
      (:smug, "It's harder than it looks, isn't it?", "Case closed, though not without a struggle.")
  }
}
