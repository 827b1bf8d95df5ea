// What the pupil says. Until the slip is caught, nothing here depends on where it is.
import ../rules/sheet { Pupil }
import ./desk { Desk }

pub type Mood = eager | wary | smug | sheepish | delighted

pub data Remark { mood: Mood, words: Text }

pub fn remark_on(desk: Desk, pupil: Pupil) -> Remark {
  occasion = occasion_of(desk)
  words = match pupil {
    :pip | :marnie | :otto => usual_words(occasion, desk.line)
    :vera => veras_words(occasion, desk.line)
  }

  Remark { mood: occasion.mood, words }
}

table Occasion     | mood: Mood {
  first_line       | :eager
  solved           | :smug
  stuck            | :wary
  middle_line      | :eager
  failed_challenge | :smug
  challenged       | :wary
  caught_lucky     | :sheepish
  caught_wrong     | :sheepish
  refused_step     | :smug
  first_step       | :wary
  later_step       | :eager
  high_score       | :delighted
  low_score        | :smug
}

fn occasion_of(desk: Desk) -> Occasion {
  marking = desk.marking
  is_last_line = desk.line == marking.homework.working.lines.size - 1
  match desk.stage {
    :reading if desk.line == 0 => :first_line
    :reading if is_last_line and marking.homework.working.end().is_full() => :solved
    :reading if is_last_line => :stuck
    :reading => :middle_line
    :challenging(_) if desk.is_setback() => :failed_challenge
    :challenging(_) => :challenged
    :caught(_) if marking.homework.is_lucky() => :caught_lucky
    :caught(_) => :caught_wrong
    :drafting(_) if desk.is_setback() => :refused_step
    :choosing | :drafting(_) if marking.correction.steps.is_empty() => :first_step
    :choosing | :drafting(_) => :later_step
    :finished if marking.score() >= 7 => :high_score
    :finished => :low_score
  }
}

fn usual_words(occasion: Occasion, line: Int) -> Str {
  match occasion {
    :first_line => "Here's my homework. I gave a reason for every number!"
    :solved => "And it all fits. Full marks, then?"
    :stuck => "Then I got stuck. I think the puzzle's broken."
    :middle_line => patter[(line - 1) % patter.size]
    :failed_challenge => "I don't think that works, actually."
    :challenged => "Oh? What else could it be?"
    :caught_lucky => "But I got the right answer… Oh. I see."
    :caught_wrong => "Oh. So that's why the rest wouldn't come out."
    :refused_step => "Ooh, can I borrow the red pen?"
    :first_step => "Go on, then. I'll be checking yours."
    :later_step => "All right, that follows. What's next?"
    :high_score => "So that's how it's done! Can I copy it out?"
    :low_score => "It's harder than it looks, isn't it?"
  }
}

const patter: List<Text> = [
  "I'm quite proud of this one.",
  "I did this bit on the bus.",
  "I checked this one twice. Well, once.",
  "It's obvious, really.",
  "You're reading very slowly.",
  "That smudge is jam. Please ignore it.",
  "My sister got the same, so it must be right.",
]

fn veras_words(occasion: Occasion, line: Int) -> Str {
  match occasion {
    :first_line => "Here's my homework. I've considered every case."
    :solved => "And it all fits. I rest my case."
    :stuck => "Here it jams. Either I'm wrong or the puzzle is, so it's the puzzle."
    :middle_line => veras_patter[(line - 1) % veras_patter.size]
    :failed_challenge => "Objection overruled."
    :challenged => "An objection? Let's see your evidence."
    :caught_lucky => "The conclusion stands! The argument… doesn't."
    :caught_wrong => "Ah. I withdraw my remarks about the puzzle."
    :refused_step => "Objection! You've missed a case."
    :first_step => "Your turn. I shall be cross-examining."
    :later_step => "I'll allow it. Proceed."
    :high_score => "Well argued! Would you join the debating team?"
    :low_score => "Case closed, though not without a struggle."
  }
}

const veras_patter: List<Text> = [
  "I put it to you that this one is watertight.",
  "I argued this with the cat. I won.",
  "Take your time. The last marker needed a lie-down.",
  "I'm captain of the debating team. I just mention it.",
  "Suppose I'm right. Well, there you are.",
  "I wore out an eraser on this page.",
  "No objections? Then I'll go on.",
]
