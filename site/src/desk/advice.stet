// What the sticky note says.
import ../rules/clue { Clue }
import ../rules/grid { Grid }
import ../rules/homework { Homework }
import ../rules/lists { have_same_items }
import ../rules/marking { full_marks }
import ../rules/search { is_completion, suppose }
import ../rules/step { Step, answer_is_possible, max_cites }
import ../rules/wording { listed, named, wording_of }
import ./attempt { Attempt }
import ./desk { Desk }
import ./draft { Draft }
import ./jottings { jottings_after }

pub fn heading(desk: Desk) -> Text {
  homework = desk.marking.homework
  match desk.stage {
    :reading => "Does line {desk.line + 1} of {homework.working.lines.size} follow?"
    :challenging(_) => "What did line {desk.line + 1} miss?"
    :caught(_) => "Caught: {homework.slip.kind.label}"
    :choosing => "Finish the grid: {desk.marking.correction.grid.blanks().size} to go"
    :drafting(draft) => "What goes in {draft.cell.label()}, and why?"
    :finished => "Marked and corrected"
  }
}

// The step's clues can all be obeyed with the player's own number in its cell.
spec fn allows_own_number(draft: Draft, grid: Grid) -> Bool {
  any filling: Grid {
    is_completion(filling, grid, draft.cites) and filling.at(draft.cell) == draft.digit
  }
}

pub fn guidance(desk: Desk) -> Text {
  // A refused step is told "also" if its clues allow its number, and "rule out" if they don't.
  claim if desk.stage is :drafting(draft) and draft.red_numbers is not none {
    if allows_own_number(draft, desk.marking.correction.grid) {
      result.starts_with("That doesn't follow: your clues also allow ")
    } else {
      result.starts_with("That doesn't follow: your clues rule out ")
    }
  }

  homework = desk.marking.homework
  match desk.stage {
    :reading if desk.sentence is not none =>
      "Does this sentence follow from the highlighted clues, the grid and the sentences before it? "
        + "The pencil only shows what's been said."
    :reading if desk.marking.ticked == homework.working.lines.size =>
      "You've ticked every line, but one of them doesn't follow. Go back and look again."
    :reading =>
      "Use only the highlighted clues and the numbers already there. One line doesn't follow, "
        + "though its answer may be right."
    :challenging(attempt) => on_attempt(attempt, desk.step())
    :caught(_) => "{diagnosis(homework)} {luck(homework)}"
    :choosing => "Pick any blank that you can prove. Your steps have to follow, too."
    :drafting(draft) => on_draft(draft, desk.marking.correction.grid)
    :finished => "Line {desk.line + 1} had {homework.slip.kind.label}. Now every number is earned."
  }
}

// What a screen reader is told at each step through a long line.
pub fn narration(desk: Desk) -> Text {
  at = desk.sentence else return ""
  words = wording_of(desk.marking.homework.working.lines[desk.line])
  jotted = jottings_after(desk.sentences()[..at + 1])
    .map(jotting => "{jotting.cell.label()} is {listed(jotting.digits, "or")}")
  "Sentence {at + 1} of {words.size}: {words[at]} In pencil: {jotted.join(", and ")}."
}

pub fn on_practice(desk: Desk, standing_score: Int) -> Text {
  stands = "Your first score, {standing_score}/{full_marks}, stands."
  if desk.stage is not :finished { return "This is practice. {stands}" }
  "This was practice, and you scored {desk.marking.score()}. {stands}"
}

pub fn hint(desk: Desk) -> Text? {
  marking = desk.marking
  match desk.stage {
    :reading | :challenging(_) => slip_hint(marking.homework, marking.slip_hints)
    :drafting(draft) => {
      step = try marking.step_hints.last()
      if step.cell != draft.cell or not have_same_items(step.cites, draft.cites) { return none }
      "What's highlighted is enough to settle {step.cell.label()}."
    }
    else => none
  }
}

fn slip_hint(homework: Homework, hints_taken: Int) -> Text? {
  (slip, line) = (homework.slip, homework.slip_at + 1)
  match hints_taken {
    0 => none
    1 => "Look out for {slip.kind.label}."
    2 => "Line {line} has {slip.kind.label}."
    else => "Challenge line {line}, and mark a {slip.missed.digit} in {slip.missed.cell.label()}."
  }
}

// A failed challenge is told only what's wrong with its marks, and not whether the line is sound.
fn on_attempt(attempt: Attempt, step: Step) -> Text {
  cell = step.cell.label()
  match attempt.verdict {
    some(:breaks(clue)) => "That's no counterexample: {breach(clue)}."
    some(:dead_end) =>
      "That's no counterexample: the other highlighted blanks can't then be filled without "
        + "breaking a cited clue."
    some(:inconclusive) =>
      "Your marks obey the cited clues and cost nothing, but {cell} could still be {step.digit}. "
        + "Add or change a mark to rule that out."
    else => "Show that {cell} needn't be {step.digit}. Mark another number there, or put the "
      + "{step.digit} somewhere else, without breaking a highlighted clue."
  }
}

fn on_draft(draft: Draft, grid: Grid) -> Text {
  if draft.digit is some(own) and draft.red_numbers?.at(draft.cell) is some(red) {
    cell = draft.cell.label()
    allowed = "allow {cell} = {red}, as shown in red. No other clue counts."
    if answer_is_possible(grid, Step { cell: draft.cell, digit: own, cites: draft.cites }) {
      "That doesn't follow: your clues also {allowed} Cite others, or think again."
    } else {
      "That doesn't follow: your clues rule out {cell} = {own}, and {allowed} Think again."
    }
  } else if draft.cites.size == max_cites {
    "A step can cite only {max_cites} clues. Drop one to cite another."
  } else {
    "Choose its number, and cite the clues that force it. Press any heading, sign or dot on the "
      + "grid to cite it."
  }
}

fn breach(clue: Clue) -> Text {
  match clue {
    :house(house) => "{house.label()} would have a number twice"
    :sign(smaller, larger) => "{smaller.label()} has to be less than {larger.label()}"
    :dot(a, b) => "{a.label()} and {b.label()} have to be one apart"
  }
}

fn diagnosis(homework: Homework) -> Text {
  slip = homework.slip
  (cell, missed) = (slip.missed.cell.label(), slip.missed.digit)
  match slip.kind {
    :overlooked_number => "Nothing cited stops {cell} from being {missed}."
    :overlooked_place => "Nothing cited keeps the {missed} out of {cell}."
    :reversed_implication =>
      "The “if” runs backward: a {slip.argument.step.digit} would fit the clue, "
        + "but so could a {missed}."
    :misread_sign => "The sign points the other way, so {cell} could be {missed}."
    :imagined_number => "The {missed} that's meant to block {cell} isn't there."
    :unforced_step | :missed_case | :false_pair => false_sentence(homework)
  }
}

fn false_sentence(homework: Homework) -> Text {
  flaw = homework.flaw else panic("a long slip has a false sentence")
  argument = homework.working.lines[homework.slip_at]
  sentence = argument.sentences()[flaw.at]
  other = flaw.exception.at(sentence.cell) else panic("an exception fills the sentence's cell")
  ordinal = ["first", "second", "third", "fourth", "fifth", "sixth"][flaw.at]
  case = sentence.supposed.map(mark => "with a {mark.digit} in {mark.cell.label()}, ") else ""
  leave = if sentence.names.size == 1 { "leaves" } else { "leave" }
  "The {ordinal} sentence fails: {case}{named(sentence.names, argument.step.cites)} also {leave} "
    + "{other} for {sentence.cell.label()}."
}

fn luck(homework: Homework) -> Str {
  if homework.is_lucky() {
    "The answer happens to be right, but it wasn't earned."
  } else {
    "The answer is wrong, too."
  }
}
