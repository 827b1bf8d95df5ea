// Whatever the rules would accept, a player can really do at the desk. The page calls nothing here.
// Each function presses what a player would, and is proved always to get there.
import ../rules/grid { Mark }
import ../rules/search { is_blank_under }
import ../rules/step { Step }
import ./desk { Desk }

pub fn can_reach_line(take desk: Desk, line: Int) -> Bool {
  proved require desk.stage is :reading and 0 <= line < desk.marking.homework.working.lines.size
  claim result

  while desk.line < line {
    decreases line - desk.line

    desk.act(:tick)
  }

  desk.act(:turn_to(line))
  desk.stage is :reading and desk.line == line
}

// The marks may be a whole counterexample, or any part of one that rules the answer out.
pub fn can_mark_counterexample(take desk: Desk, marks: [Mark]) -> Bool {
  proved require desk.stage is :reading and desk.marking.will_uphold(desk.line, marks)
  proved require not marks.is_empty()
  proved require every mark in marks {
    is_blank_under(mark.cell, desk.marking.homework.working.before(desk.line), desk.step().cites)
  }

  claim result

  desk.act(:challenge)
  for i, mark in marks {
    invariant desk.stage is :challenging(attempt)
      and attempt.marks == marks[..i]
      and attempt.verdict is none
    invariant identical(desk.marking, old desk.marking) and desk.line == old desk.line

    desk.act(:select(mark.cell))
    desk.act(:enter(mark.digit))
  }

  desk.act(:submit)
  desk.stage is :caught(_)
}

pub fn can_ink_sound_step(take desk: Desk, step: Step) -> Bool {
  proved require desk.stage is :choosing and desk.marking.will_accept(step)
  proved require every i, clue in step.cites { not step.cites[..i].has(clue) }
  claim result

  // The cell's own row and column start out cited, so these two presses drop them.
  desk.act(:select(step.cell))
  desk.act(:cite(:house(:row(step.cell.row))))
  desk.act(:cite(:house(:column(step.cell.column))))
  for i, clue in step.cites {
    invariant desk.stage is :drafting(draft)
      and draft.cell == step.cell
      and draft.cites == step.cites[..i]
    invariant identical(desk.marking, old desk.marking)

    desk.act(:cite(clue))
  }

  desk.act(:enter(step.digit))
  prove desk.stage is :drafting(draft) and draft.ready_step() == step
  prove desk.marking.will_accept(step)
  desk.act(:submit)
  desk.marking.correction.grid.at(step.cell) == step.digit
}

// Nobody gets stuck: a hint always sets up a step that needs only the right number.
pub fn can_follow_hint(take desk: Desk) -> Bool {
  proved require desk.stage is :choosing | :drafting(_)
  claim result

  step = desk.marking.correction.suggestion() else return false
  was_blank = desk.marking.correction.grid.is_blank(step.cell)
  desk.act(:hint)
  desk.act(:enter(step.digit))
  prove desk.stage is :drafting(draft) and draft.ready_step() == step
  prove desk.marking.will_accept(step)
  prove desk.stage is :drafting(draft)
    and draft.ready_step() is some(ready)
    and desk.marking.will_accept(ready)
  desk.act(:submit)
  was_blank and desk.marking.correction.grid.at(step.cell) == step.digit
}
