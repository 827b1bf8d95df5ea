// What the player is in the middle of. Unlike the marking, none of this is saved or scored.
import ../rules/clue { Clue }
import ../rules/grid { Cell, Digit, Grid, Side }
import ../rules/homework { cited_blanks_are_on_the_grid }
import ../rules/marking { Marking, most_slip_hints }
import ../rules/marks { are_on_separate_blanks }
import ../rules/repeats { is_tidiest, tidiest_counterexample }
import ../rules/search { blanks_under, is_blank_under }
import ../rules/sentence { Sentence }
import ../rules/step { Step }
import ./attempt { Attempt }
import ./draft { Draft }

pub type Stage =
  | reading
  | challenging(Attempt)
  | caught(red_numbers: Grid)
  // The player is finishing the grid, and has yet to pick a cell.
  | choosing
  | drafting(Draft)
  | finished

pub type Desk {
  pub readonly marking: Marking,
  pub readonly stage: Stage,
  // The pupil's line that's being looked at.
  pub readonly line: Int,
  // Which of that line's sentences is being thought through, if any.
  pub readonly sentence: Int? = none,
}
  claim 0 <= @line <= @marking.ticked and @line < @marking.homework.working.lines.size
  // A line is thought through only while it's read, when nothing can be handed in.
  claim if @sentence is some(at) {
    @stage is :reading and 0 <= at < @marking.homework.working.sentences(@line).size
  }
  // The stage keeps step with the marking.
  claim (@stage is :reading | :challenging(_)) == (@marking.red_numbers is none)
  claim (@stage is :finished) == @marking.is_finished()
  claim if @marking.is_caught() { @line == @marking.homework.slip_at }
  claim if @stage is :caught(filling) { @marking.red_numbers == filling }
  // A challenge opens every blank that the line's clues touch, and no other cell.
  claim if @stage is :challenging(attempt) {
    suits(attempt, @marking.homework.working.before(@line), @marking.homework.working.step(@line))
  }
  claim if @stage is :drafting(draft) { is_drafted_on(draft, @marking.correction.grid) }

spec fn suits(attempt: Attempt, grid: Grid, step: Step) -> Bool {
  (every cell: Cell {
    attempt.open.has(cell) == is_blank_under(cell, grid, step.cites)
  })
    and (every cell in attempt.open { grid.has(cell) })
    and grid.has(attempt.cursor)
    and grid.is_blank(attempt.cursor)
    and are_on_separate_blanks(grid, attempt.marks)
    and attempt.verdict is not some(:upheld)
}

spec fn is_drafted_on(draft: Draft, grid: Grid) -> Bool {
  grid.has(draft.cell)
    and grid.is_blank(draft.cell)
    and (draft.digit else 1) <= grid.side
    and draft.cites.size <= 5
    and if draft.red_numbers is some(filling) {
      draft.digit is some(digit)
        and is_tidiest(filling, grid, Step { cell: draft.cell, digit, cites: draft.cites })
    }
}

pub fn Desk.new(marking: Marking) -> Desk {
  claim identical(result.marking, marking)

  filling = marking.red_numbers
    else return Desk { marking, stage: :reading, line: marking.last_line_read() }
  stage = if marking.correction.steps.is_empty() {
    Stage.caught(filling)
  } else {
    between_steps(marking)
  }

  Desk { marking, stage, line: marking.homework.slip_at }
}

pub fn Desk.step(self) -> read Step { @marking.homework.working.step(@line) }

pub fn Desk.sentences(self) -> List<Sentence> { @marking.homework.working.sentences(@line) }

pub fn Desk.side(self) -> Side { @marking.homework.printed().side }

// The blank that a number would go in. There is one while marks or a step are being written.
pub fn Desk.cursor(self) -> Cell? {
  match @stage {
    :challenging(attempt) => attempt.cursor
    :drafting(draft) => draft.cell
    else => none
  }
}

// Whether the player's last try has just been shown to be wrong.
pub fn Desk.is_setback(self) -> Bool {
  match @stage {
    :challenging(attempt) => attempt.verdict is some(:breaks(_) | :dead_end)
    :drafting(draft) => draft.red_numbers is not none
    else => false
  }
}

pub type Action =
  | tick
  | back
  | turn_to(Int)
  | next_sentence
  | previous_sentence
  | challenge
  | withdraw
  | select(Cell)
  | enter(Digit)
  | erase
  | cite(Clue)
  | submit
  | hint
  | start_over

// What the rules make of the marks or the step on the desk, unless those have just been judged.
spec fn handed_in(desk: Desk) -> Marking {
  var marking = desk.marking
  match desk.stage {
    :challenging(attempt) if attempt.verdict is none and attempt.marks.size > 0 =>
      _ = marking.challenge(desk.line, attempt.marks)
    :drafting(draft) if draft.red_numbers is none and draft.digit is some(digit) =>
      _ = marking.write(Step { cell: draft.cell, digit, cites: draft.cites })
    else => {}
  }

  marking
}

spec fn hinted(desk: Desk) -> Marking {
  var marking = desk.marking
  if desk.stage is not :caught(_) | :finished { marking.hint() }
  marking
}

// An action that makes no sense at this stage does nothing.
pub fn Desk.act(edit self, action: Action) {
  claim identical(@marking.homework, old @marking.homework)

  // Only handing something in or asking for a hint can cost a mark, and none comes back until a
  // finished sheet is begun again.
  spec lost_before = old @marking.marks_lost()
  claim match action {
    :start_over if old @stage is :finished => @marking.moves.is_empty()
    :submit | :hint => lost_before <= @marking.marks_lost() <= lost_before + 1
    else => @marking.marks_lost() == lost_before
  }

  // The desk judges nothing and waives nothing itself, so what's claimed of a Marking holds here.
  claim match action {
    :submit => identical(@marking, handed_in(old self))
    :hint => identical(@marking, hinted(old self))
    :start_over if old @stage is :finished => identical(@marking, Marking(@marking.homework))
    :tick => identical(@marking.correction, old @marking.correction)
      and @marking.red_numbers == old @marking.red_numbers
    else => identical(@marking, old @marking)
  }

  // Nobody pays for a mistake without being shown it.
  claim if action == :submit and @marking.marks_lost() > lost_before { @is_setback() }

  // Thinking a line through changes nothing else, and none of it carries into a challenge or onto
  // another line.
  claim if action is :next_sentence | :previous_sentence {
    identical(self, Desk { ..old self, sentence: @sentence })
  }

  claim if old @stage is :reading and @stage is :challenging(attempt) { attempt.marks.is_empty() }
  claim if @line != old @line { @sentence is none }

  // The page saves when the number of moves changes.
  claim if @marking.moves.size == old @marking.moves.size { identical(@marking, old @marking) }

  if action is :enter(digit) and digit > @side() { return }
  if action == :hint { return @take_hint() }
  match copy @stage {
    :reading => @act_on_reading(action)
    :challenging(attempt) => @stage = after_challenging(edit @marking, @line, attempt, action)
    :caught(_) => if action == :submit { @stage = :choosing }
    :choosing => if action is :select(cell) and is_open(@marking, cell) {
      @stage = :drafting(Draft(cell))
    }
    :drafting(draft) => @stage = after_drafting(edit @marking, draft, action)
    :finished => if action == :start_over { self = Desk(Marking(@marking.homework)) }
  }
}

pub fn Desk.has_hint(self) -> Bool {
  match @stage {
    :reading | :challenging(_) => @marking.slip_hints < most_slip_hints
    :choosing | :drafting(_) => true
    :caught(_) | :finished => false
  }
}

// A hint about the grid picks a cell and cites its clues, and leaves the number to the player.
fn Desk.take_hint(edit self) {
  if not @has_hint() { return }
  @marking.hint()
  if @marking.is_caught() and @marking.correction.suggestion() is some(step) {
    @stage = :drafting(Draft { cell: step.cell, cites: step.cites })
  }
}

fn Desk.act_on_reading(edit self, action: Action) {
  proved require @stage is :reading

  match action {
    :tick => {
      @sentence = none
      if @line == @marking.ticked { @marking.tick() }
      @turn_to(@line + 1)
    }
    :back => @turn_to(@line - 1)
    :turn_to(line) => @turn_to(line)
    :next_sentence => {
      next = (@sentence else -1) + 1
      if next < @sentences().size { @sentence = next }
    }
    :previous_sentence => @sentence = if @sentence is some(at) and at > 0 { at - 1 } else { none }
    :challenge => {
      @sentence = none
      open = blanks_under(@marking.homework.working.before(@line), @step().cites)
      proof cited_blanks_are_on_the_grid(@marking.homework, @line)
      @stage = :challenging(Attempt { open, cursor: @step().cell })
    }
    else => {}
  }
}

fn Desk.turn_to(edit self, line: Int) {
  proved require @stage is :reading

  if line == @line or not (0 <= line <= @marking.last_line_read()) { return }
  @sentence = none
  @line = line
}

fn after_challenging(
  edit marking: Marking,
  line: Int,
  take attempt: Attempt,
  action: Action,
) -> Stage {
  spec working = (old marking).homework.working
  proved require 0 <= line < working.lines.size
    and suits(attempt, working.before(line), working.step(line))
  proved require if action is :enter(digit) { digit <= working.before(line).side }
  claim if result is :challenging(next) { suits(next, working.before(line), working.step(line)) }

  match action {
    :withdraw => return :reading
    :select(cell) => attempt.select(cell)
    :enter(digit) => attempt.enter(digit)
    :erase => attempt.erase()
    :submit if attempt.is_ready() => attempt.verdict = marking.challenge(line, attempt.marks)
    else => {}
  }

  if marking.red_numbers is some(filling) { :caught(filling) } else { :challenging(attempt) }
}

fn is_open(marking: Marking, cell: Cell) -> Bool { marking.correction.grid.blanks().has(cell) }

fn after_drafting(edit marking: Marking, take draft: Draft, action: Action) -> Stage {
  match action {
    :withdraw => return :choosing
    :select(cell) if cell != draft.cell and is_open(marking, cell) => draft = Draft(cell)
    :enter(digit) => draft.set_digit(digit)
    :erase => draft.set_digit(none)
    :cite(clue) => draft.toggle(clue)
    :submit if draft.ready_step() is some(step) => {
      if marking.write(step) != :refuted { return between_steps(marking) }

      // This isn't left to the marking, or opening a sheet would search again for each old mistake.
      draft.red_numbers = tidiest_counterexample(marking.correction.grid, step)
    }
    else => {}
  }

  :drafting(draft)
}

fn between_steps(marking: Marking) -> Stage {
  if marking.is_finished() { :finished } else { :choosing }
}
