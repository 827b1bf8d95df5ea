// One person's marking of one homework: what they've ticked, caught and corrected, and their score.
import json { Json }
import ./challenge { Verdict }
import ./clue { equal_numbers_obey_alike, obeys }
import ./correction { Correction, Ruling, is_in_order }
import ./grid { Cell, Grid, Mark }
import ./homework { Homework, lines_before_the_slip_are_right }
import ./lists { have_same_items }
import ./marks {
  allow_the_answer, are_on_separate_blanks, has_marks, is_tidiest_with, judge_marks,
  red_numbers_around, refute,
}
import ./search { keeps, solves }
import ./step { Step, follows, is_counterexample }
import ./working { is_written_in }

pub const full_marks = 10

// The hints about the slip give its kind, then its line, and then what was missed.
pub const most_slip_hints = 3

// A marking is saved as its moves, so what's loaded has to pass the same rules as what's played.
pub type Move = tick | challenge(line: Int, marks: List<Mark>) | write(Step) | hint
pub Move is Json

pub type Marking {
  pub readonly homework: Homework,
  pub readonly correction: Correction,
  pub readonly moves: List<Move> = [],
  pub readonly ticked: Int = 0,
  // The counterexample that's shown for the slip, once that's caught.
  pub readonly red_numbers: Grid? = none,
  pub readonly failed_challenges: Int = 0,
  pub readonly unsound_steps: Int = 0,
  pub readonly slip_hints: Int = 0,
  pub readonly step_hints: List<Step> = [],
}
  claim 0 <= @ticked <= @homework.working.lines.size
  // Only the planted slip can be caught, and only by a real counterexample.
  claim if @red_numbers is some(filling) { refutes_line(filling, @homework, @homework.slip_at) }
  // The correction is of this homework, and waits just before the slip until that's caught.
  claim identical(@correction.answer, @homework.answer)
  claim if @red_numbers is none {
    @correction.grid == @homework.working.before(@homework.slip_at) and @correction.steps.is_empty()
  } else {
    @homework.slip_at <= @ticked
  }
  // Nothing happens without a move to show for it, so saving the moves leaves nothing out.
  claim @moves.size
    == @ticked + @marks_lost() + @correction.steps.size + one_if(@red_numbers is not none)
  claim @failed_challenges >= 0 and @unsound_steps >= 0 and 0 <= @slip_hints <= 3

spec fn one_if(condition: Bool) -> Int {
  if condition { 1 } else { 0 }
}

pub spec fn Marking.marks_lost(self) -> Int {
  @failed_challenges + @unsound_steps + @slip_hints + @step_hints.size
}

spec fn refutes_line(filling: Grid, homework: Homework, line: Int) -> Bool {
  is_counterexample(filling, homework.working.before(line), homework.working.step(line))
}

pub fn Marking.new(homework: Homework) -> Marking {
  claim identical(result.homework, homework) and result.moves.is_empty() and result.score() == 10

  Marking { homework: copy homework, correction: Correction(homework.answer) }
}

pub fn Marking.replayed(homework: Homework, moves: [Move]) -> Marking {
  claim identical(result.homework, homework)

  var marking = Marking(homework)
  for move in moves {
    match move {
      :tick => marking.tick()
      :challenge(line, marks) => _ = marking.challenge(line, marks)
      :write(step) => _ = marking.write(step)
      :hint => marking.hint()
    }
  }

  marking
}

pub fn Marking.is_caught(self) -> Bool { @red_numbers is not none }

pub fn Marking.is_finished(self) -> Bool { @correction.grid.is_full() }

pub fn Marking.last_line_read(self) -> Int { min(@ticked, @homework.working.lines.size - 1) }

pub fn Marking.hints(self) -> Int { @slip_hints + @step_hints.size }

pub fn Marking.score(self) -> Int {
  claim result == max(0, 10 - @marks_lost())
  claim 0 <= result <= 10

  max(0, full_marks - @failed_challenges - @unsound_steps - @hints())
}

// A tick is never checked, or ticking each line in turn would find the slip without any thought.
pub fn Marking.tick(edit self) {
  spec is_due = old @red_numbers is none and old @ticked < old @homework.working.lines.size
  claim @ticked == old @ticked + one_if(is_due)
  claim @moves == old @moves + if is_due { [Move.tick] } else { [] }
  claim identical(self, Marking { ..old self, ticked: @ticked, moves: @moves })

  if @is_caught() or @ticked == @homework.working.lines.size { return }
  @ticked += 1
  @moves.push(:tick)
}

fn Marking.can_challenge(self, line: Int) -> Bool {
  not @is_caught() and 0 <= line <= @last_line_read()
}

// Until the slip is caught, a challenge can be to any ticked line, or to the one after those.
pub spec fn Marking.will_hear(self, line: Int, marks: [Mark]) -> Bool {
  @red_numbers is none
    and 0 <= line <= @ticked
    and line < @homework.working.lines.size
    and are_on_separate_blanks(@homework.working.before(line), marks)
}

pub spec fn Marking.will_uphold(self, line: Int, marks: [Mark]) -> Bool {
  @will_hear(line, marks)
    and refute(@homework.working.before(line), marks, @homework.working.step(line))
}

// Returns none if there's nothing to judge, as when the line hasn't been reached.
pub fn Marking.challenge(edit self, line: Int, marks: [Mark]) -> Verdict? {
  claim (result is not none) == old @will_hear(line, marks)
  claim (result is some(:upheld)) == old @will_uphold(line, marks)
  claim if result is some(verdict) {
    (verdict is :inconclusive)
      == allow_the_answer(@homework.working.before(line), marks, @homework.working.step(line))
  }

  claim if result is some(:upheld) {
    line == @homework.slip_at and @red_numbers is some(filling) and has_marks(filling, marks)
  } else {
    @red_numbers == old @red_numbers
  }

  claim if result is some(:upheld) {
    @red_numbers is some(filling)
      and is_tidiest_with(
        filling,
        @homework.working.before(line),
        marks,
        @homework.working.step(line),
      )
  }

  spec is_charged = result is some(:breaks(_) | :dead_end) and not old @has_challenged(line, marks)
  spec is_kept = is_charged or result is some(:upheld)
  claim @failed_challenges == old @failed_challenges + one_if(is_charged)
  claim @moves == old @moves + if is_kept { [Move.challenge(line, marks)] } else { [] }
  claim identical(self, Marking {
    ..old self,
    red_numbers: @red_numbers,
    failed_challenges: @failed_challenges,
    moves: @moves,
  })

  claim if result is some(:upheld) { @is_caught() and @score() == old @score() }

  if not @can_challenge(line) { return none }
  (grid, step) = (@homework.working.before(line), @homework.working.step(line))
  verdict = try judge_marks(grid, marks, step)
  match verdict {
    :upheld => @red_numbers = red_numbers_around(grid, marks, step)
    :breaks(_) | :dead_end if not @has_challenged(line, marks) => @failed_challenges += 1
    else => return verdict
  }

  @moves.push(:challenge(line, marks))
  verdict
}

fn Marking.has_challenged(self, line: Int, marks: [Mark]) -> Bool {
  claim result == any move in @moves {
    move is :challenge(at, made) and at == line and have_same_items(made, marks)
  }

  @moves.any(move => move is :challenge(at, made) and at == line and have_same_items(made, marks))
}

pub spec fn Marking.will_judge(self, step: Step) -> Bool {
  @red_numbers is not none and is_in_order(step, @correction.grid, @homework.answer.clues)
}

pub spec fn Marking.will_accept(self, step: Step) -> Bool {
  @will_judge(step) and follows(@correction.grid, step)
}

pub fn Marking.write(edit self, step: Step) -> Ruling {
  claim (result == :written) == old @will_accept(step)
  claim (result == :out_of_order) == not old @will_judge(step)
  claim if result == :refuted { not follows(@correction.grid, step) }
  claim if result == :written {
    is_written_in(old @correction.grid, step, @correction.grid)
      and @correction.steps == old @correction.steps + [step]
  } else {
    identical(@correction, old @correction)
  }

  spec is_charged = result == :refuted and not old @has_tried(step)
  spec is_kept = is_charged or result == :written
  claim @unsound_steps == old @unsound_steps + one_if(is_charged)
  claim @moves == old @moves + if is_kept { [Move.write(step)] } else { [] }
  claim identical(self, Marking {
    ..old self,
    correction: @correction,
    unsound_steps: @unsound_steps,
    moves: @moves,
  })

  claim if result == :written { @score() == old @score() }

  if not @is_caught() { return :out_of_order }
  ruling = @correction.write(step)
  is_new_mistake = ruling == :refuted and not @has_tried(step)
  if is_new_mistake { @unsound_steps += 1 }
  if is_new_mistake or ruling == :written { @moves.push(:write(step)) }
  ruling
}

fn Marking.has_tried(self, step: Step) -> Bool {
  claim result == any move in @moves {
    move is :write(tried)
      and Step { ..tried, cites: step.cites } == step
      and have_same_items(tried.cites, step.cites)
  }

  @moves.any(move => {
    :write(tried) = move else return false
    tried.cell == step.cell
      and tried.digit == step.digit
      and have_same_items(tried.cites, step.cites)
  })
}

pub proof fn nobody_gets_stuck(marking: Marking) {
  require marking.is_caught() and not marking.is_finished()
  claim marking.correction.suggestion() is some(step) and marking.will_accept(step)
}

pub proof fn no_wrong_number_is_written(marking: Marking, solution: Grid) {
  require solves(solution, marking.homework.printed(), marking.homework.answer.clues)
  claim keeps(solution, marking.correction.grid)

  lines_before_the_slip_are_right(marking.homework, solution, marking.homework.slip_at)
}

pub proof fn finishing_solves_the_puzzle(marking: Marking) {
  require marking.is_finished()
  claim marking.is_caught()
  claim solves(marking.correction.grid, marking.homework.printed(), marking.homework.answer.clues)

  // A full grid that the homework's solution agrees with is that solution.
  prove keeps(marking.homework.solution(), marking.correction.grid)
  prove every cell: Cell {
    marking.correction.grid.at(cell) == marking.homework.solution().at(cell)
  }

  prove every clue in marking.homework.answer.clues { obeys(marking.correction.grid, clue) } by {
    equal_numbers_obey_alike(marking.homework.solution(), marking.correction.grid, clue)
  }
}

// Asking again for a hint that's been given costs nothing.
pub fn Marking.hint(edit self) {
  claim @slip_hints == if @is_caught() { old @slip_hints } else { min(old @slip_hints + 1, 3) }
  claim if @is_caught()
      and @correction.suggestion() is some(step)
      and not (old @step_hints).has(step) {
    @step_hints == old @step_hints + [step]
  } else {
    @step_hints == old @step_hints
  }

  claim @moves == old @moves + if @marks_lost() > old @marks_lost() { [Move.hint] } else { [] }
  claim identical(self, Marking {
    ..old self,
    slip_hints: @slip_hints,
    step_hints: @step_hints,
    moves: @moves,
  })

  if @is_caught() {
    step = @correction.suggestion() else return
    if @step_hints.has(step) { return }
    @step_hints.push(step)
  } else {
    if @slip_hints == most_slip_hints { return }
    @slip_hints += 1
  }

  @moves.push(:hint)
}
