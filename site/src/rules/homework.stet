// A piece of homework that keeps the game's promises. Anything may propose one, but the only way to
// make one is through the checks here.
import ./clue { Clue, obeying_fills_a_clue }
import ./grid { Cell, Grid }
import ./search { complete, is_blank_under, is_completion, keeps, solves }
import ./sentence { Flaw, is_exception, is_true }
import ./slip { Slip }
import ./step { follows, is_counterexample }
import ./working { Working }

// A sound way to the end of a puzzle.
pub type Answer { pub readonly clues: List<Clue>, pub readonly working: Working }
  claim every i in 0..@working.lines.size { follows(@working.before(i), @working.step(i)) }
  claim @working.cites_fairly(@clues)
  claim solves(@working.end(), @working.before(0), @clues)

pub fn Answer.checked(clues: [Clue], working: Working) -> Answer? {
  for i in 0..working.lines.size {
    if not working.is_sound_at(i) { return none }
  }

  if not working.cites_fairly(clues) { return none }
  if not working.end().is_full() or complete(working.end(), clues) != working.end() { return none }
  Answer { clues, working }
}

pub type Homework {
  pub readonly working: Working,
  pub readonly slip_at: Int,
  pub readonly slip: Slip,
  // The false sentence, if the slip is a long line.
  pub readonly flaw: Flaw?,
  // This takes over from just before the slip.
  pub readonly answer: Answer,
}
  claim 0 <= @slip_at < @working.lines.size
  claim every i in 0..@working.lines.size {
    i == @slip_at or follows(@working.before(i), @working.step(i))
  }
  claim any filling: Grid {
    is_counterexample(filling, @working.before(@slip_at), @working.step(@slip_at))
  }
  // A long slip has exactly one false sentence, and no other line has any.
  claim every i in 0..@working.lines.size {
    every at in 0..@working.sentences(i).size {
      (i == @slip_at and @flaw?.at == at) or is_true(@working.before(i), @working.sentences(i), at)
    }
  }
  claim if @flaw is some(flaw) {
    0 <= flaw.at < @working.sentences(@slip_at).size
      and is_exception(
        flaw.exception,
        @working.before(@slip_at),
        @working.sentences(@slip_at),
        flaw.at,
      )
  } else {
    not @working.lines[@slip_at].is_long()
  }
  claim @working.cites_fairly(@answer.clues)
  claim @answer.working.before(0) == @working.before(@slip_at)

pub fn Homework.checked(working: Working, slip: Slip, answer: Answer) -> Homework? {
  slip_at = try working.lines.find(slip.argument)
  for i in 0..working.lines.size {
    if i == slip_at { continue }
    if not working.is_sound_at(i) or not working.flaws_at(i).is_empty() { return none }
  }

  flaws = working.flaws_at(slip_at)
  if working.lines[slip_at].is_long() and flaws.size != 1 { return none }

  if working.is_sound_at(slip_at) or not working.cites_fairly(answer.clues) { return none }
  if answer.working.before(0) != working.before(slip_at) { return none }
  Homework { working, slip_at, slip, flaw: flaws.first(), answer }
}

pub fn Homework.printed(self) -> read Grid { @working.before(0) }

pub fn Homework.solution(self) -> read Grid { @answer.working.end() }

// Whether the slip happens to give the right number.
pub fn Homework.is_lucky(self) -> Bool {
  step = @working.step(@slip_at)
  @solution().at(step.cell) == step.digit
}

pub proof fn lines_before_the_slip_are_right(homework: Homework, solution: Grid, line: Int) {
  require solves(solution, homework.printed(), homework.answer.clues)
  require 0 <= line <= homework.slip_at
  claim keeps(solution, homework.working.before(line))

  if line > 0 {
    lines_before_the_slip_are_right(homework, solution, line - 1)
    (before, step) = (homework.working.before(line - 1), homework.working.step(line - 1))

    // So a solution with another number in this cell would be a counterexample.
    prove is_completion(solution, before, step.cites)
  }
}

pub proof fn cited_blanks_are_on_the_grid(homework: Homework, line: Int) {
  require 0 <= line < homework.working.lines.size

  spec grid = homework.working.before(line)
  spec cites = homework.working.step(line).cites
  claim every cell: Cell {
    if is_blank_under(cell, grid, cites) { grid.has(cell) }
  }

  // The solution fills every cited cell, and off the grid it has only what was printed.
  prove every clue in cites {
    every cell: Cell {
      if clue.touches(cell, grid.side) { not homework.solution().is_blank(cell) }
    }
  } by {
    obeying_fills_a_clue(homework.solution(), clue)
  }

  prove every cell: Cell {
    if is_blank_under(cell, grid, cites) { not homework.solution().is_blank(cell) }
  }

  prove every cell: Cell {
    grid.has(cell)
      or homework.solution().at(cell) == homework.working.before(homework.slip_at).at(cell)
  }

  prove every cell: Cell {
    grid.has(cell) or homework.solution().at(cell) == grid.at(cell)
  }
}
