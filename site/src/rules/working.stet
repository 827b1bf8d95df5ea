// A written solution: its lines, and the grid as it stood before each.
import ./argument { Argument }
import ./clue { Clue }
import ./grid { Cell, Grid }
import ./search { keeps }
import ./sentence { Flaw, Sentence, flaws_in }
import ./step { Step, find_counterexample, has_counterexample }

pub spec fn is_written_in(before: Grid, step: Step, after: Grid) -> Bool {
  after.side == before.side
    and before.has(step.cell)
    and before.is_blank(step.cell)
    and after.at(step.cell) == step.digit
    and every cell: Cell { cell == step.cell or after.at(cell) == before.at(cell) }
}

pub type Working { pub readonly lines: List<Argument>, grids: List<Grid> }
  claim @grids.size == @lines.size + 1
  claim every i in 0..@lines.size { is_written_in(@grids[i], @lines[i].step, @grids[i + 1]) }
  claim every i in 0..@grids.size { keeps(@grids[@lines.size], @grids[i]) }
  claim every grid in @grids { keeps(grid, @grids[0]) }
  // Nothing is written off the edge of the grid.
  claim every cell: Cell {
    @grids[0].has(cell) or @grids[@lines.size].at(cell) == @grids[0].at(cell)
  }

pub fn Working.new(start: Grid) -> Working { Working { lines: [], grids: [start] } }

pub fn Working.step(self, line: Int) -> read Step { @lines[line].step }

pub fn Working.sentences(self, line: Int) -> List<Sentence> { @lines[line].sentences() }

pub fn Working.before(self, line: Int) -> read Grid { @grids[line] }

pub fn Working.end(self) -> read Grid { @grids[@lines.size] }

pub fn Working.add(edit self, argument: Argument) {
  require @end().has(argument.step.cell) and @end().is_blank(argument.step.cell)

  after = @end().with_digit(argument.step.cell, argument.step.digit)
  @grids.push(after)
  @lines.push(argument)
}

pub fn Working.is_sound_at(self, line: Int) -> Bool {
  not has_counterexample(@before(line), @step(line))
}

pub fn Working.flaws_at(self, line: Int) -> List<Flaw> { flaws_in(@before(line), @sentences(line)) }

pub fn Working.cites_fairly(self, clues: [Clue]) -> Bool {
  claim result == every i in 0..@lines.size { @step(i).cites_fairly(clues) }

  @lines.all(line => line.step.cites_fairly(clues))
}
