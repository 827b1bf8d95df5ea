// Tries to write a homework to a plan, in any pupil's style. Nothing here is trusted, since each
// try goes to Homework.checked.
import random { Rng }
import ./argument { Argument, last_in_house, sound_arguments }
import ./clue { Clue, house_clues }
import ./grid { Grid }
import ./homework { Answer, Homework }
import ./puzzle { Puzzle, draw_puzzle, shuffled }
import ./sheet { Pupil }
import ./slip { Kind, Slip, possible_slips }
import ./working { Working }

// The slip is never among the last lines, where it would stand out.
const lines_after_slip = 3

pub type LineCount = at_least(Int) | exactly(Int)

fn LineCount.fewest(self) -> Int {
  match self {
    :at_least(count) | :exactly(count) => count
  }
}

// This is settled before any try, or the slips that are easiest to plant would crowd out the rest.
pub data Plan { kind: Kind, is_lucky: Bool, lines_before_slip: LineCount }

// How a pupil argues and errs. `links` are the puzzle's signs and dots.
pub trait Style {
  next_line(self, edit rng: Rng, grid: Grid, links: [Clue]) -> Argument?

  // The slips among which to look for one of this kind.
  slips(self, grid: Grid, links: [Clue], kind: Kind) -> List<Slip>
  is_up_to_standard(self, before_slip: Working) -> Bool
}

pub fn propose<S: Style>(edit rng: Rng, pupil: Pupil, style: S, plan: Plan) -> Homework? {
  puzzle = draw_puzzle(edit rng, pupil)
  var working = Working(puzzle.printed)
  slip = try work_up_to_slip(edit rng, edit working, style, puzzle, plan)
  if not style.is_up_to_standard(working) { return none }
  answer = try plainest_answer(working.end(), puzzle.links)

  working.add(slip.argument)
  enough_lines = working.lines.size + lines_after_slip
  while style.next_line(edit rng, working.end(), puzzle.links) is some(line) { working.add(line) }
  if working.lines.size < enough_lines { return none }
  Homework.checked(working, slip, answer)
}

fn work_up_to_slip<S: Style>(
  edit rng: Rng,
  edit working: Working,
  style: S,
  puzzle: Puzzle,
  plan: Plan,
) -> Slip? {
  loop {
    working.add(try style.next_line(edit rng, working.end(), puzzle.links))
    if working.lines.size < plan.lines_before_slip.fewest() { continue }
    slip = planned_slip(edit rng, working.end(), style, puzzle, plan)
    if slip is not none or plan.lines_before_slip is :exactly(_) { return slip }
  }
}

fn planned_slip<S: Style>(
  edit rng: Rng,
  grid: Grid,
  style: S,
  puzzle: Puzzle,
  plan: Plan,
) -> Slip? {
  clues = house_clues(grid.side) + puzzle.links
  shuffled(edit rng, style.slips(grid, puzzle.links, plan.kind)).first_where(slip => {
    is_lucky = puzzle.solution.at(slip.argument.step.cell) == slip.argument.step.digit
    slip.kind == plan.kind and is_lucky == plan.is_lucky and slip.is_fair(grid, clues)
  })
}

// Hints come from the answer, so it always takes the step that cites the least.
fn plainest_answer(start: Grid, links: [Clue]) -> Answer? {
  var working = Working(start)
  while not working.end().is_full() {
    grid = working.end()
    arguments = grid.blanks().flat_map(cell => sound_arguments(grid, links, cell))
    working.add(try arguments.min_by(argument => argument.step.cites.size))
  }

  Answer.checked(house_clues(start.side) + links, working)
}

// Pupils mostly show off, and leave a house's last blank for later. That gives the slip company.
pub fn short_choice(edit rng: Rng, grid: Grid, links: [Clue]) -> Argument? {
  var cells = shuffled(edit rng, grid.blanks())
  if rng.below(6) > 0 { cells.sort_by(cell => last_in_house(grid, cell) is not none) }
  for cell in cells {
    for argument in shuffled(edit rng, sound_arguments(grid, links, cell)) {
      if argument.is_writable(grid, links) { return argument }
    }
  }

  none
}

pub fn short_slips(grid: Grid, links: [Clue]) -> List<Slip> {
  grid.blanks().flat_map(cell => possible_slips(grid, links, cell))
}
