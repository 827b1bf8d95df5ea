// Writes a sheet's homework. Nothing here is trusted, since each draft goes to Homework.checked.
import random { Rng }
import ./argument { Argument, last_in_house, sound_arguments }
import ./clue { Clue, house_clues }
import ./grid { Grid }
import ./homework { Answer, Homework }
import ./puzzle { Puzzle, draw_puzzle, shuffled }
import ./search { fits, suppose }
import ./sheet { Pupil, Sheet }
import ./slip { Kind, Slip, possible_slips, short_kinds }
import ./step { answer_is_possible }
import ./vera { is_up_to_standard, long_choice, subtle_slips, veras_homework }
import ./working { Working }

// The slip is never among the last lines, where it would stand out.
const lines_after_slip = 3

// This is settled before any draft, or the slips that are easiest to plant would crowd out the
// rest.
pub data Plan { kind: Kind, is_lucky: Bool, earliest_line: Int }

pub fn homework_for(sheet: Sheet) -> Homework {
  if sheet.pupil == :vera { return veras_homework(sheet.number) }
  var rng = random.stream(sheet.number, Int(sheet.pupil))
  plan = plan_for(edit rng, sheet)
  loop {
    if draft(edit rng, sheet.pupil, plan) is some(homework) { return homework }
  }
}

// Each run of five sheets has every short kind of slip, and has them spread from early to late.
const run_size = short_kinds.size

fn plan_for(edit rng: Rng, sheet: Sheet) -> Plan {
  span = sheet.pupil.blanks / 2 - 1
  Plan {
    kind: short_kinds[dealt(sheet, seed: 0)],
    is_lucky: rng.below(3) > 0,
    earliest_line: 2 + (dealt(sheet, seed: 200) * span + rng.below(span)) / run_size,
  }
}

// A number below run_size, which no other sheet in the run is dealt for the same seed.
fn dealt(sheet: Sheet, seed: Int) -> Int {
  (run, place) = ((sheet.number - 1) / run_size, (sheet.number - 1) % run_size)
  var dealer = random.stream(seed - run, Int(sheet.pupil))
  shuffled(edit dealer, List.filled_by(run_size, i => i))[place]
}

pub fn draft(edit rng: Rng, pupil: Pupil, plan: Plan) -> Homework? {
  puzzle = draw_puzzle(edit rng, pupil)
  var working = Working(puzzle.printed)
  slip = try work_up_to_slip(edit rng, edit working, pupil, puzzle, plan)
  if pupil == :vera and not is_up_to_standard(working, plan) { return none }
  answer = try plainest_answer(working.end(), puzzle.links)

  working.add(slip.argument)
  enough_lines = working.lines.size + lines_after_slip
  while pupils_choice(edit rng, pupil, working.end(), puzzle.links) is some(line) {
    working.add(line)
  }

  if working.lines.size < enough_lines { return none }
  Homework.checked(working, slip, answer)
}

fn work_up_to_slip(
  edit rng: Rng,
  edit working: Working,
  pupil: Pupil,
  puzzle: Puzzle,
  plan: Plan,
) -> Slip? {
  loop {
    working.add(try pupils_choice(edit rng, pupil, working.end(), puzzle.links))
    if working.lines.size < plan.earliest_line { continue }
    if planned_slip(edit rng, working.end(), puzzle, plan) is some(slip) { return slip }
  }
}

fn planned_slip(edit rng: Rng, grid: Grid, puzzle: Puzzle, plan: Plan) -> Slip? {
  slips = match plan.kind.form {
    some(form) => subtle_slips(grid, puzzle.links, form)
    none => grid.blanks().flat_map(cell => possible_slips(grid, puzzle.links, cell))
  }

  clues = house_clues(grid.side) + puzzle.links
  shuffled(edit rng, slips).first_where(slip => {
    is_lucky = puzzle.solution.at(slip.argument.step.cell) == slip.argument.step.digit
    slip.kind == plan.kind and is_lucky == plan.is_lucky and slip.is_fair(grid, clues)
  })
}

// Pupils mostly show off, and leave a house's last blank for later. That gives the slip company.
fn pupils_choice(edit rng: Rng, pupil: Pupil, grid: Grid, links: [Clue]) -> Argument? {
  if pupil == :vera and long_choice(edit rng, grid, links) is some(argument) { return argument }
  var cells = shuffled(edit rng, grid.blanks())
  if rng.below(6) > 0 { cells.sort_by(cell => last_in_house(grid, cell) is not none) }
  for cell in cells {
    for argument in shuffled(edit rng, sound_arguments(grid, links, cell)) {
      if is_writable(grid, links, argument) { return argument }
    }
  }

  none
}

// After a wrong number, even a sound argument can lead to a clash that a pupil would notice.
pub fn is_writable(grid: Grid, links: [Clue], argument: Argument) -> Bool {
  step = argument.step
  fits(grid, house_clues(grid.side) + links, step.cell, step.digit)
    and answer_is_possible(grid, step)
}

// Hints come from the answer, so it always takes the step that cites the least.
fn plainest_answer(start: Grid, links: [Clue]) -> Answer? {
  var working = Working(start)
  while not working.end().is_full() {
    grid = working.end()
    arguments = grid.blanks().flat_map(cell => sound_arguments(grid, links, cell))
    working.add(try arguments.min_by(argument => argument.step.cites.size))
  }

  Answer.checked(house_clues(start.side) + links, working)
}
