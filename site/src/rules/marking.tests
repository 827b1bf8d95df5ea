import random { Rng }
import ./author { homework_for }
import ./grid { Digit }
import ./notation { at, column, row }
import ./puzzle { shuffled }
import ./samples { after_the_catch, at_the_slip, each_sheet }
import ./search { blanks_under }
import ./sheet { Sheet, sheets_per_pupil }

// Line 5 says that B2 is 2, having misread B2 < A2. It could also be 1.
fn pip_1s_slip() -> Marking { at_the_slip(homework_for(Sheet { pupil: :pip, number: 1 })) }

fn mark(cell: Str, digit: Digit) -> Mark { Mark { cell: at(cell), digit } }

test "a failed challenge costs one mark, however often it's repeated" {
  var marking = pip_1s_slip()
  expect marking.challenge(4, [mark("B2", 3), mark("A2", 4)]) == some(:breaks(column("B")))
  expect marking.challenge(4, [mark("A2", 4), mark("B2", 3)]) == some(:breaks(column("B")))
  expect marking.score() == 9 and not marking.is_caught()
}

test "marks that show nothing, or can't be made, cost nothing" {
  var marking = pip_1s_slip()
  expect marking.challenge(4, [mark("A2", 4)]) == some(:inconclusive)
  expect marking.challenge(4, [mark("B1", 1)]) is none
  expect marking.challenge(4, [mark("B2", 5)]) is none
  expect marking.challenge(4, [mark("F6", 1)]) is none
  expect marking.challenge(5, [mark("C3", 1)]) is none
  expect marking.challenge(-1, []) is none
  expect marking.score() == 10
}

test "the grid can't be corrected until the slip is caught" {
  var marking = pip_1s_slip()
  step = Step { cell: at("A1"), digit: 1, cites: [row(1)] }
  expect marking.write(step) == :out_of_order
  expect marking.challenge(4, [mark("B3", 2)]) is some(:upheld)
  expect marking.write(step) == :written and marking.score() == 10
}

test "each new hint costs a mark, and the score stops at zero" {
  var marking = pip_1s_slip()
  for _ in 0..5 { marking.hint() }
  expect marking.score() == 7
  _ = marking.challenge(4, [mark("B2", 3)])
  _ = marking.challenge(4, [mark("B2", 1)])
  while marking.correction.suggestion() is some(step) {
    marking.hint()
    marking.hint()
    _ = marking.write(step)
  }

  expect marking.is_finished() and marking.hints() == 10 and marking.score() == 0
}

test "every sheet is caught by the possibility that its last hint gives" {
  homework = homework_for(each_sheet())
  var marking = at_the_slip(homework)
  expect marking.challenge(homework.slip_at, [homework.slip.missed]) is some(:upheld)
}

test "replaying the moves that were kept gives the same marking" (before: [Move], after: [Move]) {
  start = pip_1s_slip()
  moves = start.moves + before + [Move.challenge(4, [mark("B2", 1)])] + after
  marking = Marking.replayed(start.homework, moves)
  expect Marking.replayed(start.homework, marking.moves) == marking
}

// Generated moves are nearly always refused, so these are ones that a player might make.
fn likely_move(edit rng: Rng, marking: Marking) -> Move {
  (homework, grid) = (marking.homework, marking.correction.grid)
  if rng.below(5) == 0 { return :hint }
  if not marking.is_caught() {
    if rng.below(2) == 0 { return :tick }
    if rng.below(3) == 0 { return :challenge(homework.slip_at, [homework.slip.missed]) }
    line = rng.between(0, marking.last_line_read())
    open = blanks_under(homework.working.before(line), homework.working.step(line).cites)
    return :challenge(line, rng.sample(open, 2)
      .map(cell => Mark { cell, digit: rng.between(1, grid.side) }))
  }

  if rng.below(3) == 0 and marking.correction.suggestion() is some(step) { return :write(step) }
  cell = rng.choice(grid.blanks()) else panic("the game isn't over")
  nearby = homework.answer.clues.filter(clue => clue.cells(grid.side).has(cell))
  :write(Step {
    cell,
    digit: rng.between(1, grid.side),
    cites: rng.sample(nearby, rng.between(1, 4)),
  })
}

fn reordered(edit rng: Rng, move: Move) -> Move {
  match move {
    :challenge(line, marks) => :challenge(line, shuffled(edit rng, marks))
    :write(step) => :write(Step { ..step, cites: shuffled(edit rng, step.cites) })
    else => move
  }
}

// Makes the move. If it's one that costs a mark, this says what for, as a player would put it.
fn fault_in(edit marking: Marking, move: Move) -> Text? {
  match move {
    :tick => marking.tick()
    :challenge(line, marks) => if marking.challenge(line, marks) is some(:breaks(_) | :dead_end) {
      return "line {line}: {marks.map(made => "{made.cell.label()} = {made.digit}").sorted().join(", ")}"
    }
    :write(step) => if marking.write(step) == :refuted {
      cites = step.cites.map(clue => clue.label()).sorted()
      return "{step.cell.label()} = {step.digit} from {cites.join(", ")}"
    }
    :hint => {
      marking.hint()
      if not marking.is_caught() { return "hint {marking.slip_hints}" }
      return marking.correction.suggestion().map(step => "hint for {step.cell.label()}")
    }
  }

  none
}

test "a whole game loses one mark for each different fault, and replays the same" (
  sheet: Sheet,
  seed: u32,
) {
  var marking = Marking(homework_for(sheet)), rng = random.new(seed)
  var played: List<Move> = [:tick], faults = Set<Text>()
  while not marking.is_finished() {
    earlier = played[rng.below(played.size)]
    move = if rng.below(3) == 0 {
      reordered(edit rng, earlier)
    } else {
      likely_move(edit rng, marking)
    }

    if fault_in(edit marking, move) is some(fault) { faults.add(fault) }
    played.push(move)
    expect marking.failed_challenges + marking.unsound_steps + marking.hints() == faults.size
    expect marking.score() == max(0, 10 - faults.size)
  }

  expect Marking.replayed(marking.homework, marking.moves) == marking
}

test "on each of Vera's sheets, three hints and the answer's steps make 7" {
  homework = homework_for(Sheet { pupil: :vera, number: each(1..=sheets_per_pupil) })
  moves = List.filled(3, Move.hint)
    + after_the_catch(homework).moves
    + homework.answer.working.lines.map(line => Move.write(line.step))
  marking = Marking.replayed(homework, moves)
  expect marking.is_finished() and marking.score() == 7
}
