import ./author { homework_for }
import ./grid { Digit }
import ./notation { at, column, row }
import ./sheet { Pupil, Sheet, sheets_per_pupil }

// Line 5 says that B2 is 2, having misread B2 < A2. It could also be 1.
fn at_the_slip() -> Marking {
  Marking.replayed(homework_for(Sheet { pupil: :pip, number: 1 }), [Move.tick; 4])
}

fn mark(cell: Str, digit: Digit) -> Mark { Mark { cell: at(cell), digit } }

test "a failed challenge costs one mark, however often it's repeated" {
  var marking = at_the_slip()
  expect marking.challenge(4, [mark("B2", 3), mark("A2", 4)]) == some(:breaks(column("B")))
  expect marking.challenge(4, [mark("A2", 4), mark("B2", 3)]) == some(:breaks(column("B")))
  expect marking.score() == 9 and not marking.is_caught()
}

test "marks that show nothing, or can't be made, cost nothing" {
  var marking = at_the_slip()
  expect marking.challenge(4, [mark("A2", 4)]) == some(:inconclusive)
  expect marking.challenge(4, [mark("B1", 1)]) is none
  expect marking.challenge(4, [mark("B2", 5)]) is none
  expect marking.challenge(4, [mark("F6", 1)]) is none
  expect marking.challenge(5, [mark("C3", 1)]) is none
  expect marking.challenge(-1, []) is none
  expect marking.score() == 10
}

test "the grid can't be corrected until the slip is caught" {
  var marking = at_the_slip()
  step = Step { cell: at("A1"), digit: 1, cites: [row(1)] }
  expect marking.write(step) == :out_of_order
  expect marking.challenge(4, [mark("B3", 2)]) is some(:upheld(_))
  expect marking.write(step) == :written and marking.score() == 10
}

test "each new hint costs a mark, and the score stops at zero" {
  var marking = at_the_slip()
  for _ in 0..5 { marking.hint() }
  expect marking.score() == 7
  _ = marking.challenge(4, [mark("B2", 3)])
  _ = marking.challenge(4, [mark("B2", 1)])
  while marking.correction.suggestion() is some(step) {
    marking.hint()
    marking.hint()
    _ = marking.write(step)
  }

  expect marking.is_finished() and marking.hints() == 10 and marking.score() == 0
}

test "every sheet is caught by the possibility that its last hint gives" {
  pupil = each(Pupil.pip, Pupil.marnie, Pupil.otto)
  homework = homework_for(Sheet { pupil, number: each(1..=sheets_per_pupil) })
  var marking = Marking.replayed(homework, List.filled(homework.slip_at, Move.tick))
  expect marking.challenge(homework.slip_at, [homework.slip.missed]) is some(:upheld(_))
}

test "replaying the moves that were kept gives the same marking" (before: [Move], after: [Move]) {
  start = at_the_slip()
  moves = start.moves + before + [Move.challenge(4, [mark("B2", 1)])] + after
  marking = Marking.replayed(start.homework, moves)
  expect Marking.replayed(start.homework, marking.moves) == marking
}
