import ./argument { Argument }
import ./clue { house_clues }
import ./grid { Digit, Mark }
import ./notation { at, column, grid_of, less, row }
import ./sentence { Sentence }
import ./step { Step }

fn line(cell: Str, digit: Digit, cites: List<Clue>) -> Argument {
  Argument { step: Step { cell: at(cell), digit, cites }, reason: :only_number([]) }
}

fn worked(lines: [Argument]) -> Working {
  var working = Working(grid_of("1. .."))
  for argument in lines { working.add(argument) }
  working
}

const b1 = line("B1", 2, [row(1)])
const a2 = line("A2", 2, [column("A")])
const b2 = line("B2", 1, [row(2)])

fn proposed(lines: [Argument], faulty: Argument) -> Homework? {
  slip = Slip {
    kind: :overlooked_number,
    argument: faulty,
    missed: Mark { cell: at("B2"), digit: 2 },
  }

  Homework.checked(worked(lines), slip, try Answer.checked(house_clues(2), worked([b1, a2, b2])))
}

test "an answer has to be sound, whole and about this puzzle" {
  expect Answer.checked(house_clues(2), worked([b1, a2, b2])) is not none
  expect Answer.checked(house_clues(2), worked([b2, b1, a2])) is none
  expect Answer.checked(house_clues(2), worked([b1, a2])) is none
  expect Answer.checked([row(1), row(2)], worked([b1, a2, b2])) is none
  expect Answer.checked(house_clues(2) + [less("B1", "A1")], worked([b1, a2, b2])) is none
}

test "a right number that's written too early is a lucky slip" {
  homework = proposed([b2, b1, a2], b2) else panic("it was refused")
  expect homework.slip_at == 0 and homework.is_lucky()
}

test "homework is refused if it has no slip, or two" {
  expect proposed([b1, a2, b2], b1) is none
  expect proposed([b2, line("B1", 2, []), a2], b2) is none
}

// Each sentence names no clue, so it's true only if it leaves both digits for a blank.
fn at_length(argument: Argument, listings: [(Str, List<Digit>)]) -> Argument {
  sentences = listings.map(((cell, digits)) => Sentence { role: :listing, cell: at(cell), digits })
  Argument { ..argument, reason: :long(:cases, sentences) }
}

test "homework is refused if a line that follows has a false sentence" {
  expect proposed([b2, at_length(b1, [("A2", [1, 2])]), a2], b2) is not none
  expect proposed([b2, at_length(b1, [("A2", [2])]), a2], b2) is none
}

test "a long slip has to have exactly one false sentence" {
  (listings, false_at) = each<(List<(Str, List<Digit>)>, Int?)>(
    ([("A2", [1, 2])], none),
    ([("A2", [1, 2]), ("B2", [1])], 1),
    ([("A2", [2]), ("B2", [1])], none),
  )
  slip = at_length(b2, listings)
  expect proposed([slip, b1, a2], slip).map(homework => homework.flaw?.at else -1) == false_at
}
