// Real sheets, and markings of them, for the tests of the rules and the desk to share.
import ./homework { Homework }
import ./marking { Marking, Move }
import ./sheet { Pupil, Sheet, sheets_per_pupil }

// The test that calls this is run once for each sheet of each pupil.
pub fn each_sheet() -> Sheet {
  Sheet { pupil: each(Pupil.all), number: each(1..=sheets_per_pupil) }
}

pub fn ticked_up_to(homework: Homework, line: Int) -> Marking {
  Marking.replayed(homework, List.filled(line, Move.tick))
}

pub fn at_the_slip(homework: Homework) -> Marking { ticked_up_to(homework, homework.slip_at) }

// The slip is caught with the mark that the last hint gives.
pub fn after_the_catch(homework: Homework) -> Marking {
  var marking = at_the_slip(homework)
  _ = marking.challenge(homework.slip_at, [homework.slip.missed])
  marking
}
