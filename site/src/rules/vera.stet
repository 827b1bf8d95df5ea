// What sets Vera's sheets apart from the others.
import random { Rng }
import ./argument { Argument }
import ./clue { Clue }
import ./grid { Grid }
import ./homework { Homework }
import ./long { Form, choices, long_arguments }
import ./long_slip { long_slips }
import ./proposal { Plan, Style, propose, short_choice, short_slips }
import ./puzzle { shuffled }
import ./sentence { flaws_in }
import ./sheet { Pupil, SheetNumber }
import ./slip { Kind, Slip, short_kinds }
import ./working { Working }

// Few attempts meet all that's asked of her sheets, and the page has no time to search. So this
// gives each sheet one for which `veras_attempt` succeeds. To find the first for sheet 7 from
// attempt 1 on, run
//
//     stet eval site/src/rules/vera.stet --for 10m 'first_good_attempt(7, from: 1)'
//
// These aren't all the first, since they were picked for the variety that vera.tests asks of the
// whole pile. Another number gives another sheet, so don't change one that has been published.
const good_attempts: List<Int> = [
  76, 114, 59, 193, 32, 21, 0, 77, 6, 4015,
  138, 3830, 5, 62, 179, 1083, 12131, 5, 4, 50655,
  180, 7965, 15, 5764, 0, 16462, 277, 24, 1, 66,
  9, 2059, 65, 215, 42594, 41, 2, 19313, 7081, 248,
  3, 66, 31, 68, 94, 18, 40, 3, 64, 604,
  50, 195, 21, 8, 150, 12, 10, 14, 212815, 271,
]

pub fn veras_homework(number: SheetNumber) -> Homework {
  veras_attempt(number, good_attempts[number - 1]) else panic("this attempt is known to succeed")
}

fn veras_attempt(number: SheetNumber, attempt: Int) -> Homework? {
  var rng = random.stream(1000 + number, attempt)
  propose(edit rng, :vera, VerasStyle {}, plans()[number - 1])
}

// Each long kind has twelve sheets, and the short kinds share 24. Every dozen has its slips on
// lines 3 to 13, and a third of them wrong.
fn plans() -> List<Plan> {
  long_kinds = Kind.all.filter(kind => kind.form is not none)
  kinds = long_kinds.flat_map(kind => List.filled(12, kind)) + short_kinds.repeat(5)[..24]
  var dealer = random.stream(0, Int(Pupil.vera))
  var found = List<Plan>()
  for dozen in kinds.chunks(12) {
    luck = shuffled(edit dealer, List.filled_by(12, i => i >= 4))
    for i, kind in dozen {
      found.push(Plan { kind, is_lucky: luck[i], lines_before_slip: :exactly(max(2, i + 1)) })
    }
  }

  shuffled(edit dealer, found)
}

type VerasStyle {}

VerasStyle is Style {
  fn next_line(self, edit rng: Rng, grid: Grid, links: [Clue]) -> Argument? {
    long_choice(edit rng, grid, links) else short_choice(edit rng, grid, links)
  }

  fn slips(self, grid: Grid, links: [Clue], kind: Kind) -> List<Slip> {
    form = kind.form else return short_slips(grid, links)
    subtle_slips(grid, links, form)
  }

  fn is_up_to_standard(self, before_slip: Working) -> Bool {
    before_slip.before(0).blanks().size >= 18
      and before_slip.lines.any(line => line.is_long())
      and not yields_to_houses(before_slip.end())
  }
}

// She mostly takes a long line when there's one, so that a long slip has company. Pairs are far
// easier to come by than the other forms, so she often passes them over. Three cases are the
// rarest, so they go before two.
fn long_choice(edit rng: Rng, grid: Grid, links: [Clue]) -> Argument? {
  var forms = shuffled(edit rng, [Form.supposing, Form.cases])
  if rng.below(3) == 0 { forms.insert(0, :pair) }
  if rng.below(5) == 0 { return none }
  for form in forms {
    arguments = shuffled(edit rng, long_arguments(grid, links, form))
    for argument in arguments.sorted_by(line => -line.sentences().size) {
      if argument.is_writable(grid, links) { return argument }
    }
  }

  none
}

// Miscounting a single house would fool nobody, unless there's a longer list to hide it in.
fn subtle_slips(grid: Grid, links: [Clue], form: Form) -> List<Slip> {
  long_slips(grid, links, form).filter(slip => {
    sentences = slip.argument.sentences()
    flaws_in(grid, sentences)
      .all(flaw => sentences[flaw.at].names.size > 1 or sentences[flaw.at].digits.size > 2)
  })
}

// Whether each blank's own row and column are enough to finish. A number never adds to another
// blank's choices, so the order doesn't matter.
fn yields_to_houses(grid: Grid) -> Bool {
  for cell in grid.blanks() {
    if choices(grid, [], cell) is [digit] { return yields_to_houses(grid.with_digit(cell, digit)) }
  }

  grid.is_full()
}
