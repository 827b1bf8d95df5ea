// Writes a sheet's homework. Vera's way is in vera.stet, and the other pupils' is here.
import random { Rng }
import ./argument { Argument }
import ./clue { Clue }
import ./grid { Grid }
import ./homework { Homework }
import ./proposal { Plan, Style, propose, short_choice, short_slips }
import ./puzzle { shuffled }
import ./sheet { Sheet }
import ./slip { Kind, Slip, short_kinds }
import ./vera { veras_homework }
import ./working { Working }

pub fn homework_for(sheet: Sheet) -> Homework {
  match sheet.pupil {
    :pip | :marnie | :otto => short_homework(sheet)
    :vera => veras_homework(sheet.number)
  }
}

fn short_homework(sheet: Sheet) -> Homework {
  var rng = random.stream(sheet.number, Int(sheet.pupil))
  plan = plan_for(edit rng, sheet)
  loop {
    if propose(edit rng, sheet.pupil, ShortStyle {}, plan) is some(homework) { return homework }
  }
}

type ShortStyle {}

ShortStyle is Style {
  fn next_line(self, edit rng: Rng, grid: Grid, links: [Clue]) -> Argument? {
    short_choice(edit rng, grid, links)
  }

  fn slips(self, grid: Grid, links: [Clue], kind: Kind) -> List<Slip> { short_slips(grid, links) }

  fn is_up_to_standard(self, before_slip: Working) -> Bool { true }
}

// Each run of five sheets has every short kind of slip, and has them spread from early to late.
const run_size = short_kinds.size

fn plan_for(edit rng: Rng, sheet: Sheet) -> Plan {
  span = sheet.pupil.blanks / 2 - 1
  is_lucky = rng.below(3) > 0
  fewest_lines = 2 + (dealt(sheet, seed: 200) * span + rng.below(span)) / run_size
  Plan {
    kind: short_kinds[dealt(sheet, seed: 0)],
    is_lucky,
    lines_before_slip: :at_least(fewest_lines),
  }
}

// A number below run_size, which no other sheet in the run is dealt for the same seed.
fn dealt(sheet: Sheet, seed: Int) -> Int {
  (run, place) = ((sheet.number - 1) / run_size, (sheet.number - 1) % run_size)
  var dealer = random.stream(seed - run, Int(sheet.pupil))
  shuffled(edit dealer, List.filled_by(run_size, i => i))[place]
}
