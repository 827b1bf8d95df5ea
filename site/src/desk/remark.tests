import ../rules/author { homework_for }
import ../rules/marking { Marking }
import ../rules/samples { each_sheet }
import ../rules/sheet { Pupil, Sheet }
import ./advice { guidance, hint }

// What the pupil and the note say at each line but the last, and how the pupil takes a challenge.
fn commentary(sheet: Sheet, speaker: Pupil) -> List<(Remark, Text, Text?, Remark)> {
  var desk = Desk(Marking(homework_for(sheet)))
  List.filled_by(desk.marking.homework.working.lines.size - 1, _ => {
    var challenged = copy desk
    challenged.act(:challenge)
    said = (remark_on(desk, speaker), guidance(desk), hint(desk), remark_on(challenged, speaker))
    desk.act(:tick)
    said
  })
}

test "what's said around a line is the same on every sheet, so it can't give the slip away" {
  sheet = each_sheet()
  (here, next) = (commentary(sheet, sheet.pupil), commentary(sheet.next(), sheet.pupil))
  expect here.starts_with(next) or next.starts_with(here)
}

test "Vera has chatter of her own" {
  sheet = Sheet { pupil: :vera, number: 1 }
  (hers, ottos) = (commentary(sheet, :vera), commentary(sheet, :otto))
  expect hers.all(said => ottos.all(other => said.0 != other.0 and said.3 != other.3))
}
