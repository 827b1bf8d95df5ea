// The pile of homework, from which any pupil's sheet can be opened.
import widgets/tabs
import ../address { link_to }
import ../desk/mark_book { Entry, MarkBook }
import ../rules/marking { full_marks }
import ../rules/sheet { Pupil, Sheet, sheets_per_pupil }
import ./popup { Popup }
import ./portrait { Portrait }

pub view Pile(book: MarkBook, current: Sheet, on.close) {
  var pupil = current.pupil

  <Popup title="The homework pile" on.close={on.close()}>
    <tabs.Tabs
      id="pupils"
      class="pupils"
      aria-label="Pupils"
      items={Pupil.all}
      selected={@pupil}
      on.select={@pupil = value}
    >
      view label(choice) {
        <Portrait pupil={choice} mood={if choice == @pupil { :delighted } else { :eager }}/>
        <span>"{choice.title} " <small>"{choice.side}×{choice.side}"</small></span>
      }
    </tabs.Tabs>
    <tabs.Panel id="pupils">
      <div class="sheets">
        for number in 1..=sheets_per_pupil {
          sheet = Sheet { pupil: @pupil, number }
          <SheetLink entry={book.entry(sheet)} is_current={sheet == current} on.open={on.close()}/>
        }
      </div>
      <p class="tally">{tally(book.scores(@pupil))}</p>
    </tabs.Panel>
  </Popup>
}

view SheetLink(entry: Entry, is_current: Bool, on.open) {
  live state = match entry.score {
    some(score) => "{score}/{full_marks}"
    none => if entry.moves.is_empty() { "" } else { "begun" }
  }

  <a
    href={link_to(entry.sheet)}
    class.marked={entry.score is not none}
    class.gold={entry.score == full_marks}
    aria-label={"Sheet {entry.sheet.number} {@state}".trim()}
    aria-current={if is_current { "page" }}
    on.click={on.open()}
  >
    "{entry.sheet.number}"<small>{@state}</small>
  </a>
}

fn tally(scores: [Int]) -> Text {
  if scores.is_empty() {
    return "None marked yet. Each sheet is the same for everyone."
  }

  stars = scores.count(score => score == full_marks)
  "{scores.size} of {sheets_per_pupil} marked, with {stars.with_noun("gold star", "gold stars")}."
}
