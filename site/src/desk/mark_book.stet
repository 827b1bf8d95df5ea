// What's kept between visits.
import json { Json }
import ../rules/marking { Marking, Move }
import ../rules/sheet { Pupil, Sheet }

// `score` is from the last time that the sheet was finished.
pub data Entry { sheet: Sheet, moves: List<Move>, score: Int? }
pub Entry is Json

// The sheet that was worked on last is at the end.
pub data MarkBook { entries: List<Entry> = [] }
pub MarkBook is Json

pub fn MarkBook.entry(self, sheet: Sheet) -> Entry {
  claim result.sheet == sheet
  claim if @entries.any(entry => entry.sheet == sheet) {
    @entries.has(result)
  } else {
    result.moves.is_empty() and result.score is none
  }

  @entries.first_where(entry => entry.sheet == sheet) else Entry { sheet, moves: [], score: none }
}

pub fn MarkBook.record(edit self, sheet: Sheet, marking: Marking) {
  claim @entry(sheet).moves == marking.moves and @latest_sheet() == sheet
  claim @entry(sheet).score
    == if marking.is_finished() { some(marking.score()) } else { old @entry(sheet).score }

  // No other sheet's marking is lost, and this one isn't counted twice.
  claim @entries == (old @entries).filter(entry => entry.sheet != sheet) + [@entry(sheet)]

  score = if marking.is_finished() { some(marking.score()) } else { @entry(sheet).score }
  @entries.retain(entry => entry.sheet != sheet)
  @entries.push(Entry { sheet, moves: marking.moves, score })
}

pub fn MarkBook.latest_sheet(self) -> Sheet {
  @entries.last()?.sheet else Sheet { pupil: :pip, number: 1 }
}

pub fn MarkBook.scores(self, pupil: Pupil) -> List<Int> {
  @entries.filter(entry => entry.sheet.pupil == pupil).filter_map(entry => entry.score)
}
