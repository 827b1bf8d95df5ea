// What's kept between visits.
import json { Json }
import ../rules/homework { Homework }
import ../rules/marking { Marking, Move }
import ../rules/sheet { Pupil, Sheet }

// `moves` and `score` are the first try's, and `practice` has the moves of the latest try after it.
// Earlier releases kept every try in `moves`, so a score may stand beside unfinished ones.
pub data Entry { sheet: Sheet, moves: List<Move>, score: Int?, practice: List<Move>? = none }
pub Entry is Json

pub fn Entry.latest_moves(self) -> List<Move> { @practice else @moves }

// The score that stands if the latest try, which is `marking`, is practice, and otherwise none.
pub fn Entry.standing_score(self, marking: Marking) -> Int? {
  if @practice is none and marking.is_finished() { none } else { @score }
}

// The score that the first try's moves earn today, or the saved one if those moves are gone.
pub fn Entry.earned_score(self, homework: Homework) -> Int? {
  first = Marking.replayed(homework, @moves)
  if first.is_finished() { some(first.score()) } else { @score }
}

// The sheet that was worked on last is at the end.
pub data MarkBook { entries: List<Entry> = [] }
pub MarkBook is Json

// A MarkBook's `entries` has a default, so any object that lacked them would pass for an empty
// book.
data Listing { entries: List<Entry> }
Listing is Json

pub fn read_mark_book(text: Str) -> MarkBook? {
  book = try json.try_decode<MarkBook>(text)
  if book.entries.is_empty() and json.try_decode<Listing>(text) is none { return none }
  book
}

pub fn MarkBook.entry(self, sheet: Sheet) -> Entry {
  claim result.sheet == sheet
  claim if @entries.any(entry => entry.sheet == sheet) {
    @entries.has(result)
  } else {
    result.moves.is_empty() and result.score is none
  }

  @entries.first_where(entry => entry.sheet == sheet) else Entry { sheet, moves: [], score: none }
}

pub fn MarkBook.record(edit self, sheet: Sheet, marking: Marking) {
  spec before = old @entry(sheet)
  claim @entry(sheet).latest_moves() == marking.moves and @latest_sheet() == sheet
  claim if before.score is none {
    @entry(sheet).moves == marking.moves
      and @entry(sheet).score == if marking.is_finished() { some(marking.score()) } else { none }
  }

  // A try is called practice exactly when the sheet already had a score.
  claim @entry(sheet).standing_score(marking) == before.score

  // Whatever is played, on any sheet, every score stays, and so does the working that earned it.
  claim every scored: Sheet {
    if (old self).entry(scored).score is some(score) {
      @entry(scored).score == score and @entry(scored).moves == (old self).entry(scored).moves
    }
  }

  // No other sheet's marking is lost, and this one isn't counted twice.
  claim @entries == (old @entries).filter(entry => entry.sheet != sheet) + [@entry(sheet)]

  entry = @entry(sheet)
  if entry.score is not none { return @put(Entry { ..entry, practice: marking.moves }) }
  score = if marking.is_finished() { some(marking.score()) } else { none }
  @put(Entry { sheet, moves: marking.moves, score, practice: none })
}

// A saved score may have counted moves that no longer do. Practice has no say in the new one.
pub fn MarkBook.correct(edit self, sheet: Sheet, homework: Homework) {
  spec before = old @entry(sheet)
  spec first = Marking.replayed(homework, before.moves)
  claim @entry(sheet).score == if first.is_finished() { some(first.score()) } else { before.score }
  claim @entry(sheet).moves == before.moves and @entry(sheet).practice == before.practice
  claim @entries == (old @entries).filter(entry => entry.sheet != sheet) + [@entry(sheet)]

  entry = @entry(sheet)
  @put(Entry { ..entry, score: entry.earned_score(homework) })
}

fn MarkBook.put(edit self, take entry: Entry) {
  @entries.retain(other => other.sheet != entry.sheet)
  @entries.push(entry)
}

pub fn MarkBook.latest_sheet(self) -> Sheet {
  @entries.last()?.sheet else Sheet { pupil: :pip, number: 1 }
}

pub fn MarkBook.scores(self, pupil: Pupil) -> List<Int> {
  @entries.filter(entry => entry.sheet.pupil == pupil).filter_map(entry => entry.score)
}
