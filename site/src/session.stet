// The page's state: the sheet that's open, and the mark book in which each move is saved.
import router
import storage
import ./address { addressed_sheet, is_mistyped, link_to }
import ./desk/desk { Action, Desk }
import ./desk/mark_book { MarkBook, read_mark_book }
import ./rules/author { homework_for }
import ./rules/marking { Marking }
import ./rules/sheet { Sheet }

live slot =
  storage.slot("mark-book", MarkBook {}, from_text: read_mark_book, on.outside_change: catch_up())

pub live saved = @slot.value
pub var open_sheet = addressed_sheet() else @saved.latest_sheet()
pub var open_desk = resumed(@open_sheet, @saved)
pub live standing_score = @saved.entry(@open_sheet).standing_score(@open_desk.marking)

// Whether the player is being told that the mark book couldn't be read.
pub var shows_loss = false

// Whether the player is being told that the address named no sheet.
pub var shows_bad_address = false

fn resumed(sheet: Sheet, book: MarkBook) -> Desk {
  Desk(Marking.replayed(homework_for(sheet), book.entry(sheet).latest_moves()))
}

task follow_address {
  restart on addressed_sheet()

  if is_mistyped() { @shows_bad_address = true }
  wanted = addressed_sheet() else return router.replace(link_to(@open_sheet))
  if wanted != @open_sheet {
    @open_sheet = wanted
    @open_desk = resumed(wanted, @saved)
    @shows_bad_address = false
  }

  // The pile shows the score that was saved, which may have counted moves that no longer do.
  (entry, homework) = (@saved.entry(wanted), @open_desk.marking.homework)
  if entry.score != entry.earned_score(homework) {
    read_again()
    @slot.change(book => book.correct(wanted, homework))
  }
}

pub fn dismiss_bad_address() { @shows_bad_address = false }

// Another tab may have the same sheet open. What's saved can have moves that no longer count, so
// it's replayed before it's compared.
fn catch_up() {
  marking = Marking.replayed(@open_desk.marking.homework, @saved.entry(@open_sheet).latest_moves())
  if marking.moves != @open_desk.marking.moves { @open_desk = Desk(marking) }
}

task watch_for_loss {
  restart on @slot.is_unreadable

  if @slot.is_unreadable { @shows_loss = true }
}

pub fn dismiss_loss() { @shows_loss = false }

// A tab that was frozen may have missed a write, so this comes before each change. The change would
// replace unreadable text before the task above could see it.
fn read_again() {
  was_unreadable = @slot.is_unreadable
  @slot.read_again()
  if @slot.is_unreadable and not was_unreadable { @shows_loss = true }
}

pub fn act(action: Action) {
  read_again()
  moves_before = @open_desk.marking.moves.size
  @open_desk.act(action)
  if @open_desk.marking.moves.size != moves_before { save() }
}

fn save() {
  (current, progress) = (@open_sheet, @open_desk.marking)
  @slot.change(book => book.record(current, progress))
}
