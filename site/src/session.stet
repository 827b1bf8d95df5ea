// The page's state: the open sheet, the mark book in which each move is saved, and any messages.
import router
import storage
import ./address { addressed_sheet, is_mistyped, link_to }
import ./desk/desk { Action, Desk }
import ./desk/mark_book { MarkBook, read_mark_book }
import ./desk/message { Message }
import ./rules/author { homework_for }
import ./rules/marking { Marking }
import ./rules/sheet { Sheet }

live slot =
  storage.slot("mark-book", MarkBook {}, from_text: read_mark_book, on.outside_change: catch_up())

pub live saved = @slot.value
pub var open_sheet = addressed_sheet() else @saved.latest_sheet()
pub var open_desk = resumed(@open_sheet, @saved)
pub live standing_score = @saved.entry(@open_sheet).standing_score(@open_desk.marking)

var raised = Set<Message>()
pub live messages = Message.all.filter(message => @raised.has(message))

pub fn dismiss(message: Message) { _ = @raised.swap_remove(message) }

fn resumed(sheet: Sheet, book: MarkBook) -> Desk {
  Desk(Marking.replayed(homework_for(sheet), book.entry(sheet).latest_moves()))
}

task follow_address {
  restart on addressed_sheet()

  if addressed_sheet() is some(sheet) { open(sheet) } else { mend_address() }
}

fn open(sheet: Sheet) {
  if sheet == @open_sheet { return }
  @open_sheet = sheet
  @open_desk = resumed(sheet, @saved)
  dismiss(:mistyped_address)
}

// An address that names no sheet is replaced with the open sheet's.
fn mend_address() {
  if is_mistyped() { @raised.add(:mistyped_address) }
  router.replace(link_to(@open_sheet))
}

// The pile shows the score that was saved, which may have counted moves that no longer do.
task correct_stale_score {
  restart on @open_sheet

  (sheet, homework) = (@open_sheet, @open_desk.marking.homework)
  entry = @saved.entry(sheet)
  if entry.score == entry.earned_score(homework) { return }
  read_again()
  @slot.change(book => book.correct(sheet, homework))
}

// Another tab may have the same sheet open. What's saved can have moves that no longer count, so
// it's replayed before it's compared.
fn catch_up() {
  marking = Marking.replayed(@open_desk.marking.homework, @saved.entry(@open_sheet).latest_moves())
  if marking.moves != @open_desk.marking.moves { @open_desk = Desk(marking) }
}

task watch_for_unreadable_book {
  restart on @slot.is_unreadable

  if @slot.is_unreadable { @raised.add(:unreadable_book) }
}

// A tab that was frozen may have missed a write, so this comes before each change. The change would
// replace unreadable text before the task above could see it.
fn read_again() {
  was_unreadable = @slot.is_unreadable
  @slot.read_again()
  if @slot.is_unreadable and not was_unreadable { @raised.add(:unreadable_book) }
}

pub fn act(action: Action) {
  read_again()
  moves_before = @open_desk.marking.moves.size
  @open_desk.act(action)
  if @open_desk.marking.moves.size != moves_before { save() }
}

fn save() {
  (current, progress) = (@open_sheet, @open_desk.marking)
  @slot.change(book => book.record(current, progress))
}
