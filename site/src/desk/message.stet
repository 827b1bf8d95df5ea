// What the page says above the book, until it's dismissed.
import ../rules/sheet { Sheet }

// Those that are showing come in this order. The label is what a screen reader calls the button.
pub table Message  | dismiss_label: Str {
  unreadable_book  | "Dismiss this message"
  mistyped_address | "Dismiss the message about the address"
}

pub fn Message.words(self, open_sheet: Sheet) -> Text {
  match self {
    :unreadable_book => "Your saved marking couldn't be read, so a new mark book has been started."
    :mistyped_address =>
      "That address named no sheet. This is {open_sheet.pupil.title}'s sheet {open_sheet.number}."
  }
}
