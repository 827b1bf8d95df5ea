import icons { Icon }
import ../desk/message { Message }
import ../rules/sheet { Sheet }

// This takes up room above the book, where a toast would cover the board or the note's buttons.
pub view Notice(message: Message, open_sheet: Sheet, on.dismiss) {
  task come_into_view { Window.scroll_into_view(message.name) }

  <div id={message.name} class="alert warning notice">
    <p role="alert">{message.words(open_sheet)}</p>
    <button class="ghost icon" aria-label={message.dismiss_label} on.click={on.dismiss()}>
      <Icon name={icons.x}/>
    </button>
  </div>
}
