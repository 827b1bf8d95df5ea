import icons { Icon }

// This takes up room above the book, where a toast would cover the board or the note's buttons.
pub view Loss(on.dismiss) {
  task come_into_view { Window.scroll_into_view("loss") }

  <div id="loss" class="alert warning loss">
    <p role="alert">"Your saved marking couldn't be read, so a new mark book has been started."</p>
    <button class="ghost icon" aria-label="Dismiss this message" on.click={on.dismiss()}>
      <Icon name={icons.x}/>
    </button>
  </div>
}
