import icons { Icon }

// This takes up room above the book, where a toast would cover the board or the note's buttons.
pub view Notice(id: Literal, dismiss_label: Str, children: view(), on.dismiss) {
  task come_into_view { Window.scroll_into_view(id) }

  <div id={id} class="alert warning notice">
    <p role="alert">children()</p>
    <button class="ghost icon" aria-label={dismiss_label} on.click={on.dismiss()}>
      <Icon name={icons.x}/>
    </button>
  </div>
}
