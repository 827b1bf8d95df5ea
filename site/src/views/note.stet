// The sticky note that says what to do next, and has the buttons to do it.
import icons { Icon }
import ../desk/desk { Action, Desk }

pub view Note(desk: Desk, on.act: Action) {
  <section class="note" aria-label="Your move">
    match desk.stage {
      :reading => <Reading desk={desk} on.act={on.act(value)}/>
    }
  </section>
}

view Reading(desk: Desk, on.act: Action) {
  live line_count = desk.marking.homework.working.lines.size
  live has_ticked_all = desk.marking.ticked == @line_count

  <h2>"Does line {desk.line + 1} of {@line_count} follow?"</h2>
  <p role="status">
    if @has_ticked_all {
      "You've ticked every line, but one of them doesn't follow. Go back and look again."
    } else {
      "Use only the highlighted clues and the numbers already there. One line doesn't follow, though its answer may be right."
    }
  </p>
  <footer>
    <button
      class="icon"
      aria-label="Previous line"
      disabled={desk.line == 0}
      on.click={on.act(:back)}
    >
      <Icon name={icons.arrow_left}/>
    </button>
    <button
      class="primary"
      disabled={@has_ticked_all and desk.line == @line_count - 1}
      on.click={on.act(:tick)}
    >
      <Icon name={icons.check}/>"It follows"
    </button>
  </footer>
}
