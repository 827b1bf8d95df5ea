// The sticky note that says what to do next, and has the buttons to do it.
import icons { Icon }
import ../desk/advice { guidance, heading, hint, on_practice }
import ../desk/attempt { Attempt }
import ../desk/desk { Action, Desk }
import ../desk/draft { Draft }
import ../rules/marking { Marking, full_marks }
import ./click_aware_button { ClickAwareButton }
import ./keypad { Keypad }

// There's a `standing_score` only during practice.
pub view Note(desk: Desk, standing_score: Int?, next_sheet: Href, on.act: Action) {
  <section
    class="note"
    class.setback={desk.is_setback()}
    class.under-long-line={desk.stage is :reading and not desk.sentences().is_empty()}
    aria-label="Your move"
  >
    <h2>{heading(desk)}</h2>
    <p role="status">{guidance(desk)}</p>
    if standing_score is some(score) { <p class="practice">{on_practice(desk, score)}</p> }
    if hint(desk) is some(words) {
      <p class="hint" role="alert"><Icon name={icons.lightbulb}/>{words}</p>
    }
    match desk.stage {
      :challenging(attempt) => <Keypad
        side={desk.side()}
        chosen={attempt.mark_at(attempt.cursor)}
        on.act={on.act(value)}
      />
      :caught(_) => <p class="aside">
        "The red numbers obey every clue that the line cites. No other clue counts."
      </p>
      :drafting(draft) => <Drafting desk={desk} draft={draft} on.act={on.act(value)}/>
      :finished => <Report marking={desk.marking} is_practice={standing_score is not none}/>
      else => {}
    }
    <footer>
      <Buttons desk={desk} next_sheet={next_sheet} on.act={on.act(value)}/>
      if desk.has_hint() {
        // The second half of a double click may have been meant for the button that was here
        // before.
        <ClickAwareButton
          focus={:hint}
          class="end"
          aria-label="Hint, for one mark"
          on.click={if event.click_count <= 1 { on.act(:hint) }}
        >
          "Hint"<small>"−1"</small>
        </ClickAwareButton>
      }
    </footer>
  </section>
}

view Buttons(desk: Desk, next_sheet: Href, on.act: Action) {
  match desk.stage {
    :reading => {
      is_at_end = desk.line == desk.marking.last_line_read() and desk.line < desk.marking.ticked
      <button aria-label="Previous line" disabled={desk.line == 0} on.click={on.act(:back)}>
        <Icon name={icons.arrow_left}/>
      </button>
      <button class="primary" disabled={is_at_end} on.click={on.act(:tick)}>
        <Icon name={icons.check} class="wide-only"/>"It follows"
      </button>
      <button class="red-pen" on.click={on.act(:challenge)}>
        <Icon name={icons.pen_line} class="wide-only"/>"Challenge it"
      </button>
    }
    :challenging(attempt) => {
      <button class="red-pen" disabled={not attempt.is_ready()} on.click={on.act(:submit)}>
        "Make my case"
      </button>
      <button on.click={on.act(:withdraw)}>"Withdraw"</button>
    }
    // This is at the far end, so that a double click can't skip the counterexample.
    :caught(_) => <button class="primary end" autofocus on.click={on.act(:submit)}>
      "Finish the grid"
    </button>
    :drafting(draft) => {
      <button class="primary" disabled={draft.ready_step() is none} on.click={on.act(:submit)}>
        <Icon name={icons.pen_tool}/>"Ink it in"
      </button>
    }
    :choosing => {}
    :finished => {
      <a class="button primary end" autofocus href={next_sheet}>
        "Next sheet"<Icon name={icons.arrow_right}/>
      </a>
      <button on.click={on.act(:start_over)}>"Mark it again"</button>
    }
  }
}

view Drafting(desk: Desk, draft: Draft, on.act: Action) {
  // The board's signs are small on a phone, so the clues that touch the cell are offered here too.
  live offered = desk.marking.homework.answer.clues.filter(clue => {
    draft.cites.has(clue) or clue.cells(desk.side()).has(draft.cell)
  })

  <div class="chips" role="group" aria-label="Clues to cite">
    for clue in @offered key clue.label() {
      <ClickAwareButton
        focus={:clue_on_note(clue)}
        class="chip"
        aria-label="Cite {clue.label()}"
        aria-pressed={draft.cites.has(clue)}
        disabled={not draft.can_toggle(clue)}
        on.click={on.act(:cite(clue))}
      >
        {clue.label()}
      </ClickAwareButton>
    }
  </div>
  <Keypad side={desk.side()} chosen={draft.digit} on.act={on.act(value)}/>
}

view Report(marking: Marking, is_practice: Bool) {
  <dl class="report">
    <div><dt>"Failed challenges"</dt><dd>"{marking.failed_challenges}"</dd></div>
    <div><dt>"Unsound steps"</dt><dd>"{marking.unsound_steps}"</dd></div>
    <div><dt>"Hints"</dt><dd>"{marking.hints()}"</dd></div>
  </dl>
  <svg
    class="sticker"
    class.gold={marking.score() == full_marks and not is_practice}
    viewBox="-50 -50 100 100"
    role="img"
    aria-label="{marking.score()} out of {full_marks}"
  >
    <path d="M0-44L16-21L43-13L26 9L27 37L0 28L-27 37L-26 9L-43-13L-16-21Z"/>
    <text y="11">"{marking.score()}"</text>
  </svg>
}
