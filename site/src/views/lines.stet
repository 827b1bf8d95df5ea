// The written working, on ruled paper.
import ../desk/desk { Action, Desk }
import ../rules/step { Step }
import ../rules/wording { full_name, wording_of }
import ./pen { Cross, Tick }
import ./stepper { Stepper }

pub view Lines(desk: Desk, on.act: Action) {
  // The lines after a slip rest on it, so they go once it's caught.
  live line_count = if desk.marking.is_caught() {
    desk.line + 1
  } else {
    desk.marking.homework.working.lines.size
  }

  // The note below changes height, and may cover the line. A phone shows only that line anyway.
  task keep_in_view {
    restart on desk.line, desk.sentence, desk.stage, desk.marking.moves.size

    await next_draw()
    if not Window.matches_media("(max-width: 820px)") { Window.scroll_into_view("current-line") }
  }

  <ol class="lines" aria-label="The working">
    for i in 0..@line_count {
      if i <= desk.marking.last_line_read() {
        <PupilsLine desk={desk} line={i} on.act={on.act(value)}/>
      } else {
        <UnreadLine line={i}/>
      }
    }
    for i, step in desk.marking.correction.steps key i {
      <PlayersLine step={step} is_current={i == desk.marking.correction.steps.size - 1}/>
    }
  </ol>
}

view PupilsLine(desk: Desk, line: Int, on.act: Action) {
  live argument = desk.marking.homework.working.lines[line]
  live is_current = line == desk.line and desk.marking.correction.steps.is_empty()
  live is_faulty = line == desk.line and desk.marking.is_caught()

  <li
    class.faulty={@is_faulty}
    id={if @is_current { "current-line" }}
    aria-current={if @is_current { "step" }}
  >
    <span class="margin">
      if @is_faulty { <Cross/> } else if line < desk.marking.ticked { <Tick/> }
      "{line + 1}"
    </span>
    <p class="reason">
      <button
        class="plain answer"
        disabled={desk.stage is not :reading}
        on.click={on.act(:turn_to(line))}
      >
        {placement(@argument.step)}
      </button>
      for at, words in wording_of(@argument) key at {
        " "
        <span
          class.thought={@is_current and desk.sentence == at}
          class.false-sentence={@is_faulty and desk.marking.homework.flaw?.at == at}
        >
          {words}
        </span>
      }
    </p>
    if @is_current { <p class="cites">"Cites {citation(@argument.step)}"</p> }
    if @is_current and desk.stage is :reading and @argument.is_long() {
      <Stepper desk={desk} on.act={on.act(value)}/>
    }
  </li>
}

view PlayersLine(step: Step, is_current: Bool) {
  <li class="own" id={if is_current { "current-line" }} aria-current={if is_current { "step" }}>
    <span class="margin"><Tick/></span>
    <p><span class="answer">{placement(step)}</span>" From {citation(step)}"</p>
  </li>
}

fn placement(step: Step) -> Text { "{step.cell.label()} = {step.digit}" }

fn citation(step: Step) -> Text { step.cites.map(full_name).join(", ") }

// A line that hasn't been reached is a scribble, so that it gives no answers away.
view UnreadLine(line: Int) {
  <li class="unread" aria-hidden="true">
    <span class="margin">"{line + 1}"</span>
    <svg viewBox="0 0 440 28" preserveAspectRatio="xMinYMid meet">
      for word in 0..5 + line * 7 % 4 {
        <path
          transform="translate({word * 54} 19)"
          d={scribbles[(word * word + line) % scribbles.size]}
        />
      }
    </svg>
  </li>
}

const scribbles: List<Literal> = [
  "M0 0q5-12 6-2t7-3 6 1 7-2 6 2 9-2",
  "M0-4q4 8 7-1t6 1q3 5 6-9q0 17 7 8t7 1 10 0",
  "M0 0q7-2 6-13q-3 17 6 10t8 0 7-1 8 2",
  "M0-2q5-7 7-1t6-1 5 2q-1 13 5-1t8 1 7-2 7 1",
  "M0-1q6-8 7-2t7-1q4-14 4-3t8 3 8 0 7 1",
]
