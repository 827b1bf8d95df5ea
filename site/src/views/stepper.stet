// The buttons for thinking a long line through, a sentence at a time.
import icons { Icon }
import ../desk/advice { narration }
import ../desk/desk { Action, Desk }

pub view Stepper(desk: Desk, on.act: Action) {
  live count = desk.sentences().size

  <div class="stepper" role="group" aria-label="Sentences">
    <button
      aria-label="Previous sentence"
      disabled={desk.sentence is none}
      on.click={on.act(:previous_sentence)}
    >
      <Icon name={icons.arrow_up}/>
    </button>
    <button class="onward" disabled={desk.sentence == @count - 1} on.click={on.act(:next_sentence)}>
      <Icon name={icons.arrow_down}/>
      if desk.sentence is none { "Think it through" } else { "Next sentence" }
    </button>
    if desk.sentence is some(at) { <span aria-hidden="true">"{at + 1} of {@count}"</span> }
    <span class="sr-only" role="status">{narration(desk)}</span>
  </div>
}
