import icons { Icon }
import ../desk/desk { Action }
import ../rules/grid { Digit, Side }
import ./pen { Numeral }
import ./tool { Tool }

pub view Keypad(side: Side, chosen: Digit?, on.act: Action) {
  <div class="keypad" role="group" aria-label="Numbers">
    for digit in 1..=side {
      <Tool
        class="key"
        aria-label="Number {digit}"
        aria-pressed={chosen == digit}
        on.click={on.act(:enter(digit))}
        on.hand_in={on.act(:submit)}
      >
        <Numeral digit={digit}/>
      </Tool>
    }
    <button class="key" aria-label="Erase" disabled={chosen is none} on.click={on.act(:erase)}>
      <Icon name={icons.eraser}/>
    </button>
  </div>
}
