import icons { Icon }
import ../desk/desk { Action }
import ../rules/grid { Digit, Side }
import ./pen { Numeral }

pub view Keypad(side: Side, chosen: Digit?, on.act: Action) {
  <div class="keypad" role="group" aria-label="Numbers">
    for digit in 1..=side {
      <button
        aria-label="Number {digit}"
        aria-pressed={chosen == digit}
        on.click={on.act(:enter(digit))}
      >
        <Numeral digit={digit}/>
      </button>
    }
    <button aria-label="Erase" disabled={chosen is none} on.click={on.act(:erase)}>
      <Icon name={icons.eraser}/>
    </button>
  </div>
}
