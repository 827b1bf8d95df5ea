import icons { Icon }
import ../desk/desk { Action }
import ../rules/grid { Digit, Side }
import ./click_aware_button { ClickAwareButton }
import ./pen { Numeral }

pub view Keypad(side: Side, chosen: Digit?, on.act: Action) {
  <div class="keypad" role="group" aria-label="Numbers">
    for digit in 1..=side {
      <ClickAwareButton
        focus={:keypad(digit)}
        class="key"
        aria-label="Number {digit}"
        aria-pressed={chosen == digit}
        on.click={on.act(:enter(digit))}
      >
        <Numeral digit={digit}/>
      </ClickAwareButton>
    }
    <button class="key" aria-label="Erase" disabled={chosen is none} on.click={on.act(:erase)}>
      <Icon name={icons.eraser}/>
    </button>
  </div>
}
