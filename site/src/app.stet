import icons { Icon }
import site
import ./keys
import ./session
import ./views/book { Book }
import ./views/help { Help }
import ./views/notice { Notice }
import ./views/pile { Pile }

const config = site.Config { base: "./" }

view Page() {
  var shows_pile = false
  var shows_help = false

  <div
    class="desk light"
    on.keydown={keys.press(event, if event.target_is_self { :nowhere } else { :other_control })}
  >
    <header class="masthead">
      <h1>"Mark the Solver's Homework"</h1>
      <button aria-label="Homework pile" on.click={@shows_pile = true}>
        <Icon name={icons.layers}/><span class="wide-only">"Homework pile"</span>
      </button>
      <button aria-label="How to mark" on.click={@shows_help = true}>
        <Icon name={icons.circle_help}/><span class="wide-only">"How to mark"</span>
      </button>
    </header>
    if session.shows_loss {
      <Notice id="loss" dismiss_label="Dismiss this message" on.dismiss={session.dismiss_loss()}>
        "Your saved marking couldn't be read, so a new mark book has been started."
      </Notice>
    }
    if session.shows_bad_address {
      <Notice
        id="bad-address"
        dismiss_label="Dismiss the message about the address"
        on.dismiss={session.dismiss_bad_address()}
      >
        "That address named no sheet. "
        "This is {session.open_sheet.pupil.title}'s sheet {session.open_sheet.number}."
      </Notice>
    }
    <Book
      sheet={session.open_sheet}
      desk={session.open_desk}
      standing_score={session.standing_score}
      on.act={session.act(value)}
    />
    if @shows_pile {
      <Pile book={session.saved} current={session.open_sheet} on.close={@shows_pile = false}/>
    }
    if @shows_help { <Help on.close={@shows_help = false}/> }
  </div>
}
