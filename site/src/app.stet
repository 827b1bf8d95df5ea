import icons { Icon }
import site
import ./keys
import ./session
import ./views/book { Book }
import ./views/help { Help }
import ./views/notice { Notice }
import ./views/pile { Pile }

const config = site.Config { base: "./" }

view Page() {
  var shows_pile = false
  var shows_help = false

  <div
    class="desk light"
    on.keydown={keys.press(event, if event.target_is_self { :nowhere } else { :other_control })}
  >
    <header class="masthead">
      <h1>"Mark the Solver's Homework"</h1>
      <button aria-label="Homework pile" on.click={@shows_pile = true}>
        <Icon name={icons.layers}/><span class="wide-only">"Homework pile"</span>
      </button>
      <button aria-label="How to mark" on.click={@shows_help = true}>
        <Icon name={icons.circle_help}/><span class="wide-only">"How to mark"</span>
      </button>
    </header>
    for message in session.messages {
      <Notice
        message={message}
        open_sheet={session.open_sheet}
        on.dismiss={session.dismiss(message)}
      />
    }
    <Book
      sheet={session.open_sheet}
      desk={session.open_desk}
      standing_score={session.standing_score}
      on.act={session.act(value)}
    />
    if @shows_pile {
      <Pile book={session.saved} current={session.open_sheet} on.close={@shows_pile = false}/>
    }
    if @shows_help { <Help on.close={@shows_help = false}/> }
  </div>
}
