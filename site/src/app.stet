import icons { Icon }
import site
import widgets/shortcuts
import ./desk/keys { commands_for }
import ./session
import ./views/book { Book }
import ./views/help { Help }
import ./views/notice { Notice }
import ./views/pile { Pile }
import ./views/tool { note_tab_press }

const config = site.Config { base: "./" }

view Page() {
  var shows_pile = false
  var shows_help = false
  var listener = shortcuts.Listener()

  live is_writing = session.open_desk.stage is :challenging(_) | :drafting(_)

  fn press(key: KeyEvent) {
    if key.key == "Tab" { note_tab_press() }

    // No control has the focus after a click on one that's disabled, or that the click removes.
    if key.key == "Enter" and key.target_is_self and @is_writing {
      key.prevent_default()
      if not key.repeat { session.act(:submit) }
      return
    }

    session.act(@listener.press(key, commands_for(session.open_desk)) else return)

    // The focus follows the cursor, since that's where Enter hands an answer in.
    if @is_writing { Window.focus("cursor") }
  }

  <div class="desk light" on.keydown={press(event)}>
    <header class="masthead">
      <h1>"Mark the Solver's Homework"</h1>
      <button aria-label="Homework pile" on.click={@shows_pile = true}>
        <Icon name={icons.layers}/><span class="wide-only">"Homework pile"</span>
      </button>
      <button aria-label="How to mark" on.click={@shows_help = true}>
        <Icon name={icons.circle_help}/><span class="wide-only">"How to mark"</span>
      </button>
    </header>
    if session.shows_loss {
      <Notice id="loss" dismiss_label="Dismiss this message" on.dismiss={session.dismiss_loss()}>
        "Your saved marking couldn't be read, so a new mark book has been started."
      </Notice>
    }
    if session.shows_bad_address {
      <Notice
        id="bad-address"
        dismiss_label="Dismiss the message about the address"
        on.dismiss={session.dismiss_bad_address()}
      >
        "That address named no sheet. "
        "This is {session.open_sheet.pupil.title}'s sheet {session.open_sheet.number}."
      </Notice>
    }
    <Book
      sheet={session.open_sheet}
      desk={session.open_desk}
      standing_score={session.standing_score}
      on.act={session.act(value)}
    />
    if @shows_pile {
      <Pile book={session.saved} current={session.open_sheet} on.close={@shows_pile = false}/>
    }
    if @shows_help { <Help on.close={@shows_help = false}/> }
  </div>
}
