import icons { Icon }
import site
import ./session
import ./views/book { Book }
import ./views/pile { Pile }

const config = site.Config { base: "./" }

view Page() {
  var shows_pile = false

  <div class="desk light">
    <header class="masthead">
      <h1>"Mark the Solver's Homework"</h1>
      <button aria-label="Homework pile" on.click={@shows_pile = true}>
        <Icon name={icons.layers}/><span class="wide-only">"Homework pile"</span>
      </button>
    </header>
    <Book sheet={session.open_sheet} desk={session.open_desk} on.act={session.act(value)}/>
    if @shows_pile {
      <Pile book={session.saved} current={session.open_sheet} on.close={@shows_pile = false}/>
    }
  </div>
}
