import ./desk/desk { Desk }
import ./rules/author { homework_for }
import ./rules/marking { Marking }
import ./rules/sheet { Sheet }
import ./views/book { Book }

const first_sheet = Sheet { pupil: :pip, number: 1 }

view Page() {
  var desk = Desk(Marking(homework_for(first_sheet)))

  <div class="desk light">
    <header class="masthead"><h1>"Mark the Solver's Homework"</h1></header>
    <Book sheet={first_sheet} desk={@desk} on.act={@desk.act(value)}/>
  </div>
}
