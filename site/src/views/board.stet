// The puzzle. Cells take the even tracks of a CSS grid, and signs and dots the tracks between them.
import ../desk/desk { Action }
import ../desk/scene { Scene, Square }
import ../keys
import ../rules/clue { Clue }
import ../rules/grid { Cell, Digit, Side, column_letter }
import ../rules/wording { listed }
import ./click_aware_button { ClickAwareButton }
import ./pen { Numeral, Ring }

pub view Board(side: Side, clues: [Clue], scene: Scene, on.act: Action) {
  <div class="board side-{side}" role="group" aria-label="The grid">
    for square in scene.squares {
      <Tile square={square} scene={scene} on.act={on.act(value)}/>
    }
    for i, clue in clues key i {
      if scene.cited.has(clue) {
        <Highlight cells={clue.cells(side)} is_broken={scene.broken == clue}/>
      }
      <ClueMark clue={clue} scene={scene} on.act={on.act(value)}/>
    }
  </div>
}

fn track(position: Int) -> Int { 2 * position + 2 }

view Tile(square: Square, scene: Scene, on.act: Action) {
  live has_cursor = scene.cursor == square.cell
  live jotted = scene.jottings.first_where(jotting => jotting.cell == square.cell)?.digits else []

  <button
    class="plain square ink-{square.ink.name}"
    class.blank={square.digit is none}
    style.grid-row={track(square.cell.row)}
    style.grid-column={track(square.cell.column)}
    aria-label={describe(square, @jotted)}
    id={if @has_cursor { "cursor" }}
    aria-current={if @has_cursor { "true" }}
    disabled={not scene.open.has(square.cell)}
    on.click={on.act(:select(square.cell))}
    on.keydown={keys.press(event, :blank(square.cell))}
  >
    if square.digit is some(digit) {
      if square.ink == :printed { "{digit}" } else { <Numeral digit={digit} key={digit}/> }
    }
    if not @jotted.is_empty() {
      <span class="jotting" class.several={@jotted.size > 1}>
        for digit in @jotted { <span class="jotted"><Numeral digit={digit}/></span> }
      </span>
    }
    if scene.target == square.cell {
      <Ring/>
      if scene.disputed is some(answer) { <span class="disputed">"{answer}?"</span> }
    }
  </button>
}

fn describe(square: Square, jotted: [Digit]) -> Text {
  if not jotted.is_empty() {
    return "{square.cell.label()}, blank, with {listed(jotted, "or")} in pencil"
  }

  digit = square.digit else return "{square.cell.label()}, blank"
  "{square.cell.label()}, {square.ink.description} {digit}"
}

view Highlight(cells: [Cell], is_broken: Bool) {
  live first = cells[0]
  live last = cells[cells.size - 1]

  <div
    class="highlight"
    class.broken={is_broken}
    style.grid-row-start={track(min(@first.row, @last.row))}
    style.grid-row-end={track(max(@first.row, @last.row)) + 1}
    style.grid-column-start={track(min(@first.column, @last.column))}
    style.grid-column-end={track(max(@first.column, @last.column)) + 1}
  ></div>
}

// The row and column tracks for a house's heading, a sign or a dot.
fn tracks_of(clue: Clue) -> (Int, Int) {
  match clue {
    :house(:row(row)) => (track(row), 1)
    :house(:column(column)) => (1, track(column))
    :sign(a, b) | :dot(a, b) => (a.row + b.row + 2, a.column + b.column + 2)
  }
}

view ClueMark(clue: Clue, scene: Scene, on.act: Action) {
  <ClickAwareButton
    focus={:clue_on_board(clue)}
    class="plain clue"
    class.broken={scene.broken == clue}
    style.grid-row={tracks_of(clue).0}
    style.grid-column={tracks_of(clue).1}
    aria-label={clue.label()}
    aria-pressed={scene.cited.has(clue)}
    disabled={not scene.citable.has(clue)}
    on.click={on.act(:cite(clue))}
  >
    <svg viewBox="-10 -10 20 20" aria-hidden="true">
      <circle class="halo" r="10"/>
      match clue {
        :house(:row(row)) => <text>"{row + 1}"</text>
        :house(:column(column)) => <text>{column_letter(column)}</text>
        :sign(smaller, larger) => <path d={chevron(smaller, larger)}/>
        :dot(_, _) => <circle class="dot" r="4.5"/>
      }
    </svg>
  </ClickAwareButton>
}

// A sign points at the smaller number.
fn chevron(smaller: Cell, larger: Cell) -> Literal {
  if smaller.column < larger.column { return "M3 -5L-4 0L3 5" }
  if smaller.column > larger.column { return "M-3 -5L4 0L-3 5" }
  if smaller.row < larger.row { "M-5 3L0 -4L5 3" } else { "M-5 -3L0 4L5 -3" }
}
