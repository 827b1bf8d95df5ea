// The puzzle. Cells take the even tracks of a CSS grid, and signs and dots the tracks between them.
import ../desk/scene { Scene, Square }
import ../rules/clue { Clue, House }
import ../rules/grid { Cell, Side, column_letter }
import ./pen { Numeral, Ring }

pub view Board(side: Side, clues: [Clue], scene: Scene) {
  <div class="board side-{side}" role="group" aria-label="The grid">
    for square in scene.squares { <Tile square={square} scene={scene}/> }
    for i, clue in clues key i {
      is_cited = scene.cited.has(clue)
      if is_cited and clue is :house(house) { <Highlight house={house}/> }
      <ClueMark clue={clue} is_cited={is_cited}/>
    }
  </div>
}

fn track(position: Int) -> Int { 2 * position + 2 }

view Tile(square: Square, scene: Scene) {
  <button
    class="plain square ink-{square.ink.name}"
    class.blank={square.digit is none}
    style.grid-row={track(square.cell.row)}
    style.grid-column={track(square.cell.column)}
    aria-label={describe(square)}
    disabled
  >
    if square.digit is some(digit) {
      if square.ink == :printed { "{digit}" } else { <Numeral digit={digit} key={digit}/> }
    }
    if scene.target == square.cell { <Ring/> }
  </button>
}

fn describe(square: Square) -> Text {
  digit = square.digit else return "{square.cell.label()}, blank"
  "{square.cell.label()}, {square.ink.description} {digit}"
}

view Highlight(house: House) {
  match house {
    :row(row) => <div class="highlight across" style.grid-row={track(row)}></div>
    :column(column) => <div class="highlight down" style.grid-column={track(column)}></div>
  }
}

// The row and column tracks for a house's heading, a sign or a dot.
fn tracks_of(clue: Clue) -> (Int, Int) {
  match clue {
    :house(:row(row)) => (track(row), 1)
    :house(:column(column)) => (1, track(column))
    :sign(a, b) | :dot(a, b) => (a.row + b.row + 2, a.column + b.column + 2)
  }
}

view ClueMark(clue: Clue, is_cited: Bool) {
  <button
    class="plain clue"
    style.grid-row={tracks_of(clue).0}
    style.grid-column={tracks_of(clue).1}
    aria-label={clue.label()}
    aria-pressed={is_cited}
    disabled
  >
    <svg viewBox="-10 -10 20 20" aria-hidden="true">
      <circle class="halo" r="10"/>
      match clue {
        :house(:row(row)) => <text>"{row + 1}"</text>
        :house(:column(column)) => <text>{column_letter(column)}</text>
        :sign(smaller, larger) => <path d={chevron(smaller, larger)}/>
        :dot(_, _) => <circle class="dot" r="4.5"/>
      }
    </svg>
  </button>
}

// A sign points at the smaller number.
fn chevron(smaller: Cell, larger: Cell) -> Literal {
  if smaller.column < larger.column { return "M3 -5L-4 0L3 5" }
  if smaller.column > larger.column { return "M-3 -5L4 0L-3 5" }
  if smaller.row < larger.row { "M-5 3L0 -4L5 3" } else { "M-5 -3L0 4L5 -3" }
}
