// What's jotted on the grid while a long line is thought through. It's drawn from the sentences
// alone, true or false, so a slip looks like any other line.
import ../rules/grid { Cell, Digit }
import ../rules/sentence { Sentence }

// The cell holds one of these digits, as far as the line has said.
pub data Jotting { cell: Cell, digits: List<Digit> }

// What stands once these sentences have been read. Only the last one's case is still open.
pub fn jottings_after(read: [Sentence]) -> List<Jotting> {
  case = read.last()?.supposed
  var jotted = Map<Cell, List<Digit>>()
  for sentence in read {
    if sentence.supposed is some(mark) {
      if mark != case { continue }
      jotted[mark.cell] = [mark.digit]
    }

    // These two only rule numbers out, and have none to write.
    if sentence.role is :clashing(_, _) | :using_up(_, _) { continue }
    jotted[sentence.cell] = sentence.digits
  }

  jotted.map((cell, digits) => Jotting { cell, digits })
}
