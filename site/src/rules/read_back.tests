// The proofs cover what a long line's sentences mean, and not their words. So this reads the words
// back, as a player would, and judges what it finds.
import ./author { homework_for }
import ./clue { Clue }
import ./grid { Cell, Digit, Grid, Mark }
import ./lists { have_same_items }
import ./notation { at }
import ./sentence { Sentence, flaws_in }
import ./sheet { Sheet }
import ./wording { wording_of }

fn is_named(clue: Clue, text: Str, cites: [Clue]) -> Bool {
  (a, b, kind) = match clue {
    :house(house) => return text.lower_ascii().contains(house.label().lower_ascii())
    :sign(a, b) => (a.label(), b.label(), "sign")
    :dot(a, b) => (a.label(), b.label(), "dot")
  }

  is_alone =
    cites.count(other => other.label().contains(if kind == "sign" { "<" } else { "○" })) == 1
  text.contains("{a}–{b} {kind}")
    or text.contains("{b}–{a} {kind}")
    or (is_alone and text.contains("he {kind}"))
}

fn digits_in(words: [Str]) -> List<Digit> { words.filter_map(word => Digit.of(try word.to_int())) }

// A clash reports something that's there to be seen, with the supposed number written in.
fn is_seen(words: [Str], clue: Clue, grid: Grid, forced: Sentence) -> Bool {
  (here, there) = match (words, clue) {
    ([_, _, _, "has", "a", digit], :house(house)) => return digits_in([digit]) == forced.digits
      and house.cells(5).any(cell => grid.at(cell) == forced.digits[0])
    else =>
      (at(words[(words.find("says") else panic("it says nothing")) + 1]), at(words[words.size - 1]))
  }

  expect here == forced.cell and digits_in(words) == [grid.at(there)].filter_map(digit => digit)
  if words.has("less") { return clue == :sign(here, there) }
  if words.has("greater") { return clue == :sign(there, here) }
  words.has("away") and (clue == :dot(here, there) or clue == :dot(there, here))
}

fn read_back(grid: Grid, text: Str, cites: [Clue], earlier: [Sentence], about: Cell) -> Sentence {
  plain = text.replace(",", "").replace(".", "")
  words = plain.words().list()
  names = cites.filter(clue => is_named(clue, text, cites))
  last = words[words.size - 1]
  said = Sentence { role: :listing, names, cell: about, digits: [] }
  match words[0] {
    "Suppose" => {
      mark = Mark { cell: earlier[0].cell, digit: digits_in(words)[0] }
      return Sentence { ..said, supposed: mark, cell: mark.cell, digits: [mark.digit] }
    }
    "But" => {
      mark = earlier[1].supposed else panic("nothing is supposed")
      expect names.size == 1
        and is_seen(words, names[0], grid.with_digit(mark.cell, mark.digit), earlier[2])
      return Sentence { ..said, supposed: mark }
    }
    "Those" => {
      pair = digits_in(words[words.size - 3..])
      expect names.size == 1
        and earlier.all(one => one.digits == pair and names[0].cells(5).has(one.cell))
      return Sentence { ..said, digits: grid.digits().filter(digit => not pair.has(digit)) }
    }
    else => {}
  }

  verb = words.find_where(word => word is "leave" | "leaves")
    else return Sentence { ..said, cell: at(words[words.size - 3]), digits: digits_in([last]) }
  supposed = match words[0] {
    "Then" => earlier[1].supposed
    "If" => some(Mark { cell: earlier[0].cell, digit: digits_in(words)[0] })
    else => none
  }

  Sentence { ..said, supposed, cell: at(last), digits: digits_in(words[verb..]) }
}

test "read as words, every sentence of Vera's is true, but for one in a long slip" {
  homework = homework_for(Sheet { pupil: :vera, number: each(1..=60) })
  for i, line in homework.working.lines {
    if not line.is_long() { continue }
    (grid, step) = (homework.working.before(i), line.step)
    var read = List<Sentence>()
    for text in wording_of(line) {
      expect text.words().list().size <= 18
      read.push(read_back(grid, text, step.cites, read, step.cell))
    }

    expect read.size <= 6 and step.cites.size <= 5
    expect have_same_items(read.flat_map(sentence => sentence.names), step.cites)
    expect read.last() is some(last) and last.cell == step.cell and last.digits == [step.digit]
    false_ones = flaws_in(grid, read).map(flaw => flaw.at)
    expect false_ones == if i == homework.slip_at { [homework.flaw?.at else -1] } else { [] }
  }
}
