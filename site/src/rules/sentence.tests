import ./notation { at, column, dot, grid_of, row }

fn false_ones(picture: Str, line: [Sentence]) -> List<Int> {
  flaws_in(grid_of(picture), line).map(flaw => flaw.at)
}

fn says(cell: Str, digits: List<Digit>, names: List<Clue>) -> Sentence {
  Sentence { role: :listing, names, cell: at(cell), digits }
}

fn if_a1_is(digit: Digit, sentence: Sentence) -> Sentence {
  Sentence { ..sentence, supposed: Mark { cell: at("A1"), digit } }
}

const a1_is_1_or_3 = says("A1", [1, 3], [column("A")])
const first_case = if_a1_is(1, says("B1", [2], [dot("A1", "B1")]))
const second_case = if_a1_is(3, says("B1", [2], [dot("A1", "B1"), column("B")]))
const b1_is_2 = says("B1", [2], [])
const position = "..... 2.... 4.... 5.... .4..."

test "a sentence can lean on the ones before it, but not on those after" {
  expect false_ones(position, [a1_is_1_or_3, first_case, second_case, b1_is_2]).is_empty()
  expect false_ones(position, [first_case, second_case, b1_is_2, a1_is_1_or_3]) == [2]
}

test "a sentence can't lean on a clue that only another one names" {
  unnamed = Sentence { ..second_case, names: [dot("A1", "B1")] }
  expect false_ones(position, [says("B2", [1, 3, 5], [row(2), column("B")]), unnamed]) == [1]
}

test "what's supposed holds only within its own case" {
  expect false_ones(position, [a1_is_1_or_3, first_case, b1_is_2]) == [2]
}

test "a false sentence doesn't spoil the ones that follow from it" {
  line = [a1_is_1_or_3, first_case, second_case, b1_is_2]
  [flaw] = flaws_in(grid_of("..... 2.... ..... 5.... .4..."), line) else panic("just one is false")
  expect flaw.at == 0 and flaw.exception.at(at("A1")) == 4
}

test "a clash is true only if its case is impossible" {
  expect false_ones(position, [if_a1_is(2, says("A1", [], [column("A")]))]).is_empty()
  expect false_ones(position, [if_a1_is(3, says("A1", [], [column("A")]))]) == [0]
}
