import random
import ./notation { at, column, dot, grid_of, less, picture_of, row }

fn refutation(picture: Str, cell: Str, digit: Digit, cites: List<Clue>) -> Text? {
  step = Step { cell: at(cell), digit, cites }
  find_counterexample(grid_of(picture), step).map(filling => picture_of(filling))
}

test "a right answer doesn't follow until every clue that it needs is cited" {
  expect refutation("1.. ... .2.", "B1", 3, [row(1), column("B")]) is none
  expect refutation("1.. ... .2.", "B1", 3, [row(1)]) == "123 ... .2."
  expect refutation("1.. ... .2.", "B1", 3, []) == "11. ... .2."
}

test "signs and dots work through blanks" {
  expect refutation("... ... ...", "A1", 1, [less("A1", "B1"), less("B1", "B2")]) is none
  expect refutation("... ... ...", "A1", 1, [less("A1", "B1")]) == "23. ... ..."
  expect refutation("... ... ...", "B1", 2, [row(1), dot("A1", "B1"), dot("B1", "C1")]) is none
}

test "an answer can be possible without following, and impossible without breaking a clue yet" {
  (digit, is_possible) = each((1, false), (2, true), (3, true), (4, false))
  step = Step { cell: at("B1"), digit, cites: [less("A1", "B1"), less("B1", "C1")] }
  expect answer_is_possible(grid_of(".... .... .... ...."), step) == is_possible
}

// The model below shares nothing with the search. It tries every way to fill a 3 by 3 grid.
fn model_obeys(numbers: [Int], clue: Clue) -> Bool {
  match clue {
    :house(:row(r)) => [0, 1, 2].map(c => numbers[r * 3 + c]).sorted() == [1, 2, 3]
    :house(:column(c)) => [0, 1, 2].map(r => numbers[r * 3 + c]).sorted() == [1, 2, 3]
    :sign(a, b) => numbers[a.row * 3 + a.column] < numbers[b.row * 3 + b.column]
    :dot(a, b) => numbers[a.row * 3 + a.column] - numbers[b.row * 3 + b.column] is 1 | -1
  }
}

fn model_follows(grid: Grid, step: Step) -> Bool {
  if grid.blanks().first() is some(blank) {
    return grid.digits().all(digit => model_follows(grid.with_digit(blank, digit), step))
  }

  numbers = grid.cells().filter_map(cell => grid.at(cell)).map(digit => Int(digit))
  grid.at(step.cell) == step.digit or not step.cites.all(clue => model_obeys(numbers, clue))
}

test "the search agrees with trying every filling" (seed: u32) {
  var rng = random.new(seed), grid = grid_of("123 231 312")
  cells = rng.sample(grid.cells(), rng.between(1, 6))
  for cell in cells { grid = grid.without(cell) }
  clues = [
    row(1), row(2), row(3), column("A"), column("B"), column("C"),
    less("A1", "B1"), less("B2", "B1"), less("C2", "C3"), dot("A2", "B2"), dot("B2", "B3"),
  ]
  step = Step { cell: cells[0], digit: rng.between(1, 3), cites: rng.sample(clues, rng.below(6)) }
  expect (find_counterexample(grid, step) is none) == model_follows(grid, step)
}
