import ./fact { order_fact }
import ./notation { at, grid_of, less }

fn if_less(cell: Str, neighbor: Str, direction: Direction) -> Text {
  grid = grid_of(".... .... .... ....")
  fact = order_fact(grid, at(cell), :less, [at(neighbor)], [less(cell, neighbor)])
  conditional(fact, 1, direction)
}

// Only these words tell a sound "if" from a reversed one, and the proofs never see them.
test if_less {
  "A1", "B1", :forward  => "It's 1 if it's less than B1."
  "B1", "C1", :forward  => "If it's less than C1, it's 1."
  "A1", "B1", :backward => "It's 1 only if it's less than B1."
  "B1", "C1", :backward => "If it's 1, it's less than C1."
}
