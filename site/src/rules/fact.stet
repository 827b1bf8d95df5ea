// The small observations from which a pupil's reasons are built.
import ./clue { Clue, House, houses_of }
import ./grid { Cell, Digit, Grid }

pub type Order = less | greater

pub fn Order.flipped(self) -> Order {
  if self == :less { :greater } else { :less }
}

pub type Ground =
  | taken(House)
  // Signs that all point one way lead along `path`, whose last cell holds `end`.
  | ordered(order: Order, path: List<Cell>, end: Digit?)
  | beside(neighbor: Cell, digit: Digit)

// A reason why some digits can't go in a cell.
pub data Fact { cell: Cell, rules_out: List<Digit>, ground: Ground, cites: List<Clue> }

// `links` are the puzzle's signs and dots. The plainest facts come first.
pub fn facts_about(grid: Grid, links: [Clue], cell: Cell) -> List<Fact> {
  var facts = houses_of(cell).map(house => house_fact(grid, house, cell))
  facts += links.filter_map(link => dot_fact(grid, link, cell))
  for order in Order.all { facts += sign_facts(grid, links, cell, order) }
  facts.filter(fact => not fact.rules_out.is_empty()).sorted_by(fact => fact.cites.size)
}

pub fn house_fact(grid: Grid, house: House, cell: Cell) -> Fact {
  rules_out = house.cells(grid.side).filter_map(other => grid.at(other)).sorted()
  Fact { cell, rules_out, ground: :taken(house), cites: [:house(house)] }
}

fn dot_fact(grid: Grid, link: Clue, cell: Cell) -> Fact? {
  neighbor = match link {
    :dot(a, b) if a == cell => b
    :dot(a, b) if b == cell => a
    else => return none
  }

  known = try grid.at(neighbor)
  rules_out = grid.digits().filter(digit => (digit - known).abs() != 1)
  Fact { cell, rules_out, ground: :beside(neighbor, known), cites: [link] }
}

// A pupil follows a sign to the next cell, and if that's blank, follows one more.
fn sign_facts(grid: Grid, links: [Clue], cell: Cell, order: Order) -> List<Fact> {
  var facts = List<Fact>()
  for first in links {
    near = across(first, cell, order) else continue
    facts.push(order_fact(grid, cell, order, [near], [first]))
    if not grid.is_blank(near) { continue }
    for second in links {
      far = across(second, near, order) else continue
      facts.push(order_fact(grid, cell, order, [near, far], [first, second]))
    }
  }

  facts
}

// The cell that `cell` is less or greater than, if the link is a sign that says so.
fn across(link: Clue, cell: Cell, order: Order) -> Cell? {
  match link {
    :sign(smaller, larger) if order == :less and smaller == cell => larger
    :sign(smaller, larger) if order == :greater and larger == cell => smaller
    else => none
  }
}

pub fn order_fact(grid: Grid, cell: Cell, order: Order, path: [Cell], cites: [Clue]) -> Fact {
  end = grid.at(path[path.size - 1])
  rules_out = match order {
    :less => grid.digits().filter(digit => digit > (end else grid.side) - path.size)
    :greater => grid.digits().filter(digit => digit < (end else 1) + path.size)
  }

  Fact { cell, rules_out, ground: :ordered(order, path, end), cites }
}

pub fn digits_left(grid: Grid, facts: [Fact]) -> List<Digit> {
  grid.digits().filter(digit => not facts.any(fact => fact.rules_out.has(digit)))
}

// Drops each fact that adds nothing to the others, starting with the most involved.
pub fn essential(grid: Grid, facts: [Fact]) -> List<Fact> {
  left = digits_left(grid, facts)
  var kept = facts.list()
  for i in reverse 0..facts.size {
    fact = kept.remove(i)
    if digits_left(grid, kept) != left { kept.insert(i, fact) }
  }

  kept
}
