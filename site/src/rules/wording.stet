// Puts an argument into a pupil's words. Slips go through the same code as sound lines, though some
// wordings, such as "only if", still come only or mostly in slips.
import ./argument { Argument, Direction }
import ./clue { Clue, House }
import ./fact { Fact, Ground }
import ./grid { Cell, Digit }
import ./sentence { Sentence }

// The words of each sentence, in order.
pub fn wording_of(argument: Argument) -> List<Text> {
  (cell, digit) = (argument.step.cell.label(), argument.step.digit)
  match argument.reason {
    :only_number(facts) => facts.map(observation) + ["That leaves only {digit}."]
    :only_place(house, facts) =>
      ["{title(house)} needs a {digit}."] + facts.map(obstacle) + ["That leaves only {cell}."]
    :pair(house, partner, order, neighbor) => [
      "{title(house)} still needs {listed([digit, partner].sorted(), "and")}.",
      "{cell} is {order.name} than {neighbor.label()}, so it gets the {digit}.",
    ]
    :implication(facts, rival, decider, direction) => facts.map(observation) + [
      "So {cell} is {listed([digit, rival].sorted(), "or")}.",
      conditional(decider, digit, direction),
      "{witness(decider)} it is, so it's {digit}.",
    ]
    :long(_, long) => long.map(sentence => in_words(sentence, argument.step.cites))
  }
}

fn in_words(sentence: Sentence, cites: [Clue]) -> Text {
  (cell, digits) = (sentence.cell.label(), listed(sentence.digits, "or"))
  names = named(sentence.names, cites)
  leave = if sentence.names.size == 1 { "leaves" } else { "leave" }
  match sentence.role {
    :listing => "{capitalized(names)} {leave} {digits} for {cell}."
    :supposing => "Suppose it's {digits}."
    :forcing => "Then {names} {leave} only {digits} for {cell}."
    :clashing(forced, :taken(_)) => "But {names} has a {forced}."
    :clashing(_, ground) => "But {names} says {cell} is {relation(ground)}."
    :rejecting => "So {cell} is {digits}."
    :trying_case => {
      case = sentence.supposed else panic("a case supposes something")
      "If it's {case.digit}, {names} {leave} only {digits} for {cell}."
    }
    :closing_cases(2) => "Either way, {cell} is {digits}."
    :closing_cases(_) => "In every case, {cell} is {digits}."
    :using_up(_, pair) => "Those two use up {names}'s {listed(pair, "and")}."
    :settling => "So {names} {leave} only {digits} for {cell}."
  }
}

// A line that cites just one sign, or one dot, needn't say which.
pub fn named(clues: [Clue], cites: [Clue]) -> Text {
  names = clues.map(clue => match clue {
    :sign(_, _) if cites.count(cited => cited is :sign(_, _)) == 1 => "the sign"
    :dot(_, _) if cites.count(cited => cited is :dot(_, _)) == 1 => "the dot"
    else => full_name(clue)
  })

  joined(names, "and")
}

// A sign is named by where it stands, since spelling it out would give a misreading away.
pub fn full_name(clue: Clue) -> Text {
  match clue {
    :house(house) => house.label()
    :sign(a, b) => "the {[a.label(), b.label()].sorted().join("–")} sign"
    :dot(a, b) => "the {a.label()}–{b.label()} dot"
  }
}

fn observation(fact: Fact) -> Text {
  cell = fact.cell.label()
  match fact.ground {
    :taken(house) if fact.rules_out is [digit] => "{title(house)} already has a {digit}."
    :taken(house) => "{title(house)} already has {listed(fact.rules_out, "and")}."
    :ordered(_, _, none) =>
      "{cell} is {relation(fact.ground)}, so it can't be {listed(fact.rules_out, "or")}."
    else => "{cell} is {relation(fact.ground)}."
  }
}

fn obstacle(fact: Fact) -> Text {
  cell = fact.cell.label()
  match fact.ground {
    :taken(house) => "It can't go in {cell}, as {house.label()} has one."
    else => "It can't go in {cell}, as that's {relation(fact.ground)}."
  }
}

// Each direction has two phrasings, so that it can't be told by where the "if" stands.
fn conditional(decider: Fact, digit: Digit, direction: Direction) -> Text {
  premise = relation(decider.ground)
  begins_with_if = (decider.cell.row + decider.cell.column) % 2 == 1
  match direction {
    :forward if begins_with_if => "If it's {premise}, it's {digit}."
    :forward => "It's {digit} if it's {premise}."
    :backward if begins_with_if => "If it's {digit}, it's {premise}."
    :backward => "It's {digit} only if it's {premise}."
  }
}

fn witness(fact: Fact) -> Str {
  match fact.cites {
    [:dot(_, _)] => "The dot says"
    [_] => "The sign says"
    else => "The signs say"
  }
}

fn relation(ground: Ground) -> Text {
  match ground {
    :taken(house) => "in {house.label()}"
    :beside(neighbor, digit) => "one away from {square(neighbor, digit)}"
    :ordered(order, path, end) => {
      last = path.size - 1
      stops = path[..last].map(cell => cell.label()) + [square(path[last], end)]
      stops.map(stop => "{order.name} than {stop}").join(", which is ")
    }
  }
}

fn square(cell: Cell, digit: Digit?) -> Text {
  if digit is some(known) { "the {known} in {cell.label()}" } else { cell.label() }
}

fn title(house: House) -> Text { capitalized(house.label()) }

fn capitalized(words: Str) -> Text { words[..1].upper_ascii() + words[1..] }

// Writes a list such as "1, 2 or 4".
pub fn listed(digits: [Digit], conjunction: Str) -> Text {
  joined(digits.map(digit => "{digit}"), conjunction)
}

fn joined(words: [Text], conjunction: Str) -> Text {
  last = words.size - 1
  if last < 1 { words.join("") } else { "{words[..last].join(", ")} {conjunction} {words[last]}" }
}
