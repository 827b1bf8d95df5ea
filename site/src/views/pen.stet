// Marks that are drawn as if by hand. Each stroke has a length of 1, so CSS can draw it in.
import ../rules/grid { Digit }

table strokes_of(digit: Digit) -> Literal {
  1    => "M38 36Q48 29 54 20Q52 50 50 80"
  2    => "M33 35C35 17 65 15 66 35C66 50 44 62 32 79Q52 75 70 77"
  3    => "M34 28C44 16 67 19 64 34C62 43 53 47 46 48C60 46 70 54 67 66C63 83 40 83 31 72"
  4    => "M50 20Q40 42 29 61Q50 61 72 58M60 36Q58 60 57 82"
  5    => "M66 22Q52 23 40 23L37 48C52 40 70 48 67 64C64 82 42 84 31 73"
  else => "M61 20C44 26 33 48 34 64C36 84 64 84 67 64C68 46 44 44 35 60"
}

pub view Numeral(digit: Digit) { <Stroke path={strokes_of(digit)} class="numeral"/> }

pub view Tick() { <Stroke path="M14 56Q28 66 37 82Q56 40 90 14" class="tick"/> }

pub view Cross() {
  <Stroke path="M20 16Q50 46 82 86M84 14Q46 48 18 88" class="cross"/>
}

pub view Ring() {
  <Stroke
    path="M62 8C28 0 4 22 5 52C7 84 34 97 58 94C84 90 98 66 94 42C90 16 66 3 36 13"
    class="ring"
  />
}

view Stroke(path: Literal, ...svg) {
  <svg viewBox="0 0 100 100" aria-hidden="true" ...><path d={path} pathLength="1"/></svg>
}
