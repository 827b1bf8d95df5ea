import ../rules/argument { Argument }
import ../rules/author { homework_for }
import ../rules/long { cases_example, pair_example, supposing_example }
import ../rules/marking { Marking }
import ../rules/sheet { Sheet }
import ./desk { Action, Desk }
import ./scene { scene_of }

// The jottings at each sentence, written as "A1=23 B1=4".
fn jotted(line: Argument) -> List<Text> {
  sentences = line.sentences()
  List.filled_by(sentences.size, i => {
    jottings_after(sentences[..i + 1])
      .map(jotting => "{jotting.cell.label()}={jotting.digits.map(digit => "{digit}").join("")}")
      .join(" ")
  })
}

expect jotted(supposing_example()) == ["A1=23", "A1=3", "A1=3 B1=4", "A1=3 B1=4", "A1=2"]
expect jotted(cases_example()) == ["A1=13", "A1=1 B1=2", "A1=3 B1=2", "A1=13 B1=2"]
expect jotted(pair_example()) == ["A1=23", "A1=23 B1=23", "A1=23 B1=23", "A1=23 B1=23 C1=1"]

test "every long line, slip or not, can be stepped through and back, and pencils only blanks" {
  homework = homework_for(Sheet { pupil: :vera, number: each(1..=60) })
  var desk = Desk(Marking(homework))
  for line in homework.working.lines {
    (before, sentences) = (copy desk, line.sentences())
    for i, sentence in sentences {
      desk.act(:next_sentence)
      scene = scene_of(desk)
      expect desk.sentence == i and scene.cited == sentence.names
      expect scene.jottings == jottings_after(sentences[..i + 1])
      expect scene.jottings.all(
        jotting => scene.squares.any(square => square.cell == jotting.cell and square.digit is none)
      )
    }

    desk.act(:next_sentence)
    for _ in sentences { desk.act(:previous_sentence) }
    expect desk == before and scene_of(desk).jottings.is_empty()
    desk.act(:tick)
  }
}

test "a game goes just the same however much is thought through" (number: u8, actions: [Action]) {
  start = Desk(Marking(homework_for(Sheet { pupil: :vera, number: Int(number) % 60 + 1 })))
  var plain = copy start, thoughtful = copy start
  for i, action in actions {
    if action is :next_sentence | :previous_sentence { continue }
    for _ in 0..=i % 5 { thoughtful.act(:next_sentence) }
    plain.act(action)
    thoughtful.act(action)
    expect (thoughtful.marking, thoughtful.stage, thoughtful.line)
      == (plain.marking, plain.stage, plain.line)
  }
}
