import ../rules/author { homework_for }
import ../rules/marking { Marking }
import ../rules/samples { at_the_slip, each_sheet }
import ../rules/step { find_counterexample }

// A proof would say nothing if no real sheet met its conditions.
test "on every sheet, a whole counterexample can be marked and the grid taken up from there" {
  homework = homework_for(each_sheet())
  (line, grid) = (homework.slip_at, homework.working.before(homework.slip_at))
  whole = find_counterexample(grid, homework.working.step(line)) else panic("a slip has one")
  marks = grid.blanks().filter_map(cell => whole.at(cell).map(digit => Mark { cell, digit }))
  expect can_reach_line(Desk(Marking(homework)), line)

  var marking = at_the_slip(homework)
  expect can_mark_counterexample(Desk(marking), marks)
  expect marking.challenge(line, marks) == some(:upheld) and marking.red_numbers == whole

  var desk = Desk(marking)
  desk.act(:submit)
  expect can_ink_sound_step(desk, homework.answer.working.step(0))
  expect can_follow_hint(desk)
}
