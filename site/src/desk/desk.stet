// What the player is in the middle of. Unlike the marking, none of this is saved or scored.
import ../rules/marking { Marking }

pub type Stage = reading

pub type Desk {
  pub readonly marking: Marking,
  pub readonly stage: Stage,
  // The pupil's line that's being looked at.
  pub readonly line: Int,
}

pub fn Desk.new(marking: Marking) -> Desk {
  Desk { marking, stage: :reading, line: marking.last_line_read() }
}

pub type Action = tick | back | turn_to(Int)

// An action that makes no sense at this stage does nothing.
pub fn Desk.act(edit self, action: Action) {
  match @stage {
    :reading => @act_on_reading(action)
  }
}

fn Desk.act_on_reading(edit self, action: Action) {
  match action {
    :tick => {
      if @line == @marking.ticked { @marking.tick() }
      @turn_to(@line + 1)
    }
    :back => @turn_to(@line - 1)
    :turn_to(line) => @turn_to(line)
  }
}

fn Desk.turn_to(edit self, line: Int) {
  if 0 <= line <= @marking.last_line_read() { @line = line }
}
