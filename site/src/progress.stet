// How far a reshuffle's moves have got. The views ask this, and don't compare step numbers.
import ../../src/results { Results, Step }

// What each view of the moves needs, besides its own steps.
pub data Progress { reshuffle_id: Text, moves_made: Int, is_moving: Bool, my_id: Text }

pub fn Progress.of(results: Results, my_id: Str) -> Progress {
  Progress {
    reshuffle_id: results.id,
    moves_made: results.moves_made,
    is_moving: results.phase is :moving,
    my_id,
  }
}

// ## One move

pub fn Progress.is_made(self, step: Step) -> Bool { step.number <= @moves_made }
pub fn Progress.is_next(self, step: Step) -> Bool { @is_moving and step.number == @moves_made + 1 }
pub fn Progress.is_called_off(self, step: Step) -> Bool { not @is_moving and not @is_made(step) }
pub fn Progress.is_mine(self, step: Step) -> Bool { step.person_id == @my_id }

pub fn Progress.may_undo(self, step: Step) -> Bool {
  @is_moving and step.number == @moves_made and step.may_record
}

// ## A loop's, a chain's or a person's moves

// Only a chain is ever stopped partway, since a loop has to be finished before the wrap-up.
pub type Status = waiting | under_way | done | called_off | stopped_partway

pub fn Progress.status(self, steps: [Step]) -> Status {
  if steps.all(step => @is_made(step)) { return :done }
  unfinished(@is_moving, has_begun: @is_made(steps[0]))
}

table unfinished(is_moving: Bool, has_begun: Bool) -> Status {
  true  | false => :waiting
  true  | true  => :under_way
  false | false => :called_off
  false | true  => :stopped_partway
}
