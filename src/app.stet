// The state of the game, and what the player can do to it. This module doesn't draw anything.
import random
import ./customers
import ./job { Job }
import ./rim { Position, spoke_count }
import ./wheel { Direction, Refusal, Turn, Wheel }

// The same day always brings the same wheels.
pub type Day = Int where it >= 1

pub type Notice = refused(Position, Refusal) | snapped | undone(Turn) | nothing_to_undo

pub type App {
  pub readonly day: Day,
  pub readonly job: Job,
  pub readonly selected: Position = 0,
  // The wheel before the last turn or undo, so that the table can show what changed.
  pub readonly previous_wheel: Wheel,
  // What came of the player's last action, if it's worth a word.
  pub readonly notice: Notice? = none,
}

fn job_of(day: Day, customer: Size) -> Job {
  var rng = random.stream(day, customer)
  Job.new(customers.all[customer], edit rng)
}

pub fn App.new(day: Day) -> App {
  job = job_of(day, 0)
  App { day, previous_wheel: job.stand.wheel, job }
}

pub fn App.move_by(edit self, steps: Int) {
  @selected = rim.around(@selected, steps)
  @notice = none
}

pub fn App.turn(edit self, direction: Direction) {
  before = @job.stand.wheel
  @job.turn(Turn { spoke: @selected, direction }) catch reason {
    @notice = :refused(@selected, reason)
    return
  }

  @previous_wheel = before
  @notice = if @job.stand.wheel.has_snapped_since(before) { :snapped } else { none }
}

pub fn App.undo(edit self) {
  before = @job.stand.wheel
  turn = @job.undo() else {
    @notice = :nothing_to_undo
    return
  }

  @previous_wheel = before
  @selected = turn.spoke
  @notice = :undone(turn)
}
