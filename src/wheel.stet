// A wheel, and what a quarter turn of one spoke does to it.
part round

import ./rim { Offset, Position, Shape, Tensions, around, spoke_count }

// The most that a spoke can bear. Any more snaps it.
pub const max_tension = 160

// A quarter turn adds this much to its own spoke, and takes a little from each neighbor.
pub const turn_gain = 8
const neighbor_loss = 2

pub type Condition = free | rusted | snapped

// `stretch` is the tension, except that it goes on below zero as a slack spoke gets slacker. If it
// stopped at zero, turning a neighbor there and back would tighten the spoke.
pub data Spoke { stretch: Int, condition: Condition = :free }

pub fn Spoke.tension(self) -> Int {
  if @condition is :snapped { 0 } else { max(@stretch, 0) }
}

fn Spoke.stretched(self, amount: Int) -> Spoke {
  stretch = @stretch + amount
  Spoke { stretch, condition: if stretch > max_tension { :snapped } else { @condition } }
}

pub table Direction | sign: Int {
  tighten           | 1
  loosen            | -1
}

// One quarter turn.
pub data Turn { spoke: Position, direction: Direction }

pub fn Turn.reversed(self) -> Turn {
  Turn { spoke: @spoke, direction: if @direction is :tighten { :loosen } else { :tighten } }
}

pub type Refusal = rusted | snapped | already_slack

// `bare_rim` is the shape that the rim would have with no spokes.
pub data Wheel { bare_rim: Shape, spokes: [Spoke; spoke_count] }

// Returns a wheel whose rim is bent by exactly what these spokes pull straight.
pub fn Wheel.held_true_by(spokes: [Spoke; spoke_count]) -> Wheel {
  claim result.spokes == spokes
  claim every at in 0..spoke_count {
    result.bare_rim[at].wobble == -rim.wobble_from(result.tensions(), at)
      and result.bare_rim[at].hop == -rim.hop_from(result.tensions(), at)
  }

  var wheel = Wheel { bare_rim: [Offset {}; spoke_count], spokes }
  pulls = wheel.shape()
  for at, pull in pulls {
    wheel.bare_rim[at] = Offset { wobble: -pull.wobble, hop: -pull.hop }
  }

  wheel
}

pub fn Wheel.tensions(self) -> Tensions {
  claim every at, spoke in @spokes { result[at] == spoke.tension() }

  var tensions = [0; spoke_count]
  for at, spoke in @spokes { tensions[at] = spoke.tension() }
  tensions
}

pub fn Wheel.shape(self) -> Shape { rim.pulled(@bare_rim, @tensions()) }

pub fn Wheel.refusal(self, turn: Turn) -> Refusal? {
  // A free spoke can always be tightened, and loosened for as long as it's pulling.
  claim (result is none)
    == (@spokes[turn.spoke].condition is :free
      and (turn.direction is :tighten or @spokes[turn.spoke].stretch > 0))

  spoke = @spokes[turn.spoke]
  match spoke.condition {
    :rusted => :rusted
    :snapped => :snapped
    :free if turn.direction is :loosen and spoke.tension() == 0 => :already_slack
    :free => none
  }
}

// Returns the wheel after a turn, which may snap that spoke or, by loosening it, a neighbor.
pub fn Wheel.turned(self, turn: Turn) -> Wheel {
  // Every caller has to show this, so nothing in the program turns a rusted spoke.
  proved require @spokes[turn.spoke].condition is :free

  // A spoke's condition changes only by snapping, and only above the limit.
  claim every at, spoke in result.spokes {
    spoke.condition == @spokes[at].condition
      or (spoke.condition is :snapped and spoke.stretch > 160)
  }

  sign = turn.direction.sign
  previous = around(turn.spoke, -1)
  next = around(turn.spoke, 1)

  var spokes = @spokes
  spokes[turn.spoke] = @spokes[turn.spoke].stretched(sign * turn_gain)
  spokes[previous] = @spokes[previous].stretched(-sign * neighbor_loss)
  spokes[next] = @spokes[next].stretched(-sign * neighbor_loss)
  Wheel { bare_rim: @bare_rim, spokes }
}

pub fn Wheel.has_snapped_since(self, before: Wheel) -> Bool {
  claim result == any at in 0..spoke_count {
    @spokes[at].condition is :snapped and before.spokes[at].condition is not :snapped
  }

  for at, spoke in @spokes {
    if spoke.condition is :snapped and before.spokes[at].condition is not :snapped { return true }
  }

  false
}

pub fn Wheel.has_lost_a_spoke(self) -> Bool { @spokes.any(spoke => spoke.condition is :snapped) }

pub fn Wheel.would_snap(self, turn: Turn) -> Bool {
  // Advice and the stand's warning rely on this: a turn that it passes changes no spoke's
  // condition.
  claim if @refusal(turn) is none and not result {
    every at, spoke in @turned(turn).spokes { spoke.condition == @spokes[at].condition }
  }

  @refusal(turn) is none and @turned(turn).has_snapped_since(self)
}

// Returns the wheel after a turn, unless the stand would refuse it or it would snap a spoke.
pub fn Wheel.safely_turned(self, turn: Turn) -> Wheel? {
  claim (result is not none) == (@refusal(turn) is none and not @would_snap(turn))
  claim if result is some(after) { after == @turned(turn) }

  if @refusal(turn) is not none { return none }
  after = @turned(turn)
  if after.has_snapped_since(self) { none } else { after }
}

// Whether every spoke is whole and pulling.
pub fn Wheel.is_sound(self) -> Bool { @spokes.all(spoke => 0 < spoke.tension() <= max_tension) }

pub proof fn turning_back_restores(wheel: Wheel, turn: Turn) {
  require wheel.spokes[turn.spoke].condition is :free
  require wheel.is_sound(), wheel.turned(turn).is_sound()

  claim wheel.turned(turn).refusal(turn.reversed()) is none
  claim wheel.turned(turn).turned(turn.reversed()) == wheel
}

// Tightening pulls the rim to the spoke's side and toward the hub, and slackens its neighbors.
// Loosening does the reverse. A spoke with slack to take up is left out (see NOTES.md).
pub proof fn turning_pulls_the_rim(wheel: Wheel, turn: Turn) {
  require wheel.spokes[turn.spoke].condition is :free
  require not wheel.turned(turn).has_snapped_since(wheel)
  require wheel.spokes[turn.spoke].stretch >= 0, wheel.turned(turn).spokes[turn.spoke].stretch >= 0

  spec at = turn.spoke
  spec sign = if turn.direction is :tighten { 1 } else { -1 }
  spec after = wheel.turned(turn)
  claim sign * rim.side_of(at).sign * (after.shape()[at].wobble - wheel.shape()[at].wobble) > 0
  claim sign * (after.shape()[at].hop - wheel.shape()[at].hop) < 0
  claim every other in 0..spoke_count {
    gain = sign * (after.spokes[other].tension() - wheel.spokes[other].tension())
    match rim.distance(at, other) {
      0 => gain > 0
      1 => gain < 0 or (gain == 0 and wheel.spokes[other].tension() == 0)
      else => gain == 0
    }
  }

  // Change the three tensions one at a time.
  previous = around(at, -1)
  first = wheel.tensions().with_item_at(at, after.tensions()[at])
  second = first.with_item_at(previous, after.tensions()[previous])
  rim.one_tension_changes(wheel.tensions(), first, at, at)
  rim.one_tension_changes(first, second, previous, at)
  rim.one_tension_changes(second, after.tensions(), around(at, 1), at)
}
