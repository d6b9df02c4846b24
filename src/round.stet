// A round: a quarter turn of every spoke that will take one, all at once.
part of wheel

pub type RoundRefusal = would_snap(Position) | no_spoke

// Returns whether a round turns each spoke.
pub fn Wheel.spokes_in_round(self, direction: Direction) -> [Bool; spoke_count] {
  claim every at, spoke in @spokes {
    result[at] == (spoke.condition is :free and (direction is :tighten or spoke.tension() > 0))
  }

  var is_turned = [false; spoke_count]
  for spoke in 0..spoke_count {
    is_turned[spoke] = @refusal(Turn { spoke, direction }) is none
  }

  is_turned
}

pub fn Wheel.round_size(self, direction: Direction) -> Size {
  @spokes_in_round(direction).count(is_turned => is_turned)
}

// A spoke's stretch once just these spokes have had a quarter turn each.
pub spec fn Wheel.stretch_after(
  self,
  is_turned: [Bool; spoke_count],
  direction: Direction,
  at: Position,
) -> Int {
  gain = (if is_turned[at] { 8 } else { 0 })
    - (if is_turned[around(at, -1)] { 2 } else { 0 })
    - (if is_turned[around(at, 1)] { 2 } else { 0 })
  @spokes[at].stretch + if direction is :tighten { gain } else { -gain }
}

pub spec fn Wheel.round_would_snap(self, direction: Direction, at: Position) -> Bool {
  @spokes[at].condition is not :snapped
    and @stretch_after(@spokes_in_round(direction), direction, at) > 160
}

// Whether a round has a spoke to turn, and would snap none.
pub spec fn Wheel.allows_round(self, direction: Direction) -> Bool {
  @round_size(direction) > 0 and every at in 0..spoke_count { not @round_would_snap(direction, at) }
}

// Returns the wheel after a round. Each spoke is stretched just once, by the sum of its own turn
// and its neighbors', so only the tension that it ends with can be too much.
pub fn Wheel.after_round(self, direction: Direction) -> Wheel {
  claim succeeds == @allows_round(direction)
  claim if fails RoundRefusal.would_snap(lowest) {
    @round_would_snap(direction, lowest)
      and every at in 0..lowest { not @round_would_snap(direction, at) }
  }

  // A round snaps nothing, and leaves no whole spoke above the limit.
  claim if succeeds {
    result.bare_rim == @bare_rim and every at, spoke in result.spokes {
      spoke.condition == @spokes[at].condition
        and spoke.tension() <= 160
        and spoke.stretch == @stretch_after(@spokes_in_round(direction), direction, at)
    }
  }

  if @round_size(direction) == 0 { fail RoundRefusal.no_spoke }

  is_turned = @spokes_in_round(direction)
  var spokes = @spokes
  for at, spoke in @spokes {
    var gain = if is_turned[at] { turn_gain } else { 0 }
    if is_turned[around(at, -1)] { gain -= neighbor_loss }
    if is_turned[around(at, 1)] { gain -= neighbor_loss }

    spokes[at] = spoke.stretched(direction.sign * gain)
    if spokes[at].condition != spoke.condition { fail RoundRefusal.would_snap(at) }
  }

  Wheel { bare_rim: @bare_rim, spokes }
}
