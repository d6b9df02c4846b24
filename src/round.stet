// A round: a quarter turn of every spoke that will take one, all at once.
part of wheel

pub type RoundRefusal = would_snap(Position) | no_spoke

// Returns whether a round turns each spoke.
pub fn Wheel.spokes_in_round(self, direction: Direction) -> [Bool; spoke_count] {
  var is_turned = [false; spoke_count]
  for spoke in 0..spoke_count {
    is_turned[spoke] = @refusal(Turn { spoke, direction }) is none
  }

  is_turned
}

pub fn Wheel.round_size(self, direction: Direction) -> Size {
  @spokes_in_round(direction).count(is_turned => is_turned)
}

// Returns the wheel after a round. Each spoke is stretched just once, by the sum of its own turn
// and its neighbors', so only the tension that it ends with can be too much.
pub fn Wheel.after_round(self, direction: Direction) -> Wheel {
  if @round_size(direction) == 0 { fail RoundRefusal.no_spoke }

  is_turned = @spokes_in_round(direction)
  var spokes = @spokes
  for at, spoke in @spokes {
    var gain = if is_turned[at] { turn_gain } else { 0 }
    if is_turned[around(at, -1)] { gain -= neighbor_loss }
    if is_turned[around(at, 1)] { gain -= neighbor_loss }

    spokes[at] = spoke.stretched(direction.sign * gain)
    if spokes[at].condition != spoke.condition { fail RoundRefusal.would_snap(at) }
  }

  Wheel { bare_rim: @bare_rim, spokes }
}
