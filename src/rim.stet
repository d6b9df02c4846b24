// The rim's shape, and how the spokes' tensions change it.
//
// Distances are whole microns and tensions are whole kilograms of force, so nothing is rounded.

pub const spoke_count = 16

// A place on the rim, and the spoke that ends there.
pub type Position = Int where 0 <= it < spoke_count
pub type Tensions = [Int; spoke_count]

pub table Side | sign: Int {
  left         | -1
  right        | 1
}

pub fn side_of(spoke: Position) -> Side {
  if spoke % 2 == 0 { :left } else { :right }
}

// Returns the position that is `steps` further around the rim.
pub fn around(from: Position, steps: Int) -> Position { (from + steps).floor_mod(spoke_count) }

// Counts the steps between two positions, the short way around.
pub fn distance(a: Position, b: Position) -> Size {
  steps = (a - b).abs()
  min(steps, spoke_count - steps)
}

// How far one place on the rim is from where it should be. A positive wobble is to the right, and a
// positive hop is away from the hub.
pub data Offset { wobble: Int = 0, hop: Int = 0 }

pub type Shape = [Offset; spoke_count]

// The microns that one kilogram of tension moves the rim, by distance from the spoke. A hoop that's
// pushed in at one place springs out further along, hence the negative entries. Both rows are
// balanced so that even tension leaves the rim alone.
const sideways_pull = [20, 15, 7, 1, -3, -3, -1, 0, 0]
const inward_pull = [30, 20, 5, -5, -10, -10, -8, -5, -4]

pub spec fn wobble_from(tensions: Tensions, at: Position) -> Int {
  range_list(0, spoke_count)
    .sum(spoke => side_of(spoke).sign * sideways_pull[distance(spoke, at)] * tensions[spoke])
}

pub spec fn hop_from(tensions: Tensions, at: Position) -> Int {
  -range_list(0, spoke_count).sum(spoke => inward_pull[distance(spoke, at)] * tensions[spoke])
}

// How far the rim moves at one place, when only one spoke's tension changes.
pub proof fn one_tension_changes(before: Tensions, after: Tensions, spoke: Position, at: Position) {
  require every other in 0..spoke_count { other == spoke or after[other] == before[other] }

  spec gain = after[spoke] - before[spoke]
  claim wobble_from(after, at) - wobble_from(before, at)
    == side_of(spoke).sign * sideways_pull[distance(spoke, at)] * gain
  claim hop_from(after, at) - hop_from(before, at) == -inward_pull[distance(spoke, at)] * gain

  sum_differs_at(
    range_list(0, spoke_count),
    spoke,
    other => side_of(other).sign * sideways_pull[distance(other, at)] * before[other],
    other => side_of(other).sign * sideways_pull[distance(other, at)] * after[other],
  )
  sum_differs_at(
    range_list(0, spoke_count),
    spoke,
    other => inward_pull[distance(other, at)] * before[other],
    other => inward_pull[distance(other, at)] * after[other],
  )
}

// Returns how far all the spokes together move the rim at one place.
pub fn pull_at(tensions: Tensions, at: Position) -> Offset {
  claim result.wobble == wobble_from(tensions, at) and result.hop == hop_from(tensions, at)

  var pull = Offset {}
  for spoke in 0..spoke_count {
    steps = distance(spoke, at)
    pull.wobble += side_of(spoke).sign * sideways_pull[steps] * tensions[spoke]
    pull.hop -= inward_pull[steps] * tensions[spoke]
  }

  pull
}

// Returns the shape that a rim takes under tension, given the one it would have with no spokes.
pub fn pulled(bare_rim: Shape, tensions: Tensions) -> Shape {
  claim every at in 0..spoke_count {
    result[at].wobble == bare_rim[at].wobble + wobble_from(tensions, at)
      and result[at].hop == bare_rim[at].hop + hop_from(tensions, at)
  }

  var shape = bare_rim
  for at in 0..spoke_count {
    pull = pull_at(tensions, at)
    shape[at] = Offset {
      wobble: bare_rim[at].wobble + pull.wobble,
      hop: bare_rim[at].hop + pull.hop,
    }
  }

  shape
}

// Returns the rim's worst fault, whether that's a wobble or a hop.
pub fn runout(shape: Shape) -> Int {
  claim every offset in shape { offset.wobble.abs() <= result and offset.hop.abs() <= result }
  claim any offset in shape { offset.wobble.abs() == result or offset.hop.abs() == result }

  var worst = 0
  for offset in shape {
    worst = max(worst, max(offset.wobble.abs(), offset.hop.abs()))
  }

  worst
}
