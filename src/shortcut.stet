// The shortest ways to finish a wheel that's nearly ready.
part proofs/shortcut

import ./order { Order, is_within_tolerance }
import ./ride { SafeRange }
import ./rim { Position, Tensions, around, spoke_count }
import ./wheel { Direction, Turn, Wheel, turn_gain }

// The longest way that's looked for, in quarter turns.
pub const reach = 5

// Whether this many turns, or fewer, can make the wheel ready, with none refused and no snap.
pub spec fn is_within(turns: Int, wheel: Wheel, order: Order) -> Bool {
  is_within_tolerance(wheel, order)
    or (turns > 0 and any turn: Turn {
      wheel.safely_turned(turn) is some(after) and is_within(turns - 1, after, order)
    })
}

// Whether this turn is safe, and leaves the wheel within `turns` more of ready.
pub spec fn leaves_within(turns: Int, wheel: Wheel, turn: Turn, order: Order) -> Bool {
  wheel.safely_turned(turn) returns _
    and wheel.safely_turned(turn) is some(after)
    and is_within(turns, after, order)
}

// Whether the wheel needs work, and five turns or fewer would do.
pub spec fn is_nearly_ready(wheel: Wheel, order: Order) -> Bool {
  not is_within_tolerance(wheel, order) and any turns in 1..=5 { is_within(turns, wheel, order) }
}

// Whether this turn leaves the wheel one turn nearer to ready, if it's within five.
pub spec fn wastes_nothing(wheel: Wheel, turn: Turn, order: Order) -> Bool {
  every turns in 1..=5 {
    if is_within(turns, wheel, order) { leaves_within(turns - 1, wheel, turn, order) }
  }
}

// Returns the first turn of a shortest way to make the wheel ready, if there's one within reach.
pub fn first_turn(wheel: Wheel, order: Order) -> Turn? {
  proved require not is_within_tolerance(wheel, order)
  claim (result is not none) == is_nearly_ready(wheel, order)
  claim if result is some(turn) {
    wheel.safely_turned(turn) is not none and wastes_nothing(wheel, turn, order)
  }

  var dead_ends = DeadEnds()
  for turns in 0..reach {
    // Every shorter way has been ruled out, so the first that's found is a shortest.
    invariant are_dead(dead_ends, order)
      and every fewer in 0..=turns { not is_within(fewer, wheel, order) }

    if turn_leaving(turns, wheel, order, edit dead_ends) is some(turn) {
      proof first_found_is_shortest(turns, wheel, turn, order)
      return turn
    }
  }

  none
}

// The wheels that have been searched in vain, each with the number of turns that it had left. The
// same turns in another order lead to the same wheel, so most are reached many times.
type DeadEnds = Set<(Size, Wheel)>

const all_turns: List<Turn> = List.filled_by(2 * spoke_count, index => Turn {
  spoke: index / 2,
  direction: Direction.all[index % 2],
})

// Returns the first safe turn that leaves the wheel within `turns` more of ready.
fn turn_leaving(turns: Size, wheel: Wheel, order: Order, edit dead_ends: DeadEnds) -> Turn? {
  proved require are_dead(dead_ends, order)
  claim are_dead(dead_ends, order)
  claim if result is some(turn) {
    leaves_within(turns, wheel, turn, order)
  } else {
    every turn: Turn { not leaves_within(turns, wheel, turn, order) }
  }

  for index, turn in all_turns {
    invariant every tried in all_turns[..index] { not leaves_within(turns, wheel, tried, order) }

    after = wheel.safely_turned(turn) else continue
    if can_finish(turns, after, order, edit dead_ends) { return turn }
  }

  none
}

fn can_finish(turns: Size, wheel: Wheel, order: Order, edit dead_ends: DeadEnds) -> Bool {
  proved require are_dead(dead_ends, order)
  claim are_dead(dead_ends, order)
  claim result == is_within(turns, wheel, order)

  proof only_a_near_wheel_is_within(turns, wheel, order)
  if not is_near(turns, wheel, order) or dead_ends.has((turns, wheel)) { return false }
  if order.accepts(wheel) { return true }
  if turns > 0 and turn_leaving(turns - 1, wheel, order, edit dead_ends) is some(turn) {
    proof one_more_turn(turns - 1, wheel, turn, order)
    return true
  }

  dead_ends.add((turns, wheel))
  false
}

// The most that one turn can move the rim sideways anywhere, in microns.
const max_wobble_change = 220

// The same for roundness. A spoke's neighbors take back part of its pull, unless they're slack. No
// spoke that this many turns can bring into the safe range is slack, if that range is high enough.
fn max_hop_change(turns: Size, safe: SafeRange) -> Int {
  if safe.low / turn_gain >= turns { 160 } else { 240 }
}

// Whether the faults are small enough that this many turns might mend them. Most of the wheels in a
// search fail this early, which is why it doesn't work out the whole shape first.
fn is_near(turns: Size, wheel: Wheel, order: Order) -> Bool {
  claim result == has_small_faults(turns, wheel, order)

  tensions = wheel.tensions()
  safe = order.route.safe_range()
  if tensions.sum(tension => max(0, safe.low - tension)) > turns * turn_gain { return false }
  if tensions.sum(tension => max(0, tension - safe.high)) > turns * turn_gain { return false }

  max_wobble = order.tolerance + turns * max_wobble_change
  max_hop = order.tolerance + turns * max_hop_change(turns, safe)
  for at, bare in wheel.bare_rim {
    pull = rim.pull_at(tensions, at)
    if (bare.wobble + pull.wobble).abs() > max_wobble { return false }
    if (bare.hop + pull.hop).abs() > max_hop { return false }
  }

  true
}
