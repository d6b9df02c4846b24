// The shortest ways to finish a wheel that's nearly ready.
import ./order { Order, is_within_tolerance }
import ./wheel { Turn, Wheel }

// Whether this many turns, or fewer, can make the wheel ready, with none refused and no snap.
pub spec fn is_within(turns: Int, wheel: Wheel, order: Order) -> Bool {
  is_within_tolerance(wheel, order)
    or (turns > 0 and any turn: Turn {
      wheel.safely_turned(turn) is some(after) and is_within(turns - 1, after, order)
    })
}

// Whether this turn is safe, and leaves the wheel within `turns` more of ready.
pub spec fn leaves_within(turns: Int, wheel: Wheel, turn: Turn, order: Order) -> Bool {
  wheel.safely_turned(turn) returns _
    and wheel.safely_turned(turn) is some(after)
    and is_within(turns, after, order)
}

// Whether the wheel needs work, and five turns or fewer would do.
pub spec fn is_nearly_ready(wheel: Wheel, order: Order) -> Bool {
  not is_within_tolerance(wheel, order) and any turns in 1..=5 { is_within(turns, wheel, order) }
}

// Whether this turn leaves the wheel one turn nearer to ready, if it's within five.
pub spec fn wastes_nothing(wheel: Wheel, turn: Turn, order: Order) -> Bool {
  every turns in 1..=5 {
    if is_within(turns, wheel, order) { leaves_within(turns - 1, wheel, turn, order) }
  }
}
