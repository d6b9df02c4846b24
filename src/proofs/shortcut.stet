// Why the search misses no way to finish a wheel, though it skips most of them.
part of shortcut

spec fn are_dead(dead_ends: DeadEnds, order: Order) -> Bool {
  every dead_end in dead_ends { not is_within(dead_end.0, dead_end.1, order) }
}

proof fn one_more_turn(turns: Int, wheel: Wheel, turn: Turn, order: Order) {
  require turns >= 0, leaves_within(turns, wheel, turn, order)

  claim is_within(turns + 1, wheel, order)
}

proof fn spare_turns_do_no_harm(turns: Int, more: Int, wheel: Wheel, order: Order) {
  require turns <= more
  claim if is_within(turns, wheel, order) { is_within(more, wheel, order) }
  decreases turns

  if turns > 0 {
    prove every turn: Turn {
      if leaves_within(turns - 1, wheel, turn, order) {
        leaves_within(more - 1, wheel, turn, order)
      }
    } by {
      if wheel.safely_turned(turn) is some(after) {
        spare_turns_do_no_harm(turns - 1, more - 1, after, order)
      }
    }
  }
}

proof fn first_found_is_shortest(turns: Int, wheel: Wheel, turn: Turn, order: Order) {
  require 0 <= turns < reach, leaves_within(turns, wheel, turn, order)
  require every fewer in 0..=turns { not is_within(fewer, wheel, order) }

  claim is_nearly_ready(wheel, order) and wastes_nothing(wheel, turn, order)

  one_more_turn(turns, wheel, turn, order)
  prove every more in turns..reach { leaves_within(more, wheel, turn, order) } by {
    if wheel.safely_turned(turn) is some(after) {
      spare_turns_do_no_harm(turns, more, after, order)
    }
  }
}

spec fn shortfall(tensions: Tensions, safe: SafeRange) -> Int {
  tensions.sum(tension => max(0, safe.low - tension))
}

spec fn excess(tensions: Tensions, safe: SafeRange) -> Int {
  tensions.sum(tension => max(0, tension - safe.high))
}

spec fn has_small_faults(turns: Size, wheel: Wheel, order: Order) -> Bool {
  tensions = wheel.tensions()
  shortfall(tensions, order.route.safe_range()) <= turns * turn_gain
    and excess(tensions, order.route.safe_range()) <= turns * turn_gain
    and every at in 0..spoke_count {
      (wheel.bare_rim[at].wobble + rim.wobble_from(tensions, at)).abs()
          <= order.tolerance + turns * max_wobble_change
        and (wheel.bare_rim[at].hop + rim.hop_from(tensions, at)).abs()
          <= order.tolerance + turns * max_hop_change(turns, order.route.safe_range())
    }
}

proof fn only_a_near_wheel_is_within(turns: Size, wheel: Wheel, order: Order) {
  claim if is_within(turns, wheel, order) { has_small_faults(turns, wheel, order) }
  decreases turns

  if turns > 0 {
    prove every turn: Turn {
      if leaves_within(turns - 1, wheel, turn, order) { has_small_faults(turns, wheel, order) }
    } by {
      if wheel.safely_turned(turn) is some(after) {
        only_a_near_wheel_is_within(turns - 1, after, order)
        one_turn_mends_little(turns, wheel, turn, after, order)
      }
    }
  }
}

proof fn one_turn_mends_little(turns: Size, wheel: Wheel, turn: Turn, turned: Wheel, order: Order) {
  require turns > 0, wheel.safely_turned(turn) == turned, has_small_faults(turns - 1, turned, order)

  claim has_small_faults(turns, wheel, order)

  before = wheel.tensions()
  after = turned.tensions()
  safe = order.route.safe_range()
  tensions_change_little(before, after, turn, safe)
  prove every at in 0..spoke_count { after[at] >= safe.low - shortfall(after, safe) }
  prove if safe.low / turn_gain >= turns { is_taut(before, after, turn) }
  prove every at in 0..spoke_count {
    (rim.wobble_from(after, at) - rim.wobble_from(before, at)).abs() <= max_wobble_change
      and (rim.hop_from(after, at) - rim.hop_from(before, at)).abs() <= max_hop_change(turns, safe)
  } by {
    rim_moves_little(before, after, turn, at)
  }
}

// How a turn that snaps nothing changes the tensions. Slack can make any of the changes smaller.
spec fn differ_by(before: Tensions, after: Tensions, turn: Turn) -> Bool {
  every at in 0..spoke_count {
    gain = if turn.direction is :tighten { after[at] - before[at] } else { before[at] - after[at] }
    match rim.distance(turn.spoke, at) {
      0 => 0 <= gain <= 8
      1 => -2 <= gain <= 0
      else => gain == 0
    }
  }
}

// Whether the spoke and its neighbors all felt the whole of the turn.
spec fn is_taut(before: Tensions, after: Tensions, turn: Turn) -> Bool {
  gain = after[turn.spoke] - before[turn.spoke]
  (previous, next) = (around(turn.spoke, -1), around(turn.spoke, 1))
  gain == 4 * (before[previous] - after[previous]) and gain == 4 * (before[next] - after[next])
}

proof fn tensions_change_little(before: Tensions, after: Tensions, turn: Turn, safe: SafeRange) {
  require differ_by(before, after, turn)

  claim shortfall(before, safe) <= shortfall(after, safe) + turn_gain
  claim excess(before, safe) <= excess(after, safe) + turn_gain

  (previous, next) = (around(turn.spoke, -1), around(turn.spoke, 1))
  first = before.with_item_at(turn.spoke, after[turn.spoke])
  second = first.with_item_at(previous, after[previous])
  prove after == second.with_item_at(next, after[next])
}

proof fn rim_moves_little(before: Tensions, after: Tensions, turn: Turn, at: Position) {
  require differ_by(before, after, turn)

  claim (rim.wobble_from(after, at) - rim.wobble_from(before, at)).abs() <= max_wobble_change
  claim (rim.hop_from(after, at) - rim.hop_from(before, at)).abs()
    <= if is_taut(before, after, turn) { 160 } else { 240 }

  (previous, next) = (around(turn.spoke, -1), around(turn.spoke, 1))
  first = before.with_item_at(turn.spoke, after[turn.spoke])
  second = first.with_item_at(previous, after[previous])
  rim.one_tension_changes(before, first, turn.spoke, at)
  rim.one_tension_changes(first, second, previous, at)
  rim.one_tension_changes(second, after, next, at)
}
