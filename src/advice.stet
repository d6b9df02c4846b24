// Chooses the advice for the wheel on a stand. The job and the career charge for it.
//
// `cure` is one way to true the wheel as it arrived.
import ./order { Order }
import ./shortcut { is_nearly_ready, wastes_nothing }
import ./stand { Stand }
import ./wheel { Turn, Wheel }

// A wheel that's nearly ready is finished the shortest way, and any other heads for its cure.
// There's none for a wheel that's ready, that has lost a spoke or that advice can't finish.
pub fn next_turn(stand: Stand, cure: [Turn], order: Order) -> Turn? {
  claim if result is some(turn) {
    stand.wheel.refusal(turn) is none
      and not stand.wheel.would_snap(turn)
      and wastes_nothing(stand.wheel, turn, order)
  }

  claim if is_nearly_ready(stand.wheel, order) and not stand.wheel.has_lost_a_spoke() {
    result is not none
  }

  if order.accepts(stand.wheel) or stand.wheel.has_lost_a_spoke() { return none }
  if shortcut.first_turn(stand.wheel, order) is some(turn) { return turn }
  if would_finish(stand, cure, order) { best_turn_toward(cure, stand) } else { none }
}

// Returns the fewest undos after which the wheel is ready, or advice names a turn.
pub fn undos_needed(stand: Stand, cure: [Turn], order: Order) -> Size {
  require not stand.wheel.has_lost_a_spoke()

  // Turning back and forth repeats the same few wheels, and each only has to be tried once.
  var earlier = copy stand, stuck = Set<Wheel>()
  while stuck.has(earlier.wheel)
      or (not order.accepts(earlier.wheel) and next_turn(earlier, cure, order) is none) {
    stuck.add(earlier.wheel)
    _ = earlier.undo() else panic("every wheel has advice as it arrives")
  }

  stand.history.size - earlier.history.size
}

// On a very tight wheel, turns toward the cure can end at two neighbors that would each snap if the
// other were loosened. So this follows them all on a copy, before the player pays for the first.
fn would_finish(stand: Stand, cure: [Turn], order: Order) -> Bool {
  var rehearsal = stand.without_history()
  while not order.accepts(rehearsal.wheel) {
    turn = best_turn_toward(cure, rehearsal) else return false
    rehearsal.turn(turn) catch _ { panic("an advised turn is never refused") }
  }

  true
}

fn best_turn_toward(cure: [Turn], stand: Stand) -> Turn? {
  wheel = stand.wheel
  safe_turns = turns_toward(cure, stand)
    .filter(turn => wheel.refusal(turn) is none and not wheel.would_snap(turn))
  safe_turns.min_by(turn => crookedness(wheel.turned(turn)))
}

// Returns one turn for each spoke that isn't where the cure leaves it.
fn turns_toward(cure: [Turn], stand: Stand) -> List<Turn> {
  var excess = stand.turns
  for turn in cure { excess[turn.spoke] -= turn.direction.sign }

  var turns = List<Turn>()
  for spoke, count in excess {
    if count != 0 {
      turns.push(Turn { spoke, direction: if count > 0 { :loosen } else { :tighten } })
    }
  }

  turns
}

fn crookedness(wheel: Wheel) -> Int {
  wheel.shape().sum(offset => offset.wobble.pow(2) + offset.hop.pow(2))
}
