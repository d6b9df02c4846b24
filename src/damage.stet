// Makes bent wheels that can always be trued.
//
// It works backward: it builds the repaired wheel first, and then spoils it a quarter turn at a
// time, using only free spokes. Making those turns in reverse is a cure.
import random { Rng }
import ./order { Order }
import ./ride { Route }
import ./rim { Position, around, spoke_count }
import ./wheel { Spoke, Turn, Wheel, turning_back_restores }

// What's wrong with a customer's wheel. Chance decides where.
pub data Damage {
  // The depth of a sideways bend and of a flat spot, in quarter turns at the middle of each.
  buckle: Int = 0,
  flat_spot: Int = 0,
  // The quarter turns that every free spoke is short of. A negative number is too tight.
  slackness: Int = 0,
  // How many spokes someone has fiddled with, and how many are rusted solid.
  fiddled: Size = 0,
  rusted: Size = 0,
}

// The turns in `cure` are to be made from the last to the first.
pub data BentWheel { wheel: Wheel, cure: List<Turn> }

// Whether the wheel is within any tolerance at all, and safely tensioned for the route.
spec fn is_perfect(wheel: Wheel, route: Route) -> Bool {
  tensions = wheel.tensions()
  every at in 0..spoke_count {
    wheel.bare_rim[at].wobble + rim.wobble_from(tensions, at) == 0
      and wheel.bare_rim[at].hop + rim.hop_from(tensions, at) == 0
      and route.safe_range().low <= tensions[at] <= route.safe_range().high
  }
}

// Whether the stand allows each turn of the cure, none snaps a spoke, and they leave it perfect.
pub spec fn is_cured_by(wheel: Wheel, cure: [Turn], route: Route) -> Bool {
  turn = cure.last() else return is_perfect(wheel, route)
  wheel.refusal(turn) is none
    and wheel.turned(turn).is_sound()
    and is_cured_by(wheel.turned(turn), cure[..cure.size - 1], route)
}

// A number of quarter turns for each spoke, where a negative one loosens it.
type Plan = [Int; spoke_count]

// Most draws are bent enough, so only a mistake in a customer's damage could use up this many.
const max_draws = 1000

// Returns a wheel that's too bent to earn anything as it is.
pub fn Damage.bent_wheel(self, order: Order, edit rng: Rng) -> BentWheel {
  claim is_cured_by(result.wheel, result.cure, order.route)
  claim result.wheel.is_sound() and rim.runout(result.wheel.shape()) >= 3 * order.tolerance

  for _ in 0..max_draws {
    buckle_at = rng.below(spoke_count)
    rusted = rusted_spokes(@rusted, buckle_at, edit rng)

    var plan = @straightening_plan(buckle_at, edit rng)
    for spoke in rusted { plan[spoke] = 0 }
    repaired = @repaired_wheel(order, plan, rusted, edit rng)

    for edit turns in plan { turns += @slackness }
    for _ in 0..@fiddled { plan[rng.below(spoke_count)] += 2 * either_sign(edit rng) }
    bent = spoiled(repaired, plan, order)
    if rim.runout(bent.wheel.shape()) >= order.worthless_runout() { return bent }
  }

  panic("this damage is too mild to spoil a wheel")
}

fn either_sign(edit rng: Rng) -> Int {
  if rng.below(2) == 0 { -1 } else { 1 }
}

// The first is in the thick of the buckle, where the player would most like to turn it.
fn rusted_spokes(count: Size, buckle_at: Position, edit rng: Rng) -> List<Position> {
  first = around(buckle_at, rng.between(-1, 1))
  var spokes: List<Position> = List.filled_by(spoke_count, steps => around(first, steps))
  rng.shuffle(edit spokes[1..])
  spokes.truncate(count)
  spokes
}

// Returns the turns that would pull this damage's buckle and flat spot out of the rim.
fn Damage.straightening_plan(self, buckle_at: Position, edit rng: Rng) -> Plan {
  lean = either_sign(edit rng)
  flat_at = rng.below(spoke_count)

  var plan = [0; spoke_count]
  for spoke in 0..spoke_count {
    sideways = max(@buckle - rim.distance(spoke, buckle_at), 0)
    outward = max(@flat_spot - rim.distance(spoke, flat_at), 0)
    plan[spoke] = lean * rim.side_of(spoke).sign * sideways - outward
  }

  plan
}

// How far inside the safe range a repaired wheel's tensions are, so that a near miss is safe too.
const safety_margin = 4

// Returns a true wheel whose tensions are as uneven as the plan would make them, as far as that's
// safe. Its rim is bent by just what they pull straight, so evening out the tensions is no cure.
fn Damage.repaired_wheel(
  self,
  order: Order,
  plan: Plan,
  rusted: [Position],
  edit rng: Rng,
) -> Wheel {
  claim result.is_sound() and is_perfect(result, order.route)

  safe = order.route.safe_range()

  // A slack or tight wheel is built near that end of the range, so that spoiling it goes past it.
  middle = (safe.low + safe.high) / 2 - @slackness * wheel.turn_gain
  var spokes = [Spoke { stretch: middle }; spoke_count]
  for at in 0..spoke_count {
    stretch = middle + plan[at] * wheel.turn_gain + rng.between(-3, 3)
    spokes[at] = Spoke {
      stretch: stretch.clamp(safe.low + safety_margin, safe.high - safety_margin),
      condition: if rusted.has(at) { :rusted } else { :free },
    }
  }

  prove every spoke in spokes { safe.low < spoke.tension() <= safe.high }
  Wheel.held_true_by(spokes)
}

// Makes the plan's turns backward, leaving out any that would snap a spoke or let one go slack.
fn spoiled(repaired: Wheel, plan: Plan, order: Order) -> BentWheel {
  proved require repaired.is_sound(), is_perfect(repaired, order.route)
  claim result.wheel.is_sound() and is_cured_by(result.wheel, result.cure, order.route)

  var bent = repaired, cure = List<Turn>()
  for turn in turns_against(plan) {
    // Each turn that spoils the wheel adds its reverse to the cure.
    invariant bent.is_sound() and is_cured_by(bent, cure, order.route)

    if bent.refusal(turn) is none and bent.turned(turn).is_sound() {
      proof turning_back_restores(bent, turn)
      bent = bent.turned(turn)
      cure.push(turn.reversed())
    }
  }

  BentWheel { wheel: bent, cure }
}

fn turns_against(plan: Plan) -> List<Turn> {
  var turns = List<Turn>()
  for spoke, count in plan {
    turns.grow_by(count.abs(), Turn {
      spoke,
      direction: if count > 0 { :loosen } else { :tighten },
    })
  }

  turns
}
