import random
import ./damage { BentWheel }
import ./rim { spoke_count }
import ./wheel { Direction, Turn, Wheel }

fn Customer.arrival(self, seed: Int) -> BentWheel {
  var rng = random.new(seed)
  @damage.bent_wheel(@order, edit rng)
}

// How bad the table looks, to someone who doesn't know the cure.
fn ugliness(wheel: Wheel, order: Order) -> Int {
  safe = order.route.safe_range()
  wheel.shape().sum(offset => offset.wobble.pow(2) + offset.hop.pow(2)) + wheel.tensions()
    .sum(tension => 100_000 * max(0, max(safe.low - tension, tension - safe.high)))
}

// Counts the turns of a player who always makes the one that looks best, unless they get stuck.
fn turns_by_eye(bent: Wheel, order: Order) -> Int? {
  var wheel = bent, count = 0
  while not order.accepts(wheel) {
    var choices: List<Wheel> = [wheel]
    for spoke in 0..spoke_count {
      for direction in Direction.all {
        turn = Turn { spoke, direction }
        if wheel.refusal(turn) is none { choices.push(wheel.turned(turn)) }
      }
    }

    best = try choices.min_by(choice => ugliness(choice, order))
    if best == wheel { return none }
    wheel = best
    count += 1
  }

  count
}

test "every customer's wheel arrives whole, and worth nothing as it is" (seed: Int) {
  for customer in all {
    wheel = customer.arrival(seed).wheel
    ride = customer.order.route.ride(wheel.bare_rim, wheel.tensions())
    expect wheel.is_sound() and customer.order.pay(ride.worst_runout) == 0
  }
}

test "a beginner can true the first two wheels by eye" {
  customer = all[each(0, 1)]
  turns = turns_by_eye(customer.arrival(each(0..20)).wheel, customer.order)
  expect turns is some(count) and count <= 12
}
