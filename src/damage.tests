import ./fixtures { sample_order }
import ./stand { Stand }

fn bent_by(damage: Damage, seed: Int) -> BentWheel {
  var rng = random.new(seed)
  damage.bent_wheel(sample_order, edit rng)
}

const wrecked = Damage { buckle: 4, flat_spot: 3, slackness: -2, fiddled: 5, rusted: 4 }

test "a bent wheel is worthless, until its cure is made on the stand" (seed: Int) {
  bent = bent_by(wrecked, seed)
  expect sample_order.pay(rim.runout(bent.wheel.shape())) == 0

  var stand = Stand.new(bent.wheel)
  for turn in reverse bent.cure { stand.turn(turn) }
  expect sample_order.accepts(stand.wheel)
}

test "a wheel arrives with its rust, and with no spoke snapped" (seed: Int) {
  spokes = bent_by(wrecked, seed).wheel.spokes
  expect spokes.count(spoke => spoke.condition is :rusted) == 4
  expect spokes.count(spoke => spoke.condition is :free) == 12
}

test "the rim itself is bent, so even tension doesn't true it" (seed: Int) {
  bare_rim = bent_by(Damage { buckle: 3 }, seed).wheel.bare_rim
  expect rim.runout(rim.pulled(bare_rim, [100; spoke_count])) > sample_order.tolerance
}

expect bent_by(wrecked, 1) == bent_by(wrecked, 1) and bent_by(wrecked, 1) != bent_by(wrecked, 2)
