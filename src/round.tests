import ./fixtures { even_wheel }

test "a round moves every tension of a wheel with no rust by 4" {
  expect even_wheel(100).after_round(:tighten) == even_wheel(104)
  expect even_wheel(100).after_round(:loosen) == even_wheel(96)
  expect even_wheel(100).round_size(each(Direction.all)) == 16
}

test "a round passes over a rusted or snapped spoke, which still feels its neighbors" {
  var wheel = even_wheel(100)
  condition = each(Condition.rusted, Condition.snapped)
  wheel.spokes[0].condition = condition
  after = wheel.after_round(:tighten)
  expect wheel.round_size(:tighten) == 15 and after.spokes[0] == Spoke { stretch: 96, condition }
  expect after.tensions()[1..3] == [106, 104] and after.tensions()[15] == 106
}

test "a round loosens just the spokes that have tension as it starts" {
  var wheel = even_wheel(100)
  wheel.spokes[3].stretch = 0
  wheel.spokes[8].stretch = 1
  after = wheel.after_round(:loosen)
  expect wheel.round_size(:loosen) == 15 and wheel.round_size(:tighten) == 16
  expect after.spokes[3].stretch == 4 and after.spokes[8].stretch == -3
}

test "only the tensions that a round ends with can snap a spoke" {
  // Any one of these turns would snap its spoke.
  expect even_wheel(156).after_round(:tighten) == even_wheel(160)
  expect even_wheel(157).after_round(:tighten) fails :would_snap(0)
}

test "a round that would snap spokes names the lowest, even if it's rusted" {
  var wheel = even_wheel(100)
  for at in [5, 11] {
    wheel.spokes[at] = Spoke { stretch: 157, condition: :rusted }
  }

  expect wheel.after_round(:loosen) fails :would_snap(5)
}

test "a spoke that has already snapped doesn't stop a round" {
  var wheel = even_wheel(100)
  wheel.spokes[5] = Spoke { stretch: 168, condition: :snapped }
  expect wheel.after_round(each(Direction.all)) succeeds
}

test "a round with no spoke to turn is refused" {
  expect even_wheel(0).after_round(:loosen) fails :no_spoke

  var wheel = even_wheel(100)
  for edit spoke in wheel.spokes { spoke.condition = :rusted }
  expect wheel.after_round(each(Direction.all)) fails :no_spoke
}
