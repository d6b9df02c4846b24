import ./fixtures { even_wheel, loosen, tighten }

test "tightening a spoke slackens its two neighbors, and no others" {
  spoke = each(0..spoke_count)
  var expected = [100; spoke_count]
  expected[spoke] = 108
  expected[(spoke + 1) % 16] = 98
  expected[(spoke + 15) % 16] = 98
  expect even_wheel(100).turned(tighten(spoke)).tensions() == expected
}

test "tightening pulls the rim to the spoke's side and inward, and loosening lets it go" {
  spoke = each(0..spoke_count)
  wobble = if rim.side_of(spoke) is :left { -220 } else { 220 }
  expect even_wheel(100).turned(tighten(spoke)).shape()[spoke] == rim.Offset { wobble, hop: -160 }
  expect even_wheel(100).turned(loosen(spoke)).shape()[spoke]
    == rim.Offset { wobble: -wobble, hop: 160 }
}

test "a spoke holds at 160, and snaps above it" {
  expect even_wheel(152).turned(tighten(0)).spokes[0] == Spoke { stretch: 160 }
  snapped = even_wheel(153).turned(tighten(0)).spokes[0]
  expect snapped.condition is :snapped and snapped.tension() == 0
}

test "loosening a spoke can snap a neighbor, even a rusted one" {
  var wheel = even_wheel(100)
  wheel.spokes[15] = Spoke { stretch: 159, condition: :rusted }
  expect wheel.turned(loosen(0)).spokes[15].condition is :snapped
}

test "a snapped spoke stays snapped when its neighbor is tightened" {
  wheel = even_wheel(153).turned(tighten(0)).turned(tighten(1))
  expect wheel.spokes[0].condition is :snapped
}

test "a rusted or snapped spoke won't turn, and a slack one only tightens" {
  var wheel = even_wheel(100)
  wheel.spokes[1].condition = :rusted
  wheel.spokes[2].condition = :snapped
  wheel.spokes[3].stretch = 0
  direction = each(Direction.all)
  expect wheel.refusal(Turn { spoke: 0, direction }) is none
  expect wheel.refusal(Turn { spoke: 1, direction }) == :rusted
  expect wheel.refusal(Turn { spoke: 2, direction }) == :snapped
  expect wheel.refusal(loosen(3)) == :already_slack and wheel.refusal(tighten(3)) is none
}

test "a turn there and back leaves slack neighbors slack" {
  wheel = even_wheel(0).turned(tighten(4))
  expect wheel.tensions()[5] == 0 and wheel.turned(loosen(4)) == even_wheel(0)
}

test "taking up a spoke's slack only eases its neighbors, which lets the rim out" {
  var wheel = even_wheel(100)
  wheel.spokes[4].stretch = -8
  after = wheel.turned(tighten(4))
  expect after.tensions()[3..6] == [98, 0, 98]
  expect wheel.shape()[4] == Offset { wobble: 2000, hop: 3000 }
  expect after.shape()[4] == Offset { wobble: 1940, hop: 3080 }
}
