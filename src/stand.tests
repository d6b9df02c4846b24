import ./fixtures { even_wheel, loosen, snap_count, tighten }

test "undo goes back through every wheel since the last snap" (turns: List<Turn>) {
  // The first start leads to slack spokes, and the last to snapped ones.
  var stand = Stand.new(even_wheel(each(6, 100, 150))), earlier = List<Stand>()
  for turn in turns {
    before = stand
    stand.turn(turn) catch _ {
      expect stand == before
      continue
    }

    earlier.push(before)
    if snap_count(stand.wheel) > snap_count(before.wheel) { earlier.clear() }
  }

  while earlier.pop() is some(expected) { expect stand.undo() is not none and stand == expected }
  expect stand.undo() is none
}

test "each spoke's turns are added up" {
  var stand = Stand.new(even_wheel(100))
  for turn in [tighten(0), tighten(0), loosen(1), tighten(2), loosen(2)] { stand.turn(turn) }
  expect stand.turns[..3] == [2, -1, 0]
}

test "a snap can't be undone, but a later turn can" {
  var stand = Stand.new(even_wheel(150))
  stand.turn(tighten(0))
  stand.turn(tighten(0))
  broken = stand
  stand.turn(tighten(8))
  expect stand.undo() == Move.of(tighten(8)) and stand.undo() is none
  expect stand == broken and stand.wheel.spokes[0].condition is :snapped
}
