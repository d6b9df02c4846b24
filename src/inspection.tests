import ./fixtures { even_wheel, sample_order }
import ./rim { Offset }
import ./wheel { Spoke }

fn inspect_after_ride(wheel: Wheel) -> Inspection {
  inspect(wheel, sample_order.route.ride(wheel.bare_rim, wheel.tensions()))
}

fn worst_of(wheel: Wheel) -> (Fault, Position) {
  inspection = inspect_after_ride(wheel)
  (inspection.worst_fault, inspection.worst_at)
}

test "a tie goes to the lowest spoke, and then to wobble" {
  var wheel = even_wheel(100)
  expect worst_of(wheel) == (:wobble, 0)
  wheel.bare_rim[9] = Offset { wobble: -300, hop: 300 }
  expect worst_of(wheel) == (:wobble, 9)
  wheel.bare_rim[4] = Offset { hop: -300 }
  expect worst_of(wheel) == (:roundness, 4)
}

test "a tie goes to the earliest moment, even at a higher spoke" {
  // Spoke 1 ends this ride with a wobble of 1,640 microns, as in ride.tests.
  var wheel = even_wheel(100)
  wheel.spokes[0] = Spoke { stretch: 60 }
  wheel.bare_rim[8] = Offset { wobble: 1639 }
  expect worst_of(wheel) == (:wobble, 0)
  wheel.bare_rim[8] = Offset { wobble: 1640 }
  expect worst_of(wheel) == (:wobble, 8)
}

test "a spoke that snapped on the stand or the road isn't listed as slack too" {
  var wheel = even_wheel(100)
  wheel.spokes[2] = Spoke { stretch: 135 }
  wheel.spokes[5] = Spoke { stretch: 79 }
  wheel.spokes[7] = Spoke { stretch: 161, condition: :snapped }
  inspection = inspect_after_ride(wheel)
  expect inspection.snapped == [2, 7] and inspection.slack == [5]
}
