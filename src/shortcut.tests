import ./fixtures { even_wheel, loosen, sample_order, tighten }
import ./wheel { Spoke }

// Any shape will do for this order, so only the tensions count. They have to be from 80 to 134.
const lenient = Order { ..sample_order, tolerance: 100_000 }

fn wheel_with(stretches: [Int]) -> Wheel {
  var wheel = even_wheel(100)
  for at, stretch in stretches { wheel.spokes[at] = Spoke { stretch } }
  wheel
}

test "the search reaches five turns, and not six" {
  expect first_turn(wheel_with([40]), lenient) == tighten(0)
  expect first_turn(wheel_with([39]), lenient) is none
}

test "a way starts with a turn that snaps nothing" {
  // Each of the first two needs loosening. To start with the first would snap the second.
  var order = lenient
  order.route.load = 30  // Its safe tensions are from 30 to 150.
  expect first_turn(wheel_with([152, 159]), order) == loosen(1)
}

test "a rusted spoke is eased by its neighbors" {
  var wheel = wheel_with([138])
  wheel.spokes[0].condition = :rusted
  expect first_turn(wheel, lenient) == tighten(1)
}
