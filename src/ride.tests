const straight: Shape = [rim.Offset {}; spoke_count]
const route = Route { load: 80, terrain: [:lane, :cobbles, :pothole, :lane, :lane] }

fn ride_with(first_tension: Int) -> Ride {
  var tensions = [100; spoke_count]
  tensions[0] = first_tension
  route.ride(straight, tensions)
}

fn Ride.has_mishap(self) -> Bool {
  @legs.any(leg => leg.mishaps.any(mishap => mishap is not none))
}

expect route.safe_range() == SafeRange { low: 80, high: 134 }

test "the safe range is exactly the tensions that come to no harm" (road: Route, tension: u8) {
  ride = road.ride(straight, [Int(tension); spoke_count])
  expect ride.has_mishap() == not road.safe_range().has(Int(tension))
}

test "the ends of the safe range are safe" {
  expect not ride_with(80).has_mishap() and not ride_with(134).has_mishap()
  expect ride_with(79).has_mishap() and ride_with(135).has_mishap()
}

test "a slack spoke lets the rim bend on each leg that's rough enough" {
  ride = ride_with(60)
  expect ride.legs.map(leg => leg.mishaps[0]) == [none, :went_slack, :went_slack, none, none]
  expect ride.legs.map(leg => leg.shape[0].wobble) == [800, 1040, 1640, 1640, 1640]
  expect ride.legs.map(leg => leg.shape[0].hop) == [1200, 1080, 780, 780, 780]
  expect ride.worst_runout == 1640
}

test "a tight spoke snaps at the pothole, and holds nothing up after that" {
  ride = ride_with(135)
  expect ride.legs.map(leg => leg.mishaps[0]) == [none, none, :snapped, :went_slack, :went_slack]
  expect ride.legs.map(leg => leg.shape[0].wobble) == [-700, -700, 2000, 3200, 4400]
  expect ride.legs.map(leg => leg.tensions[0]) == [135, 135, 0, 0, 0]
}

test "a straight wheel that's slack all over doesn't stay straight" {
  expect route.ride(straight, [50; spoke_count]).worst_runout == 1440
}

test "the worst point of a ride counts, even if later legs knock the rim straighter" {
  var tensions = [100; spoke_count]
  tensions[0] = 135
  tensions[1] = 135
  ride = route.ride(straight, tensions)
  expect ride.legs.map(leg => rim.runout(leg.shape)) == [1750, 1750, 5000, 4400, 3800]
  expect ride.worst_runout == 5000
}
