const straight: Shape = [Offset {}; spoke_count]

expect around(15, 1) == 0 and around(0, -1) == 15
expect distance(1, 15) == 2 and distance(0, 8) == 8

test "spokes pull alternately left and right" {
  spoke = each(0..spoke_count)
  expect side_of(spoke) != side_of(around(spoke, 1))
}

test "even tension leaves a straight rim straight" (tension: u8) {
  expect pulled(straight, [Int(tension); spoke_count]) == straight
}

test "a tight spoke pulls the rim its way and inward, and the rim springs out further along" {
  var tensions = [100; spoke_count]
  tensions[0] = 110
  shape = pulled(straight, tensions)
  expect shape[0] == Offset { wobble: -200, hop: -300 }
  expect shape[1] == Offset { wobble: -150, hop: -200 } and shape[15] == shape[1]
  expect shape[4] == Offset { wobble: 30, hop: 100 }
}

test "runout is the worst fault of either kind, in either direction" {
  var shape = straight
  expect runout(shape) == 0
  shape[3].wobble = -400
  expect runout(shape) == 400
  shape[15].hop = 401
  expect runout(shape) == 401
}
