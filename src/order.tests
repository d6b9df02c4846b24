import ./fixtures { even_wheel, sample_order }

expect [0, 400, 401, 800, 1199, 1200, 5000].map(runout => sample_order.pay(runout))
  == [1000, 1000, 998, 500, 1, 0, 0]

test "a wheel is accepted at the tolerance, and not a micron past it" {
  var wheel = even_wheel(100)
  wheel.bare_rim[9] = rim.Offset { wobble: -400, hop: 400 }
  expect sample_order.accepts(wheel)
  wheel.bare_rim[9] = each(rim.Offset { wobble: -401 }, rim.Offset { hop: 401 })
  expect not sample_order.accepts(wheel)
}

test "a straight wheel isn't accepted if it's too slack or too tight" {
  expect [79, 80, 134, 135].map(tension => sample_order.accepts(even_wheel(tension)))
    == [false, true, true, false]
}
