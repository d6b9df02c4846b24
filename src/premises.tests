import ./customers

test "each premises has its own fees and tolerances" {
  (premises, dollars, microns) = each(
    (Premises.roadside, [8, 12, 16, 20, 24, 40], [500, 400, 400, 350, 300, 200]),
    (Premises.market_stall, [16, 24, 32, 40, 48, 80], [370, 300, 300, 260, 220, 150]),
    (Premises.workshop, [24, 36, 48, 60, 72, 120], [250, 200, 200, 170, 150, 100]),
    (Premises.own_shop, [24, 36, 48, 60, 72, 120], [250, 200, 200, 170, 150, 100]),
  )
  for index, customer in customers.all {
    order = premises.welcome(customer).order
    expect order.fee == 100 * dollars[index] and order.tolerance == microns[index]
  }
}

test "a pitch's words agree with the figures" {
  premises = each(Premises.market_stall, Premises.workshop)
  multiples = Map.of_pairs([(2, "Double "), (3, "Triple ")])
  shares = Map.of_pairs([(2, "for half "), (3, "for three quarters ")])
  expect premises.pitch().starts_with(multiples[premises.fee_times])
  expect premises.pitch().contains(shares[premises.tolerance_quarters])
}

test "the shop has the workshop's terms, as its pitch says" {
  (shop, workshop) = (Premises.own_shop, Premises.workshop)
  expect shop.welcome(customers.all[0]) == workshop.welcome(customers.all[0])
  expect shop.haste == workshop.haste
}
