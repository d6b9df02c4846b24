import ./customers

test "each premises has its own fees and tolerances" {
  (premises, dollars, microns) = each(
    (Premises.roadside, [8, 12, 16, 20, 24, 40], [500, 400, 400, 350, 300, 200]),
    (Premises.market_stall, [16, 24, 32, 40, 48, 80], [370, 300, 300, 260, 220, 150]),
    (Premises.workshop, [24, 36, 48, 60, 72, 120], [250, 200, 200, 170, 150, 100]),
    (Premises.own_shop, [24, 36, 48, 60, 72, 120], [250, 200, 200, 170, 150, 100]),
  )
  for index, customer in customers.all {
    order = premises.welcome(customer).order
    expect order.fee == 100 * dollars[index] and order.tolerance == microns[index]
  }
}
