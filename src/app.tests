import ./fixtures { career_at }

// The proof that a wheel can be trued doesn't say that one ever arrives, so this tries them all.
test "every wheel of every day arrives, and needs work" {
  set_time_limit(120s)
  first_payment = App.new(1).job.receipt().payment()
  for served in 0..customers.all.size {
    payments = List.filled(served, first_payment)
    for day in 1..=last_day {
      expect not App.at_next_arrival(day, none, payments).job.is_ready()
    }
  }
}

// A wheel with all its spokes can be undone as far as this, so some number of undos always helps.
test "every wheel of every day has advice as it arrives, at all premises" {
  set_time_limit(120s)

  // The shop's terms are the workshop's.
  career = each(none, some(career_at(:market_stall)), some(career_at(:workshop)))
  payments = List.filled(each(0..customers.all.size), App.new(1).job.receipt().payment())
  for day in 1..=last_day {
    var job = App.at_next_arrival(day, career, payments).job
    expect job.ask_for_advice() is not none
  }
}

test "the next wheel doesn't depend on what was done to the last" (day: Day) {
  var idle = App.new(day), busy = App.new(day)
  busy.change_wheel(:turn(:tighten))
  idle.see_customer_off()
  busy.see_customer_off()
  expect idle.job.stand == busy.job.stand
}

test "a quick, true repair adds its fee and its tip to the takings" {
  var app = App.new(1)
  while not app.job.is_ready() { app.job.turn(app.job.advice() else panic("no advice")) }
  app.see_customer_off()
  expect app.takings() == 1000
}
