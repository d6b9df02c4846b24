import ./fixtures { even_wheel, sample_order, tighten }

fn job_for(customer: Size, seed: Int, premises: Premises = :roadside) -> Job {
  var rng = random.new(seed)
  Job.new(customers.all[customer], premises, edit rng)
}

fn Job.make_cure(edit self) {
  for turn in @cure.reversed() { @turn(turn) }
}

fn Job.dither(edit self, turns: Int) {
  for _ in 0..turns {
    @turn(tighten(0))
    _ = @undo()
  }
}

test "every customer can be made to pay in full, and tip" (seed: Int) {
  premises = each(Premises.all)
  for index, customer in customers.all {
    var job = job_for(index, seed, premises)
    job.make_cure()
    receipt = job.receipt()
    expect job.is_ready()
      and receipt.pay == premises.welcome(customer).order.fee
      and receipt.tip * 4 == receipt.pay
  }
}

test "all premises get the same wheel, load and road, and differ in patience" (seed: Int) {
  (premises, turns_less) =
    each((Premises.market_stall, 5), (Premises.workshop, 10), (Premises.own_shop, 10))
  for index in 0..customers.all.size {
    (roadside, here) = (job_for(index, seed), job_for(index, seed, premises))
    expect here.stand == roadside.stand
      and here.customer.order.route == roadside.customer.order.route
    expect here.patience == roadside.patience - turns_less
  }
}

test "a wheel that's handed straight back earns nothing" {
  receipt = job_for(0, 1).receipt()
  expect receipt.pay == 0 and receipt.tip == 0
}

test "a wheel that's a little slack isn't ready, but earns the tip if it stays within tolerance" {
  (tension, runout, pay, tip) = each((79, 30, 1000, 250), (68, 360, 1000, 250), (67, 420, 975, 0))
  customer = Customer { ..customers.all[0], order: sample_order }
  job = Job { customer, stand: Stand.new(even_wheel(tension)), patience: 10, cure: [] }
  receipt = job.receipt()
  expect not job.is_ready()
  expect (receipt.ride.worst_runout, receipt.pay, receipt.tip) == (runout, pay, tip)
}

test "one turn too many loses the tip, but none of the fee" {
  (overrun, tip) = each((0, 200), (1, 0))
  var job = job_for(0, 1)
  job.dither(job.patience - job.cure.size + overrun)
  job.make_cure()
  expect job.receipt().pay == 800 and job.receipt().tip == tip
}

test "trying a rusted spoke takes no time" {
  var job = job_for(1, 1)
  rusted =
    job.stand.wheel.spokes.find_where(spoke => spoke.condition is :rusted) else panic("no rust")
  expect job.turn(tighten(rusted)) fails :rusted
  expect job.waited == 0
}

test "advice trues any wheel, even after some meddling" (seed: Int, meddling: [Turn; 12]) {
  set_time_limit(120s)
  var job = job_for(seed.floor_mod(customers.all.size), seed, each(Premises.all))
  for turn in meddling {
    wheel = job.stand.wheel
    if wheel.refusal(turn) is none and not wheel.would_snap(turn) { job.turn(turn) }
  }

  while job.ask_for_advice() is some(turn) { job.turn(turn) }
  expect job.is_ready()
}

test "advice never runs out partway, however tight the wheel" (seed: Int, last: rim.Position) {
  set_time_limit(120s)
  var job = job_for(seed.floor_mod(customers.all.size), seed, each(Premises.all))
  for _ in 0..20 {
    for spoke in 0..=last {
      wheel = job.stand.wheel
      turn = tighten(spoke)
      if wheel.refusal(turn) is none and not wheel.would_snap(turn) { job.turn(turn) }
    }
  }

  while not job.is_ready() and job.ask_for_advice() is none { expect job.undo() is not none }
  while job.advice() is some(turn) { job.turn(turn) }
  expect job.is_ready()
}

test "the same wheel gets the same advice, however it got there" (seed: Int, turns_left: u8) {
  set_time_limit(120s)
  var direct = job_for(seed.floor_mod(customers.all.size), seed), roundabout = copy direct
  turns = direct.cure.reversed()[..direct.cure.size - turns_left % direct.cure.size]
  for turn in turns {
    direct.turn(turn)
    for step in [turn, turn.reversed(), turn] { roundabout.turn(step) }
  }

  expect direct.stand.wheel == roundabout.stand.wheel
  expect direct.ask_for_advice() == roundabout.ask_for_advice()
}

test "advice takes five turns' time, and there's none after a snap" {
  var job = job_for(0, 1)
  expect job.ask_for_advice() is not none and job.waited == 5
  while job.stand.wheel.is_sound() { job.turn(tighten(0)) }

  waited = job.waited
  expect job.ask_for_advice() is none and job.waited == waited
}
