// One repair: a wheel on the stand, and the customer who's waiting for it.
import random { Rng }
import ./advice
import ./customers { Customer }
import ./damage { is_cured_by }
import ./order { Cents }
import ./premises { Premises }
import ./ride { Ride }
import ./rim { Position, Shape, spoke_count }
import ./shortcut { is_nearly_ready, wastes_nothing }
import ./stand { Move, Stand }
import ./wheel { Direction, Turn, Wheel }

// How many turns of the customer's patience advice uses up.
pub const advice_turns = 5

pub type Job {
  pub readonly customer: Customer,
  pub readonly stand: Stand,
  // How long the customer will wait and still tip, and how long they have waited, in quarter turns.
  pub readonly patience: Size,
  pub readonly waited: Size = 0,
  // One way to true the wheel as it arrived.
  cure: List<Turn>,
}
  // The terms of a job never change, and nothing gives the customer their time back.
  claim every method {
    @customer == old @customer and @patience == old @patience and @waited >= old @waited
  }

// `customer` has the roadside's terms. The wheel is made from those, so it's the same everywhere.
pub fn Job.new(customer: Customer, premises: Premises, edit rng: Rng) -> Job {
  claim result.customer == premises.welcome(customer) and result.waited == 0
  claim is_cured_by(result.stand.wheel, result.cure, result.customer.order.route)

  // The wheel arrives whole, and earns nothing without work.
  claim result.stand.wheel.is_sound() and result.receipt().pay == 0

  // The tip can always be earned.
  claim result.waited + result.cure.size <= result.patience

  bent = customer.damage.bent_wheel(customer.order, edit rng)
  patience = bent.cure.size * 3 / 2 + 10 - premises.haste
  Job {
    customer: premises.welcome(customer),
    stand: Stand.new(bent.wheel),
    patience,
    cure: bent.cure,
  }
}

pub fn Job.is_ready(self) -> Bool { @customer.order.accepts(@stand.wheel) }

pub fn Job.turn(edit self, turn: Turn) {
  claim fails == ((old @stand.wheel).refusal(turn) is not none)
  claim if fails { identical(self, old self) }
  claim if succeeds {
    @stand.wheel == (old @stand.wheel).turned(turn) and @waited == old @waited + 1
  }

  @stand.turn(turn)
  @waited += 1
}

// Makes a round, and returns how many spokes it turned.
pub fn Job.go_around(edit self, direction: Direction) -> Size {
  claim succeeds == (old @stand.wheel).allows_round(direction)
  claim if fails { identical(self, old self) }
  claim if succeeds {
    @stand.wheel == (old @stand.wheel).after_round(direction)
      and result == (old @stand.wheel).round_size(direction)
      and @waited == old @waited + result
  }

  count = @stand.go_around(direction)
  @waited += count
  count
}

// Makes a saved job's moves again, and takes up its wait. Returns false if they can't be right.
pub fn Job.catch_up(edit self, moves: [Move], waited: Size) -> Bool {
  claim if result { @waited == waited }

  for move in moves {
    match move.turn() {
      some(turn) => @turn(turn) catch _ { return false }
      none => _ = @go_around(move.direction) catch _ { return false }
    }
  }

  if waited < @waited { return false }
  @waited = waited
  true
}

// Undoing takes no time, but doesn't give any back.
pub fn Job.undo(edit self) -> Move? {
  claim @waited == old @waited
  claim if (old @stand.history).last() is some(step) {
    result == step.move and @stand.wheel == step.before
  } else {
    result is none and @stand == old @stand
  }

  @stand.undo()
}

// Returns the turn that advice would name, without keeping the customer waiting.
pub fn Job.advice(self) -> Turn? { advice.next_turn(@stand, @cure, @customer.order) }

// Takes up the customer's time to get advice. If there's none, asking is free.
pub fn Job.ask_for_advice(edit self) -> Turn? {
  claim @stand == old @stand
  claim @waited == old @waited + if result is none { 0 } else { 5 }
  claim if result is some(turn) {
    @stand.wheel.refusal(turn) is none
      and not @stand.wheel.would_snap(turn)
      and wastes_nothing(@stand.wheel, turn, @customer.order)
  }

  claim if is_nearly_ready(@stand.wheel, @customer.order) and not @stand.wheel.has_lost_a_spoke() {
    result is not none
  }

  turn = try @advice()
  @waited += advice_turns
  turn
}

pub fn Job.undos_needed(self) -> Size { advice.undos_needed(@stand, @cure, @customer.order) }

// The tip that the customer will add if the wheel stays within tolerance.
pub fn Job.tip_on_offer(self) -> Cents {
  if @waited <= @patience { @customer.order.tip() } else { 0 }
}

pub data Receipt { ride: Ride, pay: Cents, tip: Cents }

// What the ledger keeps of a receipt.
pub data Payment { worst_runout: Int, pay: Cents, tip: Cents }

pub fn Receipt.payment(self) -> Payment {
  claim result.pay == @pay and result.tip == @tip

  Payment { worst_runout: @ride.worst_runout, pay: @pay, tip: @tip }
}

spec fn is_straight(shape: Shape, tolerance: Int) -> Bool {
  every offset in shape {
    offset.wobble.abs() <= tolerance and offset.hop.abs() <= tolerance
  }
}

// Whether every place on the rim is within tolerance, on the stand and after each leg. It doesn't
// go by `worst_runout`, so that it won't share a mistake in that.
spec fn Job.stays_straight(self, ride: Ride) -> Bool {
  tolerance = @customer.order.tolerance
  is_straight(@stand.wheel.shape(), tolerance)
    and every leg in ride.legs { is_straight(leg.shape, tolerance) }
}

// Loads the wheel as it stands, rides it and settles up.
pub fn Job.receipt(self) -> Receipt uses nothing {
  claim result.ride == @customer.order.route.ride(@stand.wheel.bare_rim, @stand.wheel.tensions())
  claim result.pay == @customer.order.pay(result.ride.worst_runout)
  claim if @is_ready() {
    result.pay == @customer.order.fee and result.tip == @tip_on_offer()
  }

  // The tip goes by the ride and the wait, whether or not the stand called the wheel ready.
  claim if @stays_straight(result.ride) and @waited <= @patience {
    result.tip == @customer.order.fee / 4
  } else {
    result.tip == 0
  }

  // Nobody underpays for a wheel that stayed straight, or pays in full for one that didn't.
  claim if @customer.order.fee > 0 {
    (result.pay == @customer.order.fee) == @stays_straight(result.ride)
  }

  order = @customer.order
  ride = order.route.ride(@stand.wheel.bare_rim, @stand.wheel.tensions())
  tip = if ride.worst_runout <= order.tolerance { @tip_on_offer() } else { 0 }
  Receipt { pay: order.pay(ride.worst_runout), tip, ride }
}

// Any job can be finished for the whole fee and the tip. This makes the cure by the same calls as a
// player's turns, so it holds for what a turn really costs, and for what the stand really allows.
pub fn cure_earns_fee_and_tip(customer: Customer, premises: Premises, edit rng: Rng) -> Bool {
  claim succeeds and result

  var job = Job.new(customer, premises, edit rng)
  order = premises.welcome(customer).order
  var remaining = copy job.cure
  while remaining.pop() is some(turn) {
    // The turns that remain fit in the patience that remains, and still cure the wheel.
    invariant job.customer.order == order and job.waited + remaining.size <= job.patience
    invariant is_cured_by(job.stand.wheel, remaining, order.route)

    job.turn(turn)
    if not job.stand.wheel.is_sound() { return false }
  }

  receipt = job.receipt()
  job.is_ready() and receipt.pay == order.fee and receipt.tip == order.fee / 4
}

// A round comes to the same as making its turns one at a time, in any order in which none is
// refused or snaps a spoke. An order that repeats a spoke, or has other spokes, isn't the round's.
pub fn round_matches_its_turns(job: Job, direction: Direction, spokes: [Position]) -> Bool {
  claim result

  start = job.stand.wheel
  var singly = copy job, is_turned = [false; spoke_count]
  for spoke in spokes {
    // The job depends on which spokes have been turned so far, and not on their order.
    invariant singly.waited == job.waited + is_turned.count(is_done => is_done)
    invariant singly.stand.wheel.bare_rim == start.bare_rim
    invariant every at in 0..spoke_count {
      singly.stand.wheel.spokes[at].stretch == start.stretch_after(is_turned, direction, at)
        and singly.stand.wheel.spokes[at].condition == start.spokes[at].condition
        and (singly.stand.wheel.spokes[at].tension() <= 160 or start.spokes[at].tension() > 160)
    }

    turn = Turn { spoke, direction }
    if is_turned[spoke] or singly.stand.wheel.would_snap(turn) { return true }
    singly.turn(turn) catch _ { return true }
    is_turned[spoke] = true
  }

  if is_turned != start.spokes_in_round(direction) { return true }

  // With such an order the round is allowed too, if it has a turn and the wheel was within the
  // limit.
  var at_once = copy job
  _ = at_once.go_around(direction) catch _ {
    return start.round_size(direction) == 0 or start.spokes.any(spoke => spoke.tension() > 160)
  }

  at_once.stand.wheel == singly.stand.wheel and at_once.waited == singly.waited
}

// The turns that were made, their order and the time that they took make no difference.
pub proof fn same_tensions_ride_the_same(a: Job, b: Job) {
  require a.customer.order == b.customer.order
  require a.stand.wheel.bare_rim == b.stand.wheel.bare_rim
  require a.stand.wheel.tensions() == b.stand.wheel.tensions()

  claim a.receipt().ride == b.receipt().ride and a.receipt().pay == b.receipt().pay
}
