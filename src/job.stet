// One repair: a wheel on the stand, and the customer who's waiting for it.
import random { Rng }
import ./customers { Customer }
import ./damage { is_cured_by }
import ./order { Cents }
import ./ride { Ride }
import ./stand { Stand }
import ./wheel { Turn }

pub type Job {
  pub readonly customer: Customer,
  pub readonly stand: Stand,
  // How long the customer will wait and still tip, and how long they have waited, in quarter turns.
  pub readonly patience: Size,
  pub readonly waited: Size = 0,
  // One way to true the wheel as it arrived.
  cure: List<Turn>,
}

pub fn Job.new(customer: Customer, edit rng: Rng) -> Job {
  claim is_cured_by(result.stand.wheel, result.cure, result.customer.order)

  // The tip can always be earned.
  claim result.waited + result.cure.size <= result.patience

  bent = customer.damage.bent_wheel(customer.order, edit rng)
  patience = bent.cure.size * 3 / 2 + 10
  Job { customer, stand: Stand.new(bent.wheel), patience, cure: bent.cure }
}

pub fn Job.is_ready(self) -> Bool { @customer.order.accepts(@stand.wheel) }

pub fn Job.turn(edit self, turn: Turn) {
  @stand.turn(turn)
  @waited += 1
}

// Undoing takes no time, but doesn't give any back.
pub fn Job.undo(edit self) -> Turn? { @stand.undo() }

// The tip that the customer will add if the wheel stays within tolerance.
pub fn Job.tip_on_offer(self) -> Cents {
  if @waited <= @patience { @customer.order.tip() } else { 0 }
}

pub data Receipt { ride: Ride, pay: Cents, tip: Cents }

// Loads the wheel as it stands, rides it and settles up.
pub fn Job.receipt(self) -> Receipt uses nothing {
  claim if @is_ready() {
    result.pay == @customer.order.fee and result.tip == @tip_on_offer()
  }

  order = @customer.order
  ride = order.route.ride(@stand.wheel.bare_rim, @stand.wheel.tensions())
  tip = if ride.worst_runout <= order.tolerance { @tip_on_offer() } else { 0 }
  Receipt { pay: order.pay(ride.worst_runout), tip, ride }
}

// The turns that were made, their order and the time that they took make no difference.
pub proof fn same_tensions_ride_the_same(a: Job, b: Job) {
  require a.customer.order == b.customer.order
  require a.stand.wheel.bare_rim == b.stand.wheel.bare_rim
  require a.stand.wheel.tensions() == b.stand.wheel.tensions()

  claim a.receipt().ride == b.receipt().ride and a.receipt().pay == b.receipt().pay
}
