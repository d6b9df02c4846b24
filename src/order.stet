// What a customer asks for, and what they pay for the wheel that they get.
import ./ride { Route }
import ./rim
import ./wheel { Wheel }

pub type Cents = Int where it >= 0

// The most wobble, and the most hop, that a customer accepts anywhere on the rim, in microns.
pub type Tolerance = Int where it > 0

pub data Order { fee: Cents, tolerance: Tolerance, route: Route }

// Whether the wheel is straight, round, and safely tensioned for the route.
pub spec fn is_within_tolerance(wheel: Wheel, order: Order) -> Bool {
  tensions = wheel.tensions()
  safe = order.route.safe_range()
  every at in 0..rim.spoke_count {
    (wheel.bare_rim[at].wobble + rim.wobble_from(tensions, at)).abs() <= order.tolerance
      and (wheel.bare_rim[at].hop + rim.hop_from(tensions, at)).abs() <= order.tolerance
      and safe.low <= tensions[at] <= safe.high
  }
}

pub fn Order.accepts(self, wheel: Wheel) -> Bool {
  claim result == is_within_tolerance(wheel, self)

  rim.runout(wheel.shape()) <= @tolerance
    and wheel.tensions().all(tension => @route.safe_range().has(tension))
}

pub fn Order.tip(self) -> Cents { @fee / 4 }

// The runout at which the customer pays nothing.
pub fn Order.worthless_runout(self) -> Int { 3 * @tolerance }

// The pay falls evenly, from the whole fee at the tolerance to nothing at `worthless_runout`.
pub fn Order.pay(self, runout: Int) -> Cents {
  claim result <= @fee
  claim if runout <= @tolerance { result == @fee }
  claim if runout > @tolerance and @fee > 0 { result < @fee }
  claim if runout >= 3 * @tolerance { result == 0 }

  worthless = @worthless_runout()
  if runout <= @tolerance { return @fee }
  if runout >= worthless { return 0 }
  @fee * (worthless - runout) / (worthless - @tolerance)
}

pub proof fn straighter_never_pays_less(order: Order, straighter: Int, worse: Int) {
  require straighter <= worse

  claim order.pay(straighter) >= order.pay(worse)
}

pub proof fn accepted_wheel_earns_the_fee(order: Order, wheel: Wheel) {
  require order.accepts(wheel)

  claim order.pay(order.route.ride(wheel.bare_rim, wheel.tensions()).worst_runout) == order.fee
}
