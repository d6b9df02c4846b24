// What a customer pays once their wheel has been ridden.
part of job

import ./order { Cents }
import ./ride { Ride }
import ./rim { Shape }

// The tip that the customer will add if the wheel stays within tolerance.
pub fn Job.tip_on_offer(self) -> Cents {
  if @waited <= @patience { @customer.order.tip() } else { 0 }
}

pub data Receipt { ride: Ride, pay: Cents, tip: Cents }

// What the ledger keeps of a receipt.
pub data Payment { worst_runout: Int, pay: Cents, tip: Cents }

pub fn Receipt.payment(self) -> Payment {
  claim result.pay == @pay and result.tip == @tip

  Payment { worst_runout: @ride.worst_runout, pay: @pay, tip: @tip }
}

spec fn is_straight(shape: Shape, tolerance: Int) -> Bool {
  every offset in shape {
    offset.wobble.abs() <= tolerance and offset.hop.abs() <= tolerance
  }
}

// Whether every place on the rim is within tolerance, on the stand and after each leg. It doesn't
// go by `worst_runout`, so that it won't share a mistake in that.
spec fn Job.stays_straight(self, ride: Ride) -> Bool {
  tolerance = @customer.order.tolerance
  is_straight(@stand.wheel.shape(), tolerance)
    and every leg in ride.legs { is_straight(leg.shape, tolerance) }
}

// Loads the wheel as it stands, rides it and settles up.
pub fn Job.receipt(self) -> Receipt uses nothing {
  claim result.ride == @customer.order.route.ride(@stand.wheel.bare_rim, @stand.wheel.tensions())
  claim result.pay == @customer.order.pay(result.ride.worst_runout)
  claim if @is_ready() {
    result.pay == @customer.order.fee and result.tip == @tip_on_offer()
  }

  // The tip goes by the ride and the wait, whether or not the stand called the wheel ready.
  claim if @stays_straight(result.ride) and @waited <= @patience {
    result.tip == @customer.order.fee / 4
  } else {
    result.tip == 0
  }

  // Nobody underpays for a wheel that stayed straight, or pays in full for one that didn't.
  claim if @customer.order.fee > 0 {
    (result.pay == @customer.order.fee) == @stays_straight(result.ride)
  }

  order = @customer.order
  ride = order.route.ride(@stand.wheel.bare_rim, @stand.wheel.tensions())
  tip = if ride.worst_runout <= order.tolerance { @tip_on_offer() } else { 0 }
  Receipt { pay: order.pay(ride.worst_runout), tip, ride }
}
