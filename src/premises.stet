// The places where a wheelwright can work, and the terms that customers expect at each.
import ./customers { Customer }
import ./order { Cents }

// The terms are relative to the roadside's. `haste` is the turns that come off a customer's
// patience.
pub table Premises | title: Str | price: Cents | fee_times: Int | tolerance_quarters: Int
    | haste: Int {
  roadside     | "the roadside"     | 0       | 1 | 4 | 0
  market_stall | "the market stall" | 20_000  | 2 | 3 | 5
  workshop     | "the workshop"     | 60_000  | 3 | 2 | 10
  own_shop     | "your own shop"    | 120_000 | 3 | 2 | 10
}

// Puts the figures above into words, for premises that are for sale. The roadside never is.
pub fn Premises.pitch(self) -> Text {
  patience = "{@haste} turns less patience"
  match self {
    :market_stall => "Double the fees, for three quarters of the tolerance and {patience}."
    :workshop => "Triple the roadside's fees, for half its tolerance and {patience}."
    :own_shop => "The same terms as the workshop, with your name over the door."
    :roadside => never
  }
}

pub fn Premises.next(self) -> Premises? {
  match self {
    :roadside => :market_stall
    :market_stall => :workshop
    :workshop => :own_shop
    :own_shop => none
  }
}

// Tolerances are rounded down to this many microns, which is the smallest step on the screen.
const tolerance_step = 10

// Returns a roadside customer with the order that they'd give here.
pub fn Premises.welcome(self, take customer: Customer) -> Customer {
  claim result.order.route == (old customer).order.route

  tolerance = customer.order.tolerance * @tolerance_quarters / 4
  customer.order.tolerance = tolerance - tolerance % tolerance_step
  customer.order.fee *= @fee_times
  customer
}
