// What carries over from day to day in a career.
import bytes { Bytes }
import ./order { Cents }
import ./premises { Premises }

pub const advice_price = 100

// `savings` is in cents.
pub type Career {
  pub readonly savings: Int = 0,
  // Today's premises and tomorrow's, which differ only on the evening of a purchase.
  pub readonly premises: Premises = :roadside,
  pub readonly owned: Premises = :roadside,
  // How long the career has lasted, including today, and how long it took to buy the shop.
  pub readonly days: Int = 1,
  pub readonly won_after: Int? = none,
  // Whether the player has tried to buy this evening, with too little.
  pub readonly fell_short: Bool = false,
}
  claim @savings >= 0 and @days >= 1
  claim @owned == @premises or @premises.next() == @owned
  claim (@won_after is not none) == (@owned is :own_shop)
  claim if @won_after is some(days) { 1 <= days <= @days }

  // There's no moving back, and a win stands as it was.
  claim every method {
    Int(@owned) >= Int(old @owned) and (old @won_after is none or @won_after == old @won_after)
  }

pub Career is Bytes

pub fn Career.new() -> Career { Career {} }

pub fn Career.earn(edit self, amount: Cents) { @savings += amount }

// Lack of money never withholds advice.
pub fn Career.advice_cost(self) -> Cents { min(advice_price, @savings) }

pub fn Career.pay_for_advice(edit self) { @savings -= @advice_cost() }

// There's one purchase an evening at most.
pub fn Career.offer(self) -> Premises? {
  if @owned == @premises { @premises.next() } else { none }
}

pub fn Career.buy(edit self) {
  offer = @offer() else return
  @fell_short = @savings < offer.price
  if @fell_short { return }

  @savings -= offer.price
  @owned = offer
  if offer is :own_shop { @won_after = @days }
}

pub fn Career.start_next_day(edit self) {
  @days += 1
  @premises = @owned
  @fell_short = false
}
