// What carries over from day to day in a career.
import ./order { Cents }

pub const advice_price = 100

// `savings` is in cents.
pub type Career { pub readonly savings: Int = 0 }
  claim @savings >= 0

pub fn Career.new() -> Career { Career {} }

pub fn Career.earn(edit self, amount: Cents) { @savings += amount }

// Lack of money never withholds advice.
pub fn Career.advice_cost(self) -> Cents { min(advice_price, @savings) }

pub fn Career.pay_for_advice(edit self) { @savings -= @advice_cost() }
