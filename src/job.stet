// One repair: a wheel on the stand, and the customer who's waiting for it.
part receipt, proofs/job

import random { Rng }
import ./advice
import ./customers { Customer }
import ./damage { is_cured_by }
import ./premises { Premises }
import ./shortcut { is_nearly_ready, wastes_nothing }
import ./stand { Move, Stand }
import ./wheel { Direction, Turn, Wheel }

// How many turns of the customer's patience advice uses up.
pub const advice_turns = 5

pub type Job {
  pub readonly customer: Customer,
  pub readonly stand: Stand,
  // How long the customer will wait and still tip, and how long they have waited, in quarter turns.
  pub readonly patience: Size,
  pub readonly waited: Size = 0,
  // One way to true the wheel as it arrived.
  cure: List<Turn>,
}
  // The terms of a job never change, and nothing gives the customer their time back.
  claim every method {
    @customer == old @customer and @patience == old @patience and @waited >= old @waited
  }

// `customer` has the roadside's terms. The wheel is made from those, so it's the same everywhere.
pub fn Job.new(customer: Customer, premises: Premises, edit rng: Rng) -> Job {
  claim result.customer == premises.welcome(customer) and result.waited == 0
  claim is_cured_by(result.stand.wheel, result.cure, result.customer.order.route)

  // The wheel arrives whole, and earns nothing without work.
  claim result.stand.wheel.is_sound() and result.receipt().pay == 0

  // The tip can always be earned.
  claim result.waited + result.cure.size <= result.patience

  bent = customer.damage.bent_wheel(customer.order, edit rng)
  patience = bent.cure.size * 3 / 2 + 10 - premises.haste
  Job {
    customer: premises.welcome(customer),
    stand: Stand.new(bent.wheel),
    patience,
    cure: bent.cure,
  }
}

pub fn Job.is_ready(self) -> Bool { @customer.order.accepts(@stand.wheel) }

pub fn Job.turn(edit self, turn: Turn) {
  claim fails == ((old @stand.wheel).refusal(turn) is not none)
  claim if fails { identical(self, old self) }
  claim if succeeds {
    @stand.wheel == (old @stand.wheel).turned(turn) and @waited == old @waited + 1
  }

  @stand.turn(turn)
  @waited += 1
}

// Makes a round, and returns how many spokes it turned.
pub fn Job.go_around(edit self, direction: Direction) -> Size {
  claim succeeds == (old @stand.wheel).allows_round(direction)
  claim if fails { identical(self, old self) }
  claim if succeeds {
    @stand.wheel == (old @stand.wheel).after_round(direction)
      and result == (old @stand.wheel).round_size(direction)
      and @waited == old @waited + result
  }

  count = @stand.go_around(direction)
  @waited += count
  count
}

// Makes a saved job's moves again, and takes up its wait. Returns false if they can't be right.
pub fn Job.catch_up(edit self, moves: [Move], waited: Size) -> Bool {
  claim if result { @waited == waited }

  for move in moves {
    match move.turn() {
      some(turn) => @turn(turn) catch _ { return false }
      none => _ = @go_around(move.direction) catch _ { return false }
    }
  }

  if waited < @waited { return false }
  @waited = waited
  true
}

// Undoing takes no time, but doesn't give any back.
pub fn Job.undo(edit self) -> Move? {
  claim @waited == old @waited
  claim if (old @stand.history).last() is some(step) {
    result == step.move and @stand.wheel == step.before
  } else {
    result is none and @stand == old @stand
  }

  @stand.undo()
}

// Returns the turn that advice would name, without keeping the customer waiting.
pub fn Job.advice(self) -> Turn? { advice.next_turn(@stand, @cure, @customer.order) }

// Takes up the customer's time to get advice. If there's none, asking is free.
pub fn Job.ask_for_advice(edit self) -> Turn? {
  claim @stand == old @stand
  claim @waited == old @waited + if result is none { 0 } else { 5 }
  claim if result is some(turn) {
    @stand.wheel.refusal(turn) is none
      and not @stand.wheel.would_snap(turn)
      and wastes_nothing(@stand.wheel, turn, @customer.order)
  }

  claim if is_nearly_ready(@stand.wheel, @customer.order) and not @stand.wheel.has_lost_a_spoke() {
    result is not none
  }

  turn = try @advice()
  @waited += advice_turns
  turn
}

pub fn Job.undos_needed(self) -> Size { advice.undos_needed(@stand, @cure, @customer.order) }
