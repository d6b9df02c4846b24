// Promises about a job that take several calls to state. The game never calls these. Each one plays
// out its promise, and claims that it holds. They're `pub` only so that they get proved.
part of job

import ../rim { Position, spoke_count }

// Any job can be finished for the whole fee and the tip. This makes the cure by the same calls as a
// player's turns, so it holds for what a turn really costs, and for what the stand really allows.
pub fn cure_earns_fee_and_tip(customer: Customer, premises: Premises, edit rng: Rng) -> Bool {
  claim succeeds and result

  var job = Job.new(customer, premises, edit rng)
  order = premises.welcome(customer).order
  var remaining = copy job.cure
  while remaining.pop() is some(turn) {
    // The turns that remain fit in the patience that remains, and still cure the wheel.
    invariant job.customer.order == order and job.waited + remaining.size <= job.patience
    invariant is_cured_by(job.stand.wheel, remaining, order.route)

    job.turn(turn)
    if not job.stand.wheel.is_sound() { return false }
  }

  receipt = job.receipt()
  job.is_ready() and receipt.pay == order.fee and receipt.tip == order.fee / 4
}

// A round comes to the same as making its turns one at a time, in any order in which none is
// refused or snaps a spoke. An order that repeats a spoke, or has other spokes, isn't the round's.
pub fn round_matches_its_turns(job: Job, direction: Direction, spokes: [Position]) -> Bool {
  claim result

  start = job.stand.wheel
  var singly = copy job, is_turned = [false; spoke_count]
  for spoke in spokes {
    // The job depends on which spokes have been turned so far, and not on their order.
    invariant singly.waited == job.waited + is_turned.count(is_done => is_done)
    invariant singly.stand.wheel.bare_rim == start.bare_rim
    invariant every at in 0..spoke_count {
      singly.stand.wheel.spokes[at].stretch == start.stretch_after(is_turned, direction, at)
        and singly.stand.wheel.spokes[at].condition == start.spokes[at].condition
        and (singly.stand.wheel.spokes[at].tension() <= 160 or start.spokes[at].tension() > 160)
    }

    turn = Turn { spoke, direction }
    if is_turned[spoke] or singly.stand.wheel.would_snap(turn) { return true }
    singly.turn(turn) catch _ { return true }
    is_turned[spoke] = true
  }

  if is_turned != start.spokes_in_round(direction) { return true }

  // With such an order the round is allowed too, if it has a turn and the wheel was within the
  // limit.
  var at_once = copy job
  _ = at_once.go_around(direction) catch _ {
    return start.round_size(direction) == 0 or start.spokes.any(spoke => spoke.tension() > 160)
  }

  at_once.stand.wheel == singly.stand.wheel and at_once.waited == singly.waited
}

// The turns that were made, their order and the time that they took make no difference.
pub proof fn same_tensions_ride_the_same(a: Job, b: Job) {
  require a.customer.order == b.customer.order
  require a.stand.wheel.bare_rim == b.stand.wheel.bare_rim
  require a.stand.wheel.tensions() == b.stand.wheel.tensions()

  claim a.receipt().ride == b.receipt().ride and a.receipt().pay == b.receipt().pay
}
