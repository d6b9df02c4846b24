// The state of the game, and what the player can do to it. This module doesn't draw anything.
part snapshot, proofs/app

import random
import ./career { Career }
import ./customers { Customer }
import ./job { Job, Payment }
import ./order { Cents }
import ./premises { Premises }
import ./ride { leg_count }
import ./rim { Position, spoke_count }
import ./shortcut { is_nearly_ready, wastes_nothing }
import ./wheel { Direction, Refusal, RoundRefusal, Turn, Wheel }

// A day's number is short, so that it's easy to pass on. The day after the last is day 1.
pub const last_day = 9999

// The same day always brings the same wheels.
pub type Day = Int where 1 <= it <= last_day

pub type Notice =
  | refused(Position, Refusal)
  | snapped
  | undone(Turn)
  | nothing_to_undo
  | advice(Turn)
  | no_advice
  | undo_advised(Size)
  // The counts are of spokes.
  | round_made(Direction, Size)
  | round_refused(RoundRefusal)
  | round_undone(Size)

pub type LegsRidden = Int where 0 <= it <= leg_count

pub type Scene = arrival | stand | ride(LegsRidden) | closing

pub type Dialog = help | confirm_ride | confirm_quit

pub type App {
  pub readonly day: Day,
  pub readonly career: Career?,
  pub readonly scene: Scene = :arrival,
  pub dialog: Dialog? = none,
  // One for each customer who has left.
  pub readonly payments: List<Payment> = [],
  pub readonly job: Job,
  pub readonly selected: Position = 0,
  // The wheel before the last turn, round or undo, so that the table can show what changed.
  pub readonly previous_wheel: Wheel,
  // What came of the player's last action, if it's worth a word.
  pub readonly notice: Notice? = none,
  // The advice that's been paid for since the wheel last changed, whether or not it's showing.
  paid_advice: Turn? = none,
}
  // The customer at the stand is the first who hasn't paid, and it closes once they all have. So
  // nobody pays twice, and nobody is skipped. They have the terms of today's premises.
  claim if @scene is :closing {
    @payments.size == customers.all.size
  } else {
    @payments.size < customers.all.size
      and @job.customer == premises_in(@career).welcome(customers.all[@payments.size])
  }

  // Only a turn, a round, an undo or the next customer changes what's on the stand.
  claim every method except [change_wheel, go_on, see_customer_off] { @job.stand == old @job.stand }

  claim every method except [go_on, see_customer_off] { @payments == old @payments }

  // Only a customer who's leaving, advice, a purchase or a new day changes a career.
  claim every method except [ask_for_advice, buy, go_on, see_customer_off] {
    @career == old @career
  }

  // Only a turn, a round or advice keeps a customer waiting.
  claim every method except [change_wheel, ask_for_advice, go_on, see_customer_off] {
    @job.waited == old @job.waited and @job.patience == old @job.patience
  }

  // Advice stays paid for until the stand changes or the customer leaves.
  claim every method except [ask_for_advice, go_on, see_customer_off] {
    @paid_advice == if @job.stand == old @job.stand { old @paid_advice } else { none }
  }

  // Advice on the screen has been paid for, and is for the chosen spoke.
  claim if @notice is some(:advice(turn)) { @paid_advice == turn and turn.spoke == @selected }

  // Following it snaps nothing.
  claim if @paid_advice is some(turn) {
    @job.stand.wheel.refusal(turn) is none and not @job.stand.wheel.would_snap(turn)
  }

  // Within five turns of ready, following it leaves the wheel one turn nearer.
  claim if @paid_advice is some(turn) {
    wastes_nothing(@job.stand.wheel, turn, @job.customer.order)
  }

pub fn App.new(day: Day, career: Career? = none) -> App {
  claim result.payments.is_empty() and result.job.waited == 0 and result.career == career

  App.at_next_arrival(day, career, [])
}

fn App.at_next_arrival(day: Day, career: Career?, take payments: List<Payment>) -> App {
  claim result.career == career
  claim result.payments == old payments
    and result.job.customer == premises_in(career).welcome(customers.all[result.payments.size])

  // Every turn takes time, so the wheel is as `Job.new` made it, and can be trued.
  claim result.job.waited == 0

  job = job_for(day, career, payments.size)
  App { day, career, payments, previous_wheel: job.stand.wheel, job }
}

fn job_for(day: Day, career: Career?, served: Size) -> Job {
  var rng = random.stream(day, served)
  Job.new(customers.all[served], premises_in(career), edit rng)
}

fn premises_in(career: Career?) -> Premises { career?.premises else :roadside }

// Today's customers, with the terms of today's premises.
pub fn App.customers(self) -> List<Customer> {
  customers.all.map(customer => premises_in(@career).welcome(customer))
}

pub fn App.takings(self) -> Cents { @payments.sum(payment => payment.pay + payment.tip) }

spec fn savings_in(career: Career?) -> Int { career?.savings else 0 }

// Goes on to the next scene. During a ride, it skips to the end.
pub fn App.go_on(edit self) {
  // The wheel that's ridden is the one that the player left.
  claim old @scene == :ride(leg_count) or old @scene == :closing or identical(@job, old @job)

  // Being asked whether to ride it loses no advice, and the next customer's has to be paid for.
  claim if old @scene == :stand { @paid_advice == old @paid_advice }
  claim if @scene is :arrival { @paid_advice is none }

  // Each customer pays once, as they leave, and for that wheel. A new day starts with nothing.
  claim if old @scene == :ride(leg_count) {
    @payments == old @payments + [(old @job).receipt().payment()]
  } else if old @scene == :closing {
    @payments.is_empty()
  } else {
    @payments == old @payments
  }

  // In a career, just that pay and tip go into the savings, which last from day to day.
  claim (@career is none) == (old @career is none)
  claim if @career is some(career) and old @scene == :ride(leg_count) {
    career.savings == savings_in(old @career) + (old @job).receipt().pay + (old @job).receipt().tip
  } else {
    savings_in(@career) == savings_in(old @career)
  }

  // What I've bought sets the terms from the next morning, and each morning counts as a day.
  claim if @career is some(career) and (old @career) is some(before) {
    career.owned == before.owned
      and career.won_after == before.won_after
      and if old @scene == :closing {
        career.premises == before.owned and career.days == before.days + 1
      } else {
        career.premises == before.premises and career.days == before.days
      }
  }

  // Every turn takes time, so the next wheel comes untouched, and can be trued.
  claim if @scene is :arrival { @job.waited == 0 }

  match @scene {
    :arrival => @scene = :stand
    :stand if @job.is_ready() => @start_ride()
    :stand => @dialog = :confirm_ride
    :ride(legs) if legs < leg_count => @scene = :ride(leg_count)
    :ride(_) => @see_customer_off()
    :closing => {
      if edit @career is some(career) { career.start_next_day() }
      self = App.new(@day % last_day + 1, @career)
    }
  }
}

pub fn App.buy(edit self) {
  // Today's terms don't change.
  claim (@career is none) == (old @career is none)
  claim if @career is some(career) and (old @career) is some(before) {
    career.premises == before.premises and career.days == before.days
  }

  // It takes just the price of the next premises, at closing, and once an evening at most.
  claim if @career is some(career) and (old @career) is some(before) {
    if @scene is :closing
        and before.owned == before.premises
        and before.owned.next() is some(next)
        and before.savings >= next.price {
      career.owned == next
        and career.savings == before.savings - next.price
        and career.won_after == if next is :own_shop { before.days } else { none }
    } else {
      career.owned == before.owned
        and career.savings == before.savings
        and career.won_after == before.won_after
    }
  }

  if @scene is :closing and edit @career is some(career) { career.buy() }
}

pub fn App.start_ride(edit self) {
  require @scene is :stand

  @dialog = none
  @scene = :ride(0)
}

pub fn App.ride_on(edit self) {
  if @scene is :ride(legs) and legs < leg_count { @scene = :ride(legs + 1) }
}

fn App.see_customer_off(edit self) {
  require @scene is not :closing

  payment = @job.receipt().payment()
  if edit @career is some(career) { career.earn(payment.pay + payment.tip) }
  @payments.push(payment)
  if @payments.size == customers.all.size {
    @scene = :closing
  } else {
    self = App.at_next_arrival(@day, @career, @payments)
  }
}

pub fn App.move_by(edit self, steps: Int) {
  @selected = rim.around(@selected, steps)
  @notice = none
}

// A turn is of the chosen spoke.
pub type Change = turn(Direction) | round(Direction) | undo

// A change that's refused leaves only a notice that says why.
pub fn App.change_wheel(edit self, change: Change) {
  spec wheel = old @job.stand.wheel
  claim if change is :turn(direction) {
    turn = Turn { spoke: old @selected, direction }
    if wheel.refusal(turn) is none {
      @job.stand.wheel == wheel.turned(turn) and @job.waited == old @job.waited + 1
    } else {
      identical(@job, old @job)
    }
  }

  claim if change is :round(_) { @selected == old @selected }
  claim if change is :round(direction) {
    if wheel.allows_round(direction) {
      @job.stand.wheel == wheel.after_round(direction)
        and @job.waited == old @job.waited + wheel.round_size(direction)
    } else {
      identical(@job, old @job)
    }
  }

  // A round snaps no spoke, and turns none that's rusted or snapped.
  claim if change is :round(_) {
    every at, spoke in wheel.spokes {
      @job.stand.wheel.spokes[at].condition == spoke.condition
        and (spoke.condition is :free or @job.stand.turns[at] == (old @job.stand.turns)[at])
    }
  }

  claim if change is :undo {
    @job.waited == old @job.waited and @job.patience == old @job.patience
  }

  claim if change is :undo and (old @job.stand.history).is_empty() { identical(@job, old @job) }

  before = @job.stand.wheel
  @notice = make_change(edit @job, @selected, change) catch refusal {
    @notice = refusal
    return
  }

  @previous_wheel = before
  @paid_advice = none
  if @notice is some(:undone(turn)) { @selected = turn.spoke }
}

// Returns what there is to say of the change, or fails with why it's refused.
fn make_change(edit job: Job, spoke: Position, change: Change) -> Notice? {
  match change {
    :turn(direction) => {
      before = job.stand.wheel
      job.turn(Turn { spoke, direction }) catch reason { fail Notice.refused(spoke, reason) }
      if job.stand.wheel.has_snapped_since(before) { :snapped } else { none }
    }
    :round(direction) => {
      count = job.go_around(direction) catch reason { fail Notice.round_refused(reason) }
      :round_made(direction, count)
    }
    :undo => {
      move = job.undo() else fail Notice.nothing_to_undo
      match move.turn() {
        some(turn) => :undone(turn)
        none => :round_undone(job.stand.wheel.round_size(move.direction))
      }
    }
  }
}

pub fn App.ask_for_advice(edit self) {
  // The player pays only for being shown a turn that they haven't paid for yet.
  claim if (old @paid_advice) is some(turn) {
    @notice == :advice(turn) and @job.waited == old @job.waited
  } else {
    @job.waited == old @job.waited + if @notice is some(:advice(_)) { 5 } else { 0 }
  }

  // Just when it costs patience, it costs $1.00 of any savings, or all of them if that's less.
  claim (@career is none) == (old @career is none)
  claim savings_in(@career)
    == if @job.waited > old @job.waited {
      max(savings_in(old @career) - 100, 0)
    } else {
      savings_in(old @career)
    }

  // A wheel that's within five turns of ready always gets a turn.
  claim if is_nearly_ready(@job.stand.wheel, @job.customer.order)
      and not @job.stand.wheel.has_lost_a_spoke() {
    @notice is some(:advice(_))
  }

  if @paid_advice is none {
    @paid_advice = @job.ask_for_advice()
    if @paid_advice is not none and edit @career is some(career) { career.pay_for_advice() }
  }

  turn = @paid_advice else {
    is_past_advice = @job.is_ready() or @job.stand.wheel.has_lost_a_spoke()
    @notice = if is_past_advice { :no_advice } else { :undo_advised(@job.undos_needed()) }
    return
  }

  @selected = turn.spoke
  @notice = :advice(turn)
}
