// What's saved of a career, and how a game is made from that again.
//
// A snapshot has no wheel. The day brings the same one again, and the moves are made on it anew, so
// no file can put a wheel on the stand that play couldn't have.
part of app

import bytes { Bytes }
import ./stand { Move }
import ./wheel { Spoke, turn_gain }

pub data Snapshot {
  day: Day,
  career: Career,
  scene: Scene,
  payments: List<Payment>,
  // The turns and rounds that haven't been undone, oldest first.
  moves: List<Move>,
  waited: Size,
  selected: Position,
  previous_spokes: [Spoke; spoke_count],
  notice: Notice?,
  // Advice that's been paid for, unless it's the notice. Files from before this field have only the
  // notice, so advice that's showing is saved there alone. Read the two by `paid_advice`.
  hidden_advice: Turn? = none,
}

pub Snapshot is Bytes {
  is_saved = true
  payments as "receipts"
  moves as "turns"
}

// These cases keep the names that they were first saved under.
pub Notice is Bytes {
  advice as "hint"
  no_advice as "no_hint"
}

// No play gets a count this high, and no play takes one from here to an overflow.
const max_count = 1 << 48

// There's none without a career.
pub fn App.snapshot(self) -> Snapshot? {
  Snapshot {
    day: @day,
    career: try @career,
    // A ride that has begun resumes at its settlement.
    scene: if @scene is :ride(_) { :ride(leg_count) } else { @scene },
    payments: @payments,
    moves: @job.stand.moves_made(),
    waited: @job.waited,
    selected: @selected,
    previous_spokes: @previous_wheel.spokes,
    notice: @notice,
    hidden_advice: if @notice is some(:advice(_)) { none } else { @paid_advice },
  }
}

// Returns none for a snapshot that the game couldn't safely go on from.
pub fn App.resume(saved: Snapshot) -> App? {
  // Coming back pays nobody again, gives no time back, and moves no money.
  claim if result is some(app) {
    app.day == saved.day
      and app.career == saved.career
      and app.scene == saved.scene
      and app.payments == saved.payments
      and app.job.waited == saved.waited
  }

  // Advice that was paid for still is, and no other.
  claim if result is some(app) {
    app.paid_advice == if saved.notice is some(:advice(turn)) { turn } else { saved.hidden_advice }
  }

  if not saved.has_sound_counts() { return none }

  // At closing, the last customer's wheel is still on the stand.
  var job = job_for(saved.day, saved.career, min(saved.payments.size, customers.all.size - 1))
  if not job.catch_up(saved.moves, saved.waited) { return none }

  wheel = job.stand.wheel
  for at, previous in saved.previous_spokes {
    stretch = wheel.spokes[at].stretch
    if not (stretch - turn_gain <= previous.stretch <= stretch + turn_gain) { return none }
  }

  if saved.notice is some(:advice(turn)) and turn.spoke != saved.selected { return none }

  paid_advice = saved.paid_advice()
  if paid_advice is not none and paid_advice != job.advice() { return none }

  App {
    day: saved.day,
    career: saved.career,
    scene: saved.scene,
    payments: saved.payments,
    job,
    selected: saved.selected,
    previous_wheel: Wheel { bare_rim: wheel.bare_rim, spokes: saved.previous_spokes },
    notice: saved.notice,
    paid_advice,
  }
}

fn Snapshot.paid_advice(self) -> Turn? {
  if @notice is some(:advice(turn)) { turn } else { @hidden_advice }
}

fn Snapshot.has_sound_counts(self) -> Bool {
  served = @payments.size
  if served > customers.all.size or (served == customers.all.size) != (@scene is :closing) {
    return false
  }

  for index, payment in @payments {
    order = @career.premises.welcome(customers.all[index]).order
    if payment.worst_runout < 0 or payment.pay > order.fee or payment.tip > order.tip() {
      return false
    }
  }

  [@career.savings, @career.days, @waited].all(count => count <= max_count)
}
