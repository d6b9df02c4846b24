// These tests play the same keys on the game and on the plain model, and compare the two.
import ./app
import ./fixtures { career_at }
import ./look
import ./model { Model }
import ./player {
  CustomerIndex, Player, Presses, at_customer, at_the_stand, down, enter, escape, left, right, up,
}
import ./premises { Premises }
import ./reading { between, listed }
import ./wheel { Turn }

table Action | key: Str {
  previous   | up
  next       | down
  tighten    | right
  loosen     | left
  round_up   | ">"
  round_down | "<"
  undo       | "u"
  backspace  | "\x7f"
}

// Returns what the stand says of a round, or nothing for another action.
fn act(edit model: Model, action: Action) -> Text {
  match action {
    :previous => model.selected = (model.selected + 15) % 16
    :next => model.selected = (model.selected + 1) % 16
    :tighten => model.turn(1)
    :loosen => model.turn(-1)
    :round_up => return model.go_around(1)
    :round_down => return model.go_around(-1)
    :undo | :backspace => model.undo()
  }

  ""
}

fn mark(is_out: Bool) -> Str {
  if is_out { "!" } else { "" }
}

fn fault_figure(microns: Int, signs: [Str; 3], tolerance: Int) -> Text {
  "{signs[microns.sign() + 1]}{look.millimeters(microns)}{mark(microns.abs() > tolerance)}"
}

fn expect_stand(screen: Str, model: Model) {
  rows = screen.lines()
  for at, row in rows[4..20] {
    (wobble, hop) = model.faults(at)
    expect row.starts_with(">") == (at == model.selected)
    if model.spokes[at].condition is :free {
      expect between(row, 7, 15).replace("·", "0").to_int() == model.turns[at]
    }

    expect between(row, 16, 20) == "{model.tension(at)}{mark(model.is_unsafe(at))}"
    expect between(row, 33, 40) == fault_figure(wobble, ["L", "", "R"], model.order.tolerance)
    expect between(row, 57, 64) == fault_figure(hop, ["-", "", "+"], model.order.tolerance)
  }

  expect screen.contains("Ready to ride.") == not rows[4..20].any(row => row.contains("!"))
  expect screen.contains(match model.patience_left.sign() {
    1 => "tip within {model.patience_left} turn"
    0 => "tip if ridden now"
    else => "too late"
  })
}

fn expect_ride_and_takings(edit player: Player, model: Model) {
  runouts = model.ride()
  worst = runouts.max() else panic("no ride")
  (pay, tip) = (model.pay(worst), model.tip(worst))
  tip_text = if tip > 0 { ", and {look.money(tip)} tip" } else { "" }

  screen = player.ride()
  for leg, runout in runouts {
    expect screen.lines()[4 + leg].contains(" {look.millimeters(runout)} mm")
  }

  expect screen.contains("it was {look.millimeters(worst)} mm out")
  expect screen.contains("That was {model.worst_place()}.")
  expect (listed(screen, "snapped."), listed(screen, "went slack.")) == model.failed_spokes()
  expect screen.contains("Paid {look.money(pay)} of {look.money(model.order.fee)}{tip_text}\n")
  total = match player.app.career?.savings {
    some(savings) => "Savings {look.money(savings + pay + tip)}"
    none => "Takings {look.money(pay + tip)}"
  }

  expect player.press(enter).contains(total)
}

// A wheel that's trued first ends up near the tolerance, where the pay and the tip are decided.
test "the screens agree with a plain model of a repair" (
  day: app.Day,
  customer: CustomerIndex,
  premises: Premises?,
  is_trued_first: Bool,
  actions: List<(Action, Presses)>,
) {
  set_time_limit(120s)
  var player = at_customer(day, customer, premises.map(place => career_at(place)))

  // The model starts from the roadside's job, and works out other terms for itself.
  job = at_customer(day, customer).app.job
  var model = Model.new(job.customer.order, job.stand.wheel, job.patience)
  if premises is some(place) { model.move_to(place.name) }

  if is_trued_first {
    player.true_the_wheel()
    for step in player.app.job.stand.history {
      model.selected = step.move.spoke else panic("advice never gives a round")
      model.turn(if step.move.direction is :tighten { 1 } else { -1 })
    }
  }

  expect_stand(player.press(""), model)
  for (action, presses) in actions.first_items(20) {
    var notice = ""
    for _ in 0..presses { notice = act(edit model, action) }
    screen = player.press(action.key.repeat(presses))
    expect_stand(screen, model)
    expect screen.contains(notice)
  }

  expect_ride_and_takings(edit player, model)
}

type Interlude = act(Action) | open_help | come_back

test "whatever comes between, advice costs once for each change of the wheel, as in the model" (
  day: app.Day,
  customer: CustomerIndex,
  is_career: Bool,
  is_tight: Bool,
  interludes: [[Interlude?; 2]; 8],
) {
  set_time_limit(120s)
  career = if is_career { some(career_at(:roadside)) } else { none }
  var player = at_customer(day, customer, career)
  job = player.app.job
  var model = Model.new(job.customer.order, job.stand.wheel, job.patience)
  model.savings = career?.savings else 0

  // On a tight wheel rounds are refused, and on a new one there's nothing to undo.
  while is_tight and model.go_around(1).starts_with("Tightened") { _ = player.press(">") }

  for pair in interludes {
    said = match player.app.job.advice() {
      some(turn) => model.take_advice((turn.spoke, turn.direction.sign))
      none => "manual"
    }

    screen = player.press("a")
    expect_stand(screen, model)
    expect screen.contains(said) and player.app.job.waited == job.patience - model.patience_left
    expect (player.app.career?.savings else 0) == model.savings

    for interlude in pair {
      match interlude {
        some(:act(action)) => {
          _ = act(edit model, action)
          _ = player.press(action.key)
        }
        some(:open_help) => _ = player.press("?{escape}")
        some(:come_back) => if is_career { player = player.come_back() }
        none => {}
      }
    }
  }
}

type TurnsToGo = Int where 1 <= it <= 7

test "wherever advice has led, the model finds no shorter way within five turns" (
  day: app.Day,
  customer: CustomerIndex,
  meddling: [Turn; 6],
  turns_to_go: TurnsToGo,
) {
  set_time_limit(120s)
  var player = at_customer(day, customer)
  for turn in meddling { player.make_if_safe(turn) }

  undone = min(turns_to_go, player.follow_advice().size)
  _ = player.press("u".repeat(undone))

  job = player.app.job
  model = Model.new(job.customer.order, job.stand.wheel, job.patience)
  expect model.turns_from_ready() == if undone <= 5 { undone } else { none }
}

test "the settlement fits the screen, however the spokes divide between its lists" {
  tight = each(0..=16)
  var player = at_the_stand()
  for _ in 0..20 {
    for spoke in 0..16 {
      player.make_if_safe(Turn { spoke, direction: if spoke < tight { :tighten } else { :loosen } })
    }
  }

  job = player.app.job
  model = Model.new(job.customer.order, job.stand.wheel, job.patience)
  screen = player.ride()
  expect (listed(screen, "snapped."), listed(screen, "went slack.")) == model.failed_spokes()
  expect screen.contains(" of $8.00\n") and screen.contains("Enter carry on")
}
