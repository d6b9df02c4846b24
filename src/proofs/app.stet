// Promises about the game that take several actions to state. The game never calls these. Each one
// plays out its promise, and claims that it holds. They're `pub` only so that they get proved.
part of app

// Undo takes back a turn that snapped nothing. `later` is the game at any time when the stand is as
// that turn left it, so this covers moves, advice, and other turns that have been undone since.
pub fn undo_restores(app: App, direction: Direction, later: App) -> Bool {
  claim result

  before = app.job.stand
  if before.wheel.refusal(Turn { spoke: app.selected, direction }) is not none { return true }

  var turned = copy app
  turned.change_wheel(:turn(direction))
  after = turned.job.stand
  if after.wheel.has_snapped_since(before.wheel) or later.job.stand != after { return true }

  var undone = copy later
  undone.change_wheel(:undo)
  undone.job.stand == before
}

// One undo takes back a whole round, and leaves the chosen spoke chosen. `later` is as above.
pub fn undo_restores_a_round(app: App, direction: Direction, later: App) -> Bool {
  claim result

  var turned = copy app
  turned.change_wheel(:round(direction))
  if turned.job.waited == app.job.waited or later.job.stand != turned.job.stand { return true }

  var undone = copy later
  undone.change_wheel(:undo)
  undone.job.stand == app.job.stand and undone.selected == later.selected
}

// Advice that has cost me once costs nothing when I ask again, if the stand is as it was. That
// covers choosing another spoke, and a turn, a round or an undo that's refused.
pub fn advice_is_paid_for_once(app: App, steps: Int, attempt: Change?) -> Bool {
  claim result

  var advised = copy app
  advised.ask_for_advice()
  if advised.job.waited == app.job.waited { return true }

  var again = copy advised
  again.move_by(steps)
  if attempt is some(change) { again.change_wheel(change) }
  if again.job.stand != advised.job.stand { return true }

  again.ask_for_advice()
  again.job.waited == advised.job.waited
    and again.career == advised.career
    and again.notice == advised.notice
    and again.selected == advised.selected
}
