// Plays the game by its keys, with no terminal, for the tests of several modules.
import bytes
import extra/term_ui as ui
import ./app { App, Day, Snapshot }
import ./career { Career }
import ./play
import ./wheel { Turn }

pub const enter = "\r"
pub const escape = "\x1b"
pub const up = "\x1b[A"
pub const down = "\x1b[B"
pub const right = "\x1b[C"
pub const left = "\x1b[D"

// Goes from a customer's arrival to the next screen after their ride, with no work on the wheel.
pub const ride_untouched = "{enter}{enter}y{enter}{enter}"

// Nothing is saved. With `is_unsaved`, a career plays as if every save had failed.
pub data Player { app: App, session: ui.Session, is_unsaved: Bool = false }

pub fn Player.new(day: Day = 1, size: (Int, Int) = (80, 24), career: Career? = none) -> Player {
  Player.of(App.new(day, career), size)
}

// Goes on from this game, on a screen of its own.
pub fn Player.of(take app: App, size: (Int, Int) = (80, 24)) -> Player {
  Player { app, session: ui.Session.new(size) }
}

// How many times a generated test presses one key.
pub type Presses = Int where 1 <= it <= 14

// Returns the text on the screen after these keys.
pub fn Player.press(edit self, keys: Str) -> Text {
  @session.send_keys(keys, uses_alt: false)
  frame = @session.render((edit provider) => with ui.View = edit provider {
    play.without_saving(edit @app, @is_unsaved)
  })

  frame.text()
}

// Returns the keys for the turn that advice would give, without keeping anybody waiting.
pub fn Player.advised_keys(self) -> Text? {
  turn = try @app.job.advice()
  moves = down.repeat((turn.spoke - @app.selected).floor_mod(16))
  moves + if turn.direction is :tighten { right } else { left }
}

pub fn Player.true_the_wheel(edit self) {
  while @advised_keys() is some(keys) { _ = @press(keys) }
}

// Rides the wheel whether or not it's ready, and returns the screen at the end of the ride.
pub fn Player.ride(edit self) -> Text { @press("{enter}y{enter}") }

// Goes from a customer's arrival to the next screen after their ride, earning the fee and the tip.
pub fn Player.serve_perfectly(edit self) {
  _ = @press(enter)
  @true_the_wheel()
  _ = @press(enter.repeat(3))
}

// Returns the closing screen.
pub fn Player.play_perfect_day(edit self) -> Text {
  for _ in 0..6 { @serve_perfectly() }
  @press("")
}

// Returns the game that would start from what this one has saved.
pub fn Player.come_back(self) -> Player {
  saved = bytes.encode(@app.snapshot() else panic("it isn't a career"))
  snapshot = bytes.try_decode<Snapshot>(saved) else panic("it can't be read")
  Player.of(App.resume(snapshot) else panic("it was refused"))
}

pub fn in_a_career(day: Day = 1) -> Player { Player.new(day, career: Career.new()) }

// Which of the day's six customers, counting from 0.
pub type CustomerIndex = Int where 0 <= it < 6

// Rides the earlier wheels untouched, and puts this customer's on the stand.
pub fn at_customer(day: Day, customer: CustomerIndex, career: Career? = none) -> Player {
  var player = Player.new(day, career: career)
  _ = player.press(ride_untouched.repeat(customer) + enter)
  player
}

pub fn at_the_stand() -> Player { at_customer(1, 0) }

// Returns the screen after these keys, at the first stand of day 1.
pub fn stand_after(keys: Str) -> Text {
  var player = at_the_stand()
  player.press(keys)
}

// Makes turns such as "1 +1, 3 -2", which tightens spoke 1 once and then loosens spoke 3 twice.
pub fn Player.make(edit self, turns: Str) {
  for entry in turns.split(',') {
    [spoke, count] = entry.words().filter_map(word => word.to_int()) else panic("bad turns")
    moves = down.repeat((spoke - 1 - @app.selected).floor_mod(16))
    _ = @press(moves + (if count > 0 { right } else { left }).repeat(count.abs()))
  }
}

// Goes straight to the game's actions, since tests make hundreds of these.
pub fn Player.make_if_safe(edit self, turn: Turn) {
  if @app.job.stand.wheel.would_snap(turn) { return }
  @app.move_by(turn.spoke - @app.selected)
  @app.change_wheel(:turn(turn.direction))
}

// Asks for advice, and returns what the screen has after "says to".
pub fn Player.advice(edit self) -> Text {
  (_, some(rest)) = @press("a").cut_text("says to ") else return ""
  rest.cut('.').0
}

// Asks for advice and makes its turn, until it names none. Returns the turns that it named.
pub fn Player.follow_advice(edit self) -> List<Text> {
  var followed = List<Text>()
  loop {
    advice = @advice()
    if not advice.contains("spoke") { return followed }
    _ = @press(if advice.starts_with("tighten") { right } else { left })
    followed.push(advice)
  }
}
