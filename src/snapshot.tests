import ./fixtures { career_at, tighten }
import ./player { Player, enter, escape, in_a_career, ride_untouched }

test "I come back to the same spoke, advice, patience and undos" {
  var player = in_a_career()
  arrived = player.app.job.stand
  _ = player.press(enter)
  player.make("4 -2, 3 +1")
  left = player.press("a")
  for part in ["says to loosen spoke 2.", "> 2  R", "within 18 turns", "Savings $0.00"] {
    expect left.contains(part)
  }

  player = player.come_back()
  expect player.press("") == left
  undone = player.press("uuu")
  expect player.app.job.stand == arrived and arrived.wheel.spokes[3].tension() == 101
  expect undone.contains("within 18 turns")
}

test "I come back to the same rounds, and one u still takes each back" {
  var player = in_a_career()
  _ = player.press(enter)
  arrived = player.app.job.stand

  // Spoke 1 is at 153, so this round couldn't be made again a turn at a time from there.
  player.make("1 +7")
  left = player.press(">j>")
  player = player.come_back()
  expect left.contains("That would snap spoke 1.") and player.press("") == left

  undone = player.press("u")
  player = player.come_back()
  expect undone.contains("Undid a round of 16 spokes.") and player.press("") == undone
  expect player.press("u".repeat(7)).contains("within 3 turns") and player.app.job.stand == arrived
}

test "a ride that had begun resumes at its settlement, and a box is closed" {
  var player = in_a_career()
  _ = player.press(enter)
  player.make("4 -3, 5 +2, 3 +1, 14 +1")
  expect not player.press(enter + each("", "?")).contains("Paid")

  player = player.come_back()
  settled = player.press("")
  expect settled.contains("Paid $8.00 of $8.00, and $2.00 tip")
    and settled.contains("Savings $0.00")
  expect player.press(enter).contains("Customer 2 of 6 · Savings $10.00")
}

test "advice that was showing isn't paid for again" {
  var player = in_a_career()
  player.serve_perfectly()
  advised = player.press("{enter}a")
  expect advised.contains("Savings $9.00") and advised.contains("within 32 turns")
  player = player.come_back()
  expect player.press("a") == advised
}

test "coming back doesn't allow a second purchase, or change the ledger" {
  var player = Player.new(career: career_at(:roadside))
  _ = player.play_perfect_day()
  bought = player.press("b")
  player = player.come_back()
  expect player.press("") == bought and player.press("b") == bought
}

test "advice to undo is still showing" {
  var player = in_a_career(9)
  advised = player.press(enter + "ljljljljlkkkk".repeat(11) + "a")
  player = player.come_back()
  expect advised.contains("says to undo") and player.press("") == advised
}

// How many of the day's customers have left.
type Served = Int where 0 <= it <= 6

// The longer ones snap spokes, slacken them, and get through the day.
const moves: List<Text> = ["j", "k", "l", "h", "u", "a", "b", "?", "q", "n", "y", escape, enter] + [
  "<",
  ">",
  ">".repeat(20),
  "<".repeat(40),
  "l".repeat(9),
  "h".repeat(14),
  "{enter}y{enter}{enter}",
]

fn career_after(day: Day, career: Career, served: Served) -> Player {
  var player = Player.new(day, career: career)
  _ = player.press(ride_untouched.repeat(served))
  player
}

// The game has no other state, so one that's equal goes on in the same way.
test "after any keys, I come back to the very same game" (
  day: Day,
  premises: Premises,
  is_broke: Bool,
  served: Served,
  choices: [u8; 30],
) {
  set_time_limit(120s)
  var player = career_after(day, career_at(premises, if is_broke { 0 } else { 200_000 }), served)
  for choice in choices {
    _ = player.press(moves[choice % moves.size])
    if player.session.has_quit() { player = player.come_back() }

    var expected = copy player.app
    expected.dialog = none
    for _ in 0..leg_count { expected.ride_on() }
    expect player.come_back().app == expected
  }
}

fn sample() -> Snapshot {
  var player = career_after(1, career_at(:roadside), 1)
  _ = player.press("{enter}la")
  player.app.snapshot() else panic("it isn't a career")
}

test "a snapshot that doesn't add up is refused" {
  var saved = sample()
  expect App.resume(saved) is not none
  match each(0..12) {
    0 => saved.scene = :closing
    1 => saved.payments = List.filled(each(6, 7), saved.payments[0])
    2 => saved.payments[0].pay = 801
    3 => saved.payments[0].tip = 201
    4 => saved.payments[0].worst_runout = Int.min_value()
    5 => saved.waited = each(0, 1 << 56)
    6 => saved.moves = List.filled(20, Move.of(tighten(0)))
    7 => saved.previous_spokes[3].stretch = each(Int.min_value(), Int.max_value())
    8 => saved.selected = rim.around(saved.selected, 1)
    9 => if saved.notice is some(:advice(turn)) { saved.notice = :advice(turn.reversed()) }
    10 => if saved.notice is some(:advice(turn)) {
      (saved.notice, saved.hidden_advice) = (none, turn.reversed())
    }
    else => saved.career.earn(Int.max_value() - saved.career.savings)
  }

  expect App.resume(saved) is none
}

test "a snapshot is refused if it has a round that would snap a spoke, or that took too little time" {
  var player = in_a_career()
  expect player.press(enter + ">".repeat(20)).contains("That would snap")
  var saved = player.app.snapshot() else panic("it isn't a career")
  expect App.resume(saved) is not none
  if each(true, false) {
    saved.moves.push(Move { spoke: none, direction: :tighten })
    saved.waited += 16
  } else {
    saved.waited -= 1
  }

  expect App.resume(saved) is none
}

test "whatever a snapshot has in it, it's refused or can be played" (
  drawn: Snapshot,
  uses_drawn: [Bool; 9],
  choices: [u8; 12],
) {
  set_time_limit(120s)
  var saved = sample()
  if uses_drawn[0] { saved.career = drawn.career }
  if uses_drawn[1] { saved.scene = drawn.scene }
  if uses_drawn[2] { saved.payments = drawn.payments }
  if uses_drawn[3] { saved.moves += drawn.moves.first_items(1) }
  if uses_drawn[4] { saved.waited = drawn.waited }
  if uses_drawn[5] { saved.selected = drawn.selected }
  if uses_drawn[6] { saved.previous_spokes[0] = drawn.previous_spokes[0] }
  if uses_drawn[7] { saved.notice = drawn.notice }
  if uses_drawn[8] { saved.hidden_advice = drawn.hidden_advice }

  var player = Player.of(App.resume(saved) else return)
  for choice in choices { expect player.press(moves[choice % moves.size]) succeeds }
  expect player.press("{escape}{enter}{enter}y{enter}b{enter}".repeat(7)) succeeds
}
