// These tests ask for advice by the game's keys.
import ./app
import ./customers
import ./fixtures { snap_count }
import ./player {
  CustomerIndex, Player, Presses, at_customer, at_the_stand, down, enter, left, right, stand_after,
}
import ./rim
import ./stand { Move }
import ./wheel { Direction }

test "advice names a spoke, selects it and costs five turns" {
  expect stand_after("").contains("within 26 turns")
  for part in ["It says to loosen spoke 4.", "> 4  R", "within 21 turns"] {
    expect stand_after("a").contains(part)
  }
}

test "advice that's still showing isn't charged for twice" {
  expect stand_after("a").contains("manual") and stand_after("aa") == stand_after("a")
}

test "advice is free to see again until the wheel has been turned" {
  var player = at_the_stand()
  for (keys, turns_left) in [("a", 21), ("ua", 21), ("{down}a", 21), ("{right}ua", 15)] {
    screen = player.press(keys)
    for part in ["It says to loosen spoke 4.", "> 4  R", "within {turns_left} turns"] {
      expect screen.contains(part)
    }
  }
}

test "advice finishes a repair that's one turn from ready" {
  var player = at_customer(19, 3)
  player.make("1 +1, 3 -3, 5 -3, 7 -2, 8 -1, 9 -2, 11 -1")
  expect player.press("").contains("tip within 43 turns")
  expect player.press("a").contains("It says to loosen spoke 16.")
  screen = player.press(left)
  expect screen.contains("Ready to ride.") and screen.contains("tip within 37 turns")
  expect player.ride().contains("Paid $20.00 of $20.00, and $5.00 tip")
}

test "advice finishes a repair that's two turns from ready" {
  var player = at_customer(7, 3)
  player.make("1 -1, 2 -2, 4 -3, 6 +1, 7 -2, 9 -1, 10 +4, 13 +1, 14 -1, 15 -1, 16 -1")
  expect player.follow_advice().sorted() == ["loosen spoke 10", "loosen spoke 11"]

  screen = player.press("")
  expect screen.contains("Ready to ride.") and screen.contains("tip within 16 turns")
}

test "advice finishes a repair that's five turns from ready, in time for the tip" {
  var player = at_customer(4, 2)
  player.make("1 +2, 2 +1, 3 +1, 4 +1, 5 +1, 6 +1, 9 +1, 10 +1, 11 +1, 12 +1, 13 +3, 15 +4, 16 -1")
  expect player.follow_advice().sorted() == [2, 3, 4, 5, 6].map(spoke => "tighten spoke {spoke}")

  screen = player.press("")
  expect screen.contains("Ready to ride.") and screen.contains("tip within 4 turns")
  expect player.ride().contains("Paid $16.00 of $16.00, and $4.00 tip")
}

test "advice says to undo when it has no safe way forward, and then trues the wheel" {
  var player = Player.new(9)
  _ = player.press(enter + "ljljljljlkkkk".repeat(11))
  expect player.press("a").contains("says to undo") and player.app.job.waited == 55

  for _ in 0..55 {
    if not player.press("ua").contains("says to undo") { break }
  }

  player.true_the_wheel()
  expect player.press("").contains("Ready to ride.")
}

test "advice says how many turns to undo, for free, and undoes none itself" {
  var player = at_customer(2, 3)
  for _ in 0..5 { player.make("14 +1, 15 +1") }
  player.make("13 -1")
  expect player.press("a").contains("The manual says to undo 1 turn.")

  for _ in 0..10 { player.make("8 +1, 8 -1") }
  before = player.app.job
  screen = player.press("a")
  expect screen.contains("The manual says to undo 21 turns.")
  expect screen.contains("tip within 22 turns") and player.app.job == before

  expect player.press("u".repeat(20) + "a").contains("The manual says to undo 1 turn.")
  expect player.press("ua").contains("It says to loosen spoke 15.")
}

test "advice counts a round as one turn to undo" {
  var player = at_customer(2, 3)
  player.make("14 +1, 15 +1, ".repeat(5) + "13 -1")
  expect player.press("<a").contains("It says to")
  expect player.press(">a").contains("The manual says to undo 1 turn.")
  expect player.press("u").contains("Undid a round of 14 spokes.")
  player.true_the_wheel()
  expect player.press("").contains("Ready to ride.")
}

test "advice counts back through thousands of turns" {
  var player = at_customer(2, 3)
  player.make("14 +1, 15 +1, ".repeat(5) + "13 -1, 8 +1")
  for _ in 0..2000 {
    player.app.change_wheel(:turn(:loosen))
    player.app.change_wheel(:turn(:tighten))
  }

  expect player.advice() == "undo 4,002 turns"
}

test "there's no advice for a wheel that's ready, or that has lost a spoke" {
  var player = at_the_stand()
  player.true_the_wheel()
  expect player.press("a").contains("nothing to suggest")
  expect stand_after("lllllllla").contains("nothing to suggest")
}

test "a player who takes advice all day gets every fee, but no tips" {
  var player = Player.new()
  for _ in customers.all {
    var screen = player.press(enter)
    while not screen.contains("Ready to ride.") {
      advice = player.press("a")
      expect advice.contains("It says to")
      screen = player.press(if advice.contains("says to tighten") { right } else { left })
    }

    expect not screen.contains("!")
    expect player.press("{enter}{enter}").contains("Like riding on glass!")
    _ = player.press(enter)
  }

  expect player.press("").contains("You took $120.00 of a possible $150.00")
}

test "advice gives the fewest undos that will do, and then trues the wheel without a snap" (
  day: app.Day,
  customer: CustomerIndex,
  last: rim.Position,
  meddling: List<Turn>,
) {
  set_time_limit(120s)
  var player = at_customer(day, customer)

  // Advice is stuck once two neighbors would each snap if the other were loosened.
  for _ in 0..20 {
    for spoke in 0..=last { player.make_if_safe(Turn { spoke, direction: :tighten }) }
  }

  for _ in 0..4 {
    player.make_if_safe(Turn { spoke: last, direction: :loosen })
  }

  for turn in meddling.first_items(30) { player.make_if_safe(turn) }
  expect_advice_to_true_it(edit player)
}

test "the same goes for a wheel that has had rounds, each of which is one undo" (
  day: app.Day,
  customer: CustomerIndex,
  first_rounds: Presses,
  direction: Direction,
  meddling: List<(Move, Presses)>,
) {
  set_time_limit(120s)
  var player = at_customer(day, customer)
  for _ in 0..3 * first_rounds { player.app.change_wheel(:round(direction)) }
  for (move, presses) in meddling.first_items(8) {
    for _ in 0..presses {
      match move.turn() {
        some(turn) => player.make_if_safe(turn)
        none => player.app.change_wheel(:round(move.direction))
      }
    }
  }

  expect_advice_to_true_it(edit player)
}

fn expect_advice_to_true_it(edit player: Player) {
  before = player.app.job
  advice = player.advice()
  if not before.is_ready() and not advice.contains("spoke") {
    expect player.app.job == before

    var undone = 0
    while not player.app.job.is_ready() and player.advised_keys() is none {
      expect player.press("u").contains("Undid")
      undone += 1
    }

    expect advice == "undo {undone} {if undone == 1 { "turn" } else { "turns" }}"
  }

  _ = player.follow_advice()
  expect player.press("").contains("Ready to ride.") and snap_count(player.app.job.stand.wheel) == 0
}
