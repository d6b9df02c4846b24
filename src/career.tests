// These tests play a career by its keys.
import ./player { Player, enter, in_a_career }

test "pay and tip go into the savings as the customer leaves" {
  var player = in_a_career()
  expect player.press(enter).contains("Day 1 · Customer 1 of 6 · Savings $0.00")
  player.make("4 -3, 5 +2, 3 +1, 14 +1")
  screen = player.press("{enter}{enter}")
  expect screen.contains("Paid $8.00 of $8.00, and $2.00 tip") and screen.contains("Savings $0.00")
  expect player.press(enter).contains("Customer 2 of 6 · Savings $10.00")
}

test "savings carry over to the next day, even from the last" {
  (day, next_day) = each((1, 2), (9999, 1))
  var player = in_a_career(day)
  expect player.play_perfect_day().contains("Closed · Savings $150.00")
  expect player.press(enter).contains("Day {next_day} · Customer 1 of 6 · Savings $150.00")
}

test "advice costs a dollar whenever it costs patience" {
  var player = in_a_career()
  player.serve_perfectly()
  expect player.press(enter).contains("a advice $1.00  Enter ride  ? help  q quit")
  for key in ["a", "a"] {
    screen = player.press(key)
    expect screen.contains("Savings $9.00") and screen.contains("within 32 turns")
  }

  player.true_the_wheel()
  screen = player.press("a")
  expect screen.contains("nothing to suggest") and screen.contains("Savings $9.00")
}

test "advice to undo is free" {
  var player = in_a_career(2)
  for _ in 0..3 { player.serve_perfectly() }
  _ = player.press(enter)
  player.make("14 +1, 15 +1, ".repeat(5) + "13 -1")
  screen = player.press("a")
  expect screen.contains("says to undo 1 turn.") and screen.contains("Savings $45.00")
}

test "advice takes what's left of the savings, and is still given when there's none" {
  var player = in_a_career()
  _ = player.press("{enter}jjjhhjl")
  _ = player.ride()
  screen = player.press("{enter}{enter}" + "aj".repeat(4))
  expect screen.contains("Savings $0.35") and screen.contains("a advice $0.35")
  expect screen.contains("Advice costs $1.00, or all you have if that's less.")
  for _ in 0..2 {
    advised = player.press("ja")
    expect advised.contains("It says to") and advised.contains("Savings $0.00")
  }
}

test "without a career, there are no savings and advice has no price" {
  var player = Player.new()
  screen = player.press(enter)
  expect screen.contains("a advice  Enter") and not screen.contains("Savings")
  expect not screen.contains("$1.00")
}
