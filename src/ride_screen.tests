// These tests ride wheels by the game's keys.
import ./player { at_customer, at_the_stand, enter }
import ./reading { beside_picture, words }

test "the ride says where a spoke snapped or went slack" {
  // Spoke 1 goes to 153, which is one too many for the first leg.
  var player = at_the_stand()
  _ = player.press("lllllll")
  screen = player.ride()
  lines = screen.lines()
  expect lines[5].ends_with("PING! 1 snapped") and lines[6].ends_with("1 slack")
}

test "the settlement says where the rim was worst, and lists the spokes that failed" {
  (customer, findings) = each(
    (0, "wobble at spoke 4. “"),
    (2, "wobble at spoke 1. Spokes 1, 2, 4, 6, 8, 10, 11, 12, 13, 14 and 15 went slack. “"),
    (3, "wobble at spoke 14. Spokes 4, 7, 10 and 14 snapped. “"),
  )
  var player = at_customer(1, customer)
  expect beside_picture(player.ride()).contains(findings)
}

test "the settlement lists a spoke that snapped on the stand" {
  var player = at_the_stand()
  player.make("4 +8")
  expect beside_picture(player.ride()).contains(". Spoke 4 snapped. “")
}

test "the ride goes by a leg at a time, and the wheel can't be touched" {
  var player = at_the_stand()
  expect not player.press("{enter}y").contains("Smooth lane")
  before = player.app.job.stand
  for road in ["Smooth lane", "Gravel", "Smooth lane", "Curb"] {
    player.session.advance(1s)
    screen = player.press("lu")
    expect screen.contains(road) and not screen.contains("Paid")
  }

  player.session.advance(1s)
  expect player.press("").contains("Paid $0.00 of $8.00")
  expect player.app.job.stand == before and player.app.job.waited == 0
}

test "a quick, true repair shows the fee and the tip" {
  var player = at_the_stand()
  player.true_the_wheel()
  expect player.ride().contains("Paid $8.00 of $8.00, and $2.00 tip\n")
  expect player.press(enter).contains("Customer 2 of 6 · Takings $10.00")
}

test "a half-done repair shows its runout and part of the fee, with no tip" {
  var player = at_the_stand()
  _ = player.press("jjjhhjl")
  screen = player.ride()
  for part in ["it was 0.96 mm out", "0.50 was allowed", "shimmy", "Paid $4.35 of $8.00\n"] {
    expect screen.contains(part)
  }
}

test "what Nell says and pays goes by how straight her wheel stays" {
  (turns, words, paid) = each(
    ("1 +0", "I'll walk, thanks.", "$0.00 of $8.00"),
    ("4 -1", "I think I've lost a filling.", "$1.28 of $8.00"),
    ("4 -3, 5 +1", "There's still a little tick, but it'll get me there.", "$5.74 of $8.00"),
  )
  var player = at_the_stand()
  player.make(turns)
  expect beside_picture(player.ride()).contains("“{words}” Paid {paid}")
}

test "a wheel that's just at the tolerance is ready, and earns the fee and the tip" {
  var player = at_the_stand()
  player.make("4 -3, 5 +2, 3 +1")
  expect player.press("").contains("Ready to ride.")
  screen = player.ride()
  expect beside_picture(screen).contains("it was 0.50 mm out, and 0.50 was allowed.")
  expect screen.contains("Paid $8.00 of $8.00, and $2.00 tip\n")
}
