// These tests play the game by its keys, with no terminal.
import ./player { Player, at_customer, at_the_stand, enter, ride_untouched }
import ./reading { beside_picture, words }
import ./rim

test "any keys can be pressed on a screen of any size" (choices: List<u8>, columns: u8, rows: u8) {
  var player = Player.new(size: (Int(columns), Int(rows) % 50))
  _ = player.press("")
  for choice in choices.first_items(60) {
    events = player.session.active_events()
    player.session.send_event(events[choice % events.size])
    player.session.advance(1s)
    expect player.press("") succeeds
  }
}

test "a customer arrives with a story and an order" {
  var player = Player.new()
  screen = player.press("")
  for part in ["Customer 1 of 6", "Nell", "I didn't crash it.", "50 kg", "±0.50 mm", "$8.00"] {
    expect screen.contains(part)
  }
}

test "an arrival says how many spokes are rusted" {
  var player = at_the_stand()
  _ = player.ride()
  expect player.press(enter).contains("Rusted 1 spoke\n")
}

test "the ride says where a spoke snapped or went slack" {
  // Spoke 1 goes to 153, which is one too many for the first leg.
  var player = at_the_stand()
  _ = player.press("lllllll")
  screen = player.ride()
  lines = screen.lines()
  expect lines[5].ends_with("PING! 1 snapped") and lines[6].ends_with("1 slack")
}

test "the settlement says where the rim was worst, and lists the spokes that failed" {
  (customer, findings) = each(
    (0, "wobble at spoke 4. “"),
    (2, "wobble at spoke 1. Spokes 1, 2, 4, 6, 8, 10, 11, 12, 13, 14 and 15 went slack. “"),
    (3, "wobble at spoke 14. Spokes 4, 7, 10 and 14 snapped. “"),
  )
  var player = at_customer(1, customer)
  expect beside_picture(player.ride()).contains(findings)
}

test "the settlement lists a spoke that snapped on the stand" {
  var player = at_the_stand()
  player.make("4 +8")
  expect beside_picture(player.ride()).contains(". Spoke 4 snapped. “")
}

test "the ride goes by a leg at a time, and the wheel can't be touched" {
  var player = at_the_stand()
  expect not player.press("{enter}y").contains("Smooth lane")
  before = player.app.job.stand
  for road in ["Smooth lane", "Gravel", "Smooth lane", "Curb"] {
    player.session.advance(1s)
    screen = player.press("lu")
    expect screen.contains(road) and not screen.contains("Paid")
  }

  player.session.advance(1s)
  expect player.press("").contains("Paid $0.00 of $8.00")
  expect player.app.job.stand == before and player.app.job.waited == 0
}

test "after six customers the stand closes, and opens again the next day" {
  (day, next_day) = each((1, 2), (9999, 1))
  var player = Player.new(day)
  expect player.press(ride_untouched.repeat(6)).contains("You took $0.00 of a possible $150.00")
  expect player.press(enter).contains("Day {next_day} · Customer 1 of 6")
}

test "a quick, true repair shows the fee and the tip" {
  var player = at_the_stand()
  player.true_the_wheel()
  expect player.ride().contains("Paid $8.00 of $8.00, and $2.00 tip\n")
  expect player.press(enter).contains("Customer 2 of 6 · Takings $10.00")
}

test "a half-done repair shows its runout and part of the fee, with no tip" {
  var player = at_the_stand()
  _ = player.press("jjjhhjl")
  screen = player.ride()
  for part in ["it was 0.96 mm out", "0.50 was allowed", "shimmy", "Paid $4.35 of $8.00\n"] {
    expect screen.contains(part)
  }
}

test "what Nell says and pays goes by how straight her wheel stays" {
  (turns, words, paid) = each(
    ("1 +0", "I'll walk, thanks.", "$0.00 of $8.00"),
    ("4 -1", "I think I've lost a filling.", "$1.28 of $8.00"),
    ("4 -3, 5 +1", "There's still a little tick, but it'll get me there.", "$5.74 of $8.00"),
  )
  var player = at_the_stand()
  player.make(turns)
  expect beside_picture(player.ride()).contains("“{words}” Paid {paid}")
}

test "a wheel that's just at the tolerance is ready, and earns the fee and the tip" {
  var player = at_the_stand()
  player.make("4 -3, 5 +2, 3 +1")
  expect player.press("").contains("Ready to ride.")
  screen = player.ride()
  expect beside_picture(screen).contains("it was 0.50 mm out, and 0.50 was allowed.")
  expect screen.contains("Paid $8.00 of $8.00, and $2.00 tip\n")
}

test "the ledger has each customer's runout, pay and tip" {
  var player = at_the_stand()
  _ = player.press("jjjhhjl")
  _ = player.ride()
  _ = player.press("{enter}{enter}")
  player.true_the_wheel()
  trued = look.millimeters(rim.runout(player.app.job.stand.wheel.shape()))
  _ = player.ride()
  screen = player.press(enter + ride_untouched.repeat(4))
  expect screen.lines()[4..13] == [
    "Customer                Worst mm     Paid      Tip",
    "Nell, late for school       0.96    $4.35    $0.00",
    "Osei, the mail carrier      {trued}   $12.00    $3.00",
    "Marta, the baker            2.22    $0.00    $0.00",
    "Finn, who owns a wrench    10.27    $0.00    $0.00",
    "Old Tam, from the farm      1.09    $0.00    $0.00",
    "Ines, leading the race      2.09    $0.00    $0.00",
    "",
    "You took $19.35 of a possible $150.00.",
  ]
}

test "my reputation goes by my share of what the day could have paid" {
  (perfect, takings, reputation) = each(
    ((0, 1), "$25.00", "The bus company sends its thanks."),
    ((0, 2), "$45.00", "You can follow your customers by their wavy tracks."),
    ((0, 4), "$100.00", "An honest day's work. Most of them will get home."),
    ((1, 5), "$140.00", "Word is getting around: there's a real wheelwright on this road."),
  )
  (first, last) = perfect
  var player = Player.new()
  for index in 0..6 {
    if first <= index <= last { player.serve_perfectly() } else { _ = player.press(ride_untouched) }
  }

  screen = player.press("")
  expect screen.contains("You took {takings} of a possible $150.00.")
    and screen.contains(reputation)
}

test "a perfect day takes all that's possible" {
  var player = Player.new()
  for _ in customers.all {
    _ = player.press(enter)
    player.true_the_wheel()
    _ = player.ride()
    _ = player.press(enter)
  }

  screen = player.press("")
  expect screen.contains("You took $150.00 of a possible $150.00.")
  expect screen.contains("just to watch you work")
}
