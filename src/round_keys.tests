// These tests make rounds by the game's keys.
import ./player { Player, at_customer, at_the_stand, enter, escape, ride_untouched }
import ./reading { between }

// Returns the figures in the table's Tension column.
fn tensions(screen: Str) -> List<Int> {
  screen.lines()[4..20].map(row => between(row, 16, 19).to_int() else panic("no tension"))
}

fn turns_column(screen: Str) -> List<Text> { screen.lines()[4..20].map(row => between(row, 7, 15)) }

test "> tightens every spoke, and one u takes that back" {
  var player = at_the_stand()
  arrived = player.app.job.stand
  before = tensions(player.press(""))
  screen = player.press(">")
  expect screen.contains("Tightened 16 spokes.") and screen.contains("within 10 turns")
  expect tensions(screen) == before.map(tension => tension + 4)
  expect turns_column(screen).all(count => count == "+1")
  expect screen.contains("> 1 L       +1  101 ↑")

  undone = player.press("u")
  expect undone.contains("Undid a round of 16 spokes.") and undone.contains("within 10 turns")
  expect player.app.job.stand == arrived and undone.contains("> 1 L        ·   97 ↓")
  expect player.press("u").contains("There's no turn that can be undone.")
}

test "a round is undone in its place among single turns, and leaves the chosen spoke chosen" {
  var player = at_the_stand()
  player.make("4 -2")
  _ = player.press(">")
  player.make("3 +1")
  expect tensions(player.press(""))[3] == 87
  for (tension, chosen) in [(89, "> 3 L"), (85, "> 3 L"), (93, "> 4  R"), (101, "> 4  R")] {
    screen = player.press("u")
    expect tensions(screen)[3] == tension and screen.contains(chosen)
    expect screen.contains("within 7 turns")
  }
}

test "two rounds pass over Marta's rusted spokes, and take up her slack" {
  var player = at_customer(1, 2)
  screen = player.press(">")
  expect screen.contains("Tightened 14 spokes.") and screen.contains("within 44 turns")
  expect tensions(screen)[..4] == [75, 92, 99, 89]

  _ = player.press(">")
  player.make("1 +2, 6 +2, 8 +2")
  ready = player.press("")
  expect ready.contains("Ready to ride.") and ready.contains("within 24 turns")
  expect player.ride().contains("Paid $16.00 of $16.00, and $4.00 tip")
}

test "two rounds ease Finn's wheel" {
  var player = at_customer(1, 3)
  _ = player.press("<<")
  player.make("2 -1, 5 +2, 10 -1, 11 +1, 14 -1")
  ready = player.press("")
  expect ready.contains("Ready to ride.") and ready.contains("within 16 turns")
  expect player.ride().contains("Paid $20.00 of $20.00, and $5.00 tip")
}

test "a round that would snap a spoke is refused, and changes nothing" {
  var player = at_customer(1, 3)
  tight = player.press(">>")
  expect tensions(tight)[9] == 157 and tensions(tight)[13] == 157

  before = player.app.job
  refused = player.press(">")
  expect refused.contains("That would snap spoke 10.") and refused.contains("within 22 turns")
  expect player.app.job == before and refused.lines()[..22] == tight.lines()[..22]
}

test "a round is allowed where one of its turns alone would snap a spoke" {
  var player = at_the_stand()
  player.make("1 +7")
  warned = player.press("")
  expect tensions(warned)[0] == 153 and warned.contains("Tightening will snap this spoke.")
  screen = player.press(">")
  expect tensions(screen)[0] == 157 and screen.contains("within 3 turns")
  expect player.press(">").contains("That would snap spoke 1.")
}

test "< passes over a spoke with no tension, and so does undoing it" {
  var player = at_the_stand()
  player.make("4 -13")
  before = player.app.job.stand
  screen = player.press("<")
  expect screen.contains("Loosened 15 spokes.") and screen.contains("too late for a tip")
  expect tensions(screen)[2..5] == [109, 1, 105] and turns_column(screen)[3] == "-13"
  expect player.press("u").contains("Undid a round of 15 spokes.")
  expect player.app.job.stand == before
}

test "> passes over a snapped spoke, and no round is made behind the help" {
  var player = at_the_stand()
  player.make("4 +8")
  screen = player.press(">")
  expect screen.contains("Tightened 15 spokes.") and screen.contains("within 3 turns")
  expect tensions(screen)[2..5] == [79, 0, 75]
  expect player.press("?<{escape}") == screen
}

test "a round can be of one spoke, and is refused when there's none" {
  var player = at_the_stand()
  player.make("1 +7")
  var screen = player.press("<")
  while screen.contains("spokes.") { screen = player.press("<") }
  expect screen.contains("Loosened 1 spoke.")
  expect player.press("u").contains("Undid a round of 1 spoke.")

  expect player.press("<".repeat(20)).contains("There's no spoke to turn.")
  before = player.app.job
  expect tensions(player.press("<")).sum() == 0 and player.app.job == before
}

test "the keys for a round do nothing on other screens, or behind a box" {
  var player = Player.new()
  day = ride_untouched.repeat(6)
  before = player.press(each("", day[..2], day[..3], day[..4], day, "{enter}?", "{enter}q"))
  game = player.app
  expect player.press(each("<", ">")) == before and player.app == game
}
