// These tests play a career by its keys.
import ./fixtures { career_at }
import ./player { Player, down, enter, in_a_career, left, ride_untouched }

test "pay and tip go into the savings as the customer leaves" {
  var player = in_a_career()
  expect player.press(enter).contains("Day 1 · Customer 1 of 6 · Savings $0.00")
  player.make("4 -3, 5 +2, 3 +1, 14 +1")
  screen = player.press("{enter}{enter}")
  expect screen.contains("Paid $8.00 of $8.00, and $2.00 tip") and screen.contains("Savings $0.00")
  expect player.press(enter).contains("Customer 2 of 6 · Savings $10.00")
}

test "savings carry over to the next day, even from the last" {
  (day, next_day) = each((1, 2), (9999, 1))
  var player = in_a_career(day)
  expect player.play_perfect_day().contains("Closed · Savings $150.00")
  expect player.press(enter).contains("Day {next_day} · Customer 1 of 6 · Savings $150.00")
}

test "advice costs a dollar whenever it costs patience" {
  var player = in_a_career()
  player.serve_perfectly()
  expect player.press(enter).contains("a advice $1.00  Enter ride  ? help  q quit")
  for key in ["a", "a"] {
    screen = player.press(key)
    expect screen.contains("Savings $9.00") and screen.contains("within 32 turns")
  }

  player.true_the_wheel()
  screen = player.press("a")
  expect screen.contains("nothing to suggest") and screen.contains("Savings $9.00")
}

test "advice isn't paid for again after a refused round, or after coming back" {
  var player = in_a_career()
  _ = player.press(enter)
  player.make("4 -3, 5 +2, 3 +1, 14 +1")
  _ = player.press(enter.repeat(3) + ride_untouched.repeat(2))
  advised = player.press("{enter}>>a")
  for part in ["It says to loosen spoke 2.", "> 2  R", "Savings $9.00", "within 17 turns"] {
    expect advised.contains(part)
  }

  expect player.press(">").contains("That would snap spoke 10.")
  expect player.press("a") == advised
  _ = player.press(down)
  player = player.come_back()
  expect player.press("a") == advised

  next = player.press("{left}a")
  for part in ["It says to loosen spoke 4.", "Savings $8.00", "within 11 turns"] {
    expect next.contains(part)
  }
}

test "advice stays paid for when I decide not to ride, but the next customer's is new" {
  var player = in_a_career()
  _ = player.press(enter)
  player.make("4 -3, 5 +2, 3 +1")
  advised = player.press(enter.repeat(4) + "a")
  for part in ["It says to loosen spoke 12.", ">12  R", "Savings $9.00", "within 32 turns"] {
    expect advised.contains(part)
  }

  expect player.press("{down}{enter}na") == advised
  _ = player.ride()
  next = player.press("{enter}{enter}a")
  for part in ["Marta", "It says to tighten spoke 6.", "Savings $8.00", "within 53 turns"] {
    expect next.contains(part)
  }
}

test "advice to undo is free" {
  var player = in_a_career(2)
  for _ in 0..3 { player.serve_perfectly() }
  _ = player.press(enter)
  player.make("14 +1, 15 +1, ".repeat(5) + "13 -1")
  screen = player.press("a")
  expect screen.contains("says to undo 1 turn.") and screen.contains("Savings $45.00")
}

test "advice takes what's left of the savings, and is still given when there's none" {
  var player = in_a_career()
  _ = player.press("{enter}jjjhhjl")
  _ = player.ride()
  screen = player.press("{enter}{enter}" + "alu".repeat(4))
  expect screen.contains("Savings $0.35") and screen.contains("a advice $0.35")
  expect screen.contains("Advice costs $1.00, or all you have if that's less.")
  for _ in 0..2 {
    advised = player.press("lua")
    expect advised.contains("It says to") and advised.contains("Savings $0.00")
  }
}

test "without a career, there are no savings and advice has no price" {
  var player = Player.new()
  screen = player.press(enter)
  expect screen.contains("a advice  Enter") and not screen.contains("Savings")
  expect not screen.contains("$1.00")
}

// Plays perfect days, and presses b each evening. It ends at the next day's first arrival.
fn after_days(count: Size, first_day: Int = 1) -> Player {
  var player = in_a_career(first_day)
  for _ in 0..count {
    _ = player.play_perfect_day()
    _ = player.press("b{enter}")
  }

  player
}

test "b buys nothing with too little, and then buys the market stall" {
  set_time_limit(120s)
  var player = in_a_career()
  offered = player.play_perfect_day()
  expect offered.contains("For sale: the market stall, at $200.00.") and offered.contains("b buy")
  expect not offered.contains("You need")
  refused = player.press("b")
  expect refused.contains("You need $50.00 more.") and refused.contains("Savings $150.00")

  expect player.press(enter).contains("At     the roadside")
  expect not player.play_perfect_day().contains("You need")
  bought = player.press("b")
  expect bought.contains("You've bought the market stall") and bought.contains("Savings $100.00")
  expect bought.contains("You took $150.00 of a possible $150.00.")
  expect player.press("b") == bought
}

test "the market stall's terms start the next morning" {
  set_time_limit(120s)
  var player = after_days(2)
  arrival = player.press("")
  for part in ["Day 3", "Nell", "At     the market stall", "±0.37 mm", "$16.00"] {
    expect arrival.contains(part)
  }

  expect player.press(enter).contains("$16.00 fee, and $4.00 tip within 21 turns")
  player.make("12 -4, 11 +1, 13 +1")
  expect player.press("").contains("0.39!") and not player.app.job.is_ready()
  player.make("11 +1")
  screen = player.press("")
  expect screen.contains("Ready to ride.") and screen.contains("within 14 turns")
  expect player.press(enter.repeat(3)).contains("Savings $120.00")

  for tolerance in ["0.30", "0.30", "0.26", "0.22", "0.15"] {
    expect player.press("").contains("±{tolerance} mm")
    player.serve_perfectly()
  }

  expect player.press("").contains("You took $300.00 of a possible $300.00.")
}

test "seven perfect days win, whatever their numbers, and play goes on" {
  set_time_limit(120s)
  var player = in_a_career(each(1, 9996))
  for day, dollars in ["150", "100", "400", "100", "550", "1,000", "250", "700"] {
    _ = player.play_perfect_day()
    screen = player.press("b")
    expect screen.contains("Savings ${dollars}.00")
    expect screen.contains("Your name went over the door after 7 days.") == (day >= 6)
    expect screen.contains("For sale") == [0, 2, 4, 5].has(day)
    expect screen.contains("b buy") == screen.contains("For sale") and not screen.contains("…")
    _ = player.press(enter)
  }

  expect player.press("").contains("At     your own shop")
}

test "each evening describes the next premises, and how I close the ones that I'm at" {
  set_time_limit(120s)
  var player = in_a_career()
  expect player.play_perfect_day()
    .contains("Double the fees, for three quarters of the tolerance and 5 turns less patience.")

  player = after_days(2)
  expect player.play_perfect_day()
    .contains("Triple the roadside's fees, for half its tolerance and 10 turns less patience.")

  _ = player.press("b{enter}")
  _ = player.play_perfect_day()
  fourth = player.press("b")
  expect fourth.contains("You've bought the workshop") and fourth.contains("you fold up the stand.")

  _ = player.press(enter)
  fifth = player.play_perfect_day()
  expect fifth.contains("you lock up.")
  expect fifth.contains("The same terms as the workshop, with your name over the door.")
  expect player.press("b").contains("You need $650.00 more.")
}

test "at the workshop, Ines wants half the tolerance for triple the fee" {
  set_time_limit(120s)
  var player = after_days(4)
  for _ in 0..5 { player.serve_perfectly() }
  screen = player.press("")
  for part in ["Day 5", "Ines", "At     the workshop", "±0.10 mm", "$120.00"] {
    expect screen.contains(part)
  }
}

test "b buys only at closing, and once an evening, however much is saved" {
  career = career_at(:roadside, each(20_000, 500_000))
  var player = Player.new(career: career)
  _ = player.press("b{enter}b{enter}yb{enter}b{enter}")
  expect player.app.career == career

  _ = player.press(ride_untouched.repeat(5) + "bbb")
  expect player.app.career?.owned == :market_stall
  expect player.app.career?.savings == career.savings - 20_000
}

test "without a career, no premises are named or offered" {
  var player = Player.new()
  expect not player.press("").contains("roadside")
  closing = player.play_perfect_day()
  expect not closing.contains("For sale") and player.press("b") == closing
}

test "the help fits the screen, and explains a career or how to start one" {
  var player = in_a_career(), visitor = Player.new()
  screen = player.press("?")
  for part in [
    "The aim",
    "also costs $1.00",
    "b buys",
    "Every change is saved",
    "Esc closes this",
  ] {
    expect screen.contains(part)
  }

  expect visitor.press("?").contains("start with --career FILE")
}

test "the stand shows the keys for a round, and the help explains them and still fits" {
  var player = if each(true, false) { in_a_career() } else { Player.new() }
  stand = player.press(enter)
  expect stand.contains("< > turn all") and stand.contains("\n 16  R ") and stand.contains("q quit")

  help = player.press("?")
  for part in [
    "The aim",
    "> tightens every free spoke, and < loosens all that have tension.",
    "u undoes it all.",
    "Esc closes this",
    "──╯",
  ] {
    expect help.contains(part)
  }
}
