// These tests play the game by its keys, with no terminal.
import ./fixtures { snap_count }
import ./player {
  CustomerIndex, Player, at_customer, at_the_stand, down, enter, escape, left, ride_untouched,
  right, stand_after, up,
}
import ./reading { beside_picture, between, words }
import ./rim
import ./wheel { Direction }

test "the selection goes around the rim" {
  expect stand_after(down).contains("> 2  R") and stand_after(up).contains(">16  R")
  expect stand_after("j".repeat(16)) == stand_after("")
}

test "quarter turns are entered beside the selected spoke" {
  expect stand_after("{down}{right}l+=").contains("> 2  R      +4")
  expect stand_after("k{left}h-").contains(">16  R      -3")
}

test "undo puts the wheel back, and returns to the spoke" {
  var player = at_the_stand()
  before = player.app.job.stand
  expect player.press("lljjhjuuu").contains("> 1 L        ·")
  expect player.app.job.stand == before
  expect player.press("u").contains("no turn that can be undone")
}

const ctrl_h = "\x08"

test "Ctrl-H undoes a turn, but not behind the help" {
  var player = at_the_stand()
  turned = player.press(right)
  expect turned.contains("> 1 L       +1  105")
  expect player.press("?{ctrl_h}{escape}") == turned

  undone = player.press(ctrl_h)
  for part in ["Undid a quarter turn of spoke 1.", "> 1 L        ·   97", "within 25 turns"] {
    expect undone.contains(part)
  }
}

test "after any keys, Ctrl-H does just what Backspace does" (choices: [u8; 12]) {
  keys = [enter, escape, down, right, left, ">", "a", "y", "?", "q"]
  var one = at_the_stand(), other = at_the_stand()
  for choice in choices {
    key = keys[choice % keys.size]
    expect one.press("{key}{key}{ctrl_h}") == other.press("{key}{key}\x7f")
    expect one.app == other.app
  }
}

test "the arrows show what the last turn or undo did" {
  expect stand_after("lh").contains("> 1 L        ·   97 ↓")
  expect stand_after("llu").contains("> 1 L       +1  105 ↓")
}

test "there's a warning before a snap, and no undo after it" {
  // Spoke 1 arrives at 97. Seven turns take it to 153, and loosening spoke 2 takes it on to 159.
  var player = at_the_stand()
  expect not player.press("llllll").contains("Careful!")
  expect player.press("l").contains("Careful! Tightening will snap this spoke.")
  expect player.press("jhhh").contains("Careful! Loosening will snap a neighbor.")
  expect player.press("h").contains("PING!")
  expect player.press("u").contains("1 L  snapped")
  expect player.press("kl").contains("nothing left of spoke 1")
}

test "the warning stays up beside advice, and beside an undo" {
  // On day 3, the first advice for Finn's wheel selects a spoke that's at 153.
  var player = at_customer(3, 3)
  advised = player.press("a")
  expect advised.contains("It says to loosen spoke 10.")
  expect advised.contains("Careful! Tightening will snap this spoke.")

  undone = player.press("hu")
  expect undone.contains("Undid a quarter turn of spoke 10.")
  expect undone.contains("Careful! Tightening will snap this spoke.")
}

test "the stand counts the faults, and describes the chosen spoke" {
  var player = at_the_stand()
  expect player.press("").contains("Still out of tolerance (!): 7 in wobble.")
  expect player.press(down).contains("Tightening this spoke pulls the rim right and inward (-).")

  player.make("4 +8")
  screen = player.press(down + up)
  expect screen.contains("This spoke has snapped. The rim will bend here on the road.")
  expect screen.contains("(!): 1 in tension, 1 in wobble, 16 in roundness.")
}

test "a rusted spoke won't budge, and trying it takes no time" {
  var player = at_customer(1, 1)
  before = player.app.job
  rusted =
    before.stand.wheel.spokes.find_where(spoke => spoke.condition is :rusted) else panic("no rust")
  expect player.press("j".repeat(rusted)).contains("This spoke is rusted solid.")
  expect player.press(each(left, right)).contains("Spoke {rusted + 1} won't budge.")
  expect player.app.job == before
}

// Returns the figures in the table's Tension column.
fn tensions(screen: Str) -> List<Int> {
  screen.lines()[4..20].map(row => between(row, 16, 19).to_int() else panic("no tension"))
}

fn turns_column(screen: Str) -> List<Text> { screen.lines()[4..20].map(row => between(row, 7, 15)) }

test "> tightens every spoke, and one u takes that back" {
  var player = at_the_stand()
  arrived = player.app.job.stand
  before = tensions(player.press(""))
  screen = player.press(">")
  expect screen.contains("Tightened 16 spokes.") and screen.contains("within 10 turns")
  expect tensions(screen) == before.map(tension => tension + 4)
  expect turns_column(screen).all(count => count == "+1")
  expect screen.contains("> 1 L       +1  101 ↑")

  undone = player.press("u")
  expect undone.contains("Undid a round of 16 spokes.") and undone.contains("within 10 turns")
  expect player.app.job.stand == arrived and undone.contains("> 1 L        ·   97 ↓")
  expect player.press("u").contains("There's no turn that can be undone.")
}

test "a round is undone in its place among single turns, and leaves the chosen spoke chosen" {
  var player = at_the_stand()
  player.make("4 -2")
  _ = player.press(">")
  player.make("3 +1")
  expect tensions(player.press(""))[3] == 87
  for (tension, chosen) in [(89, "> 3 L"), (85, "> 3 L"), (93, "> 4  R"), (101, "> 4  R")] {
    screen = player.press("u")
    expect tensions(screen)[3] == tension and screen.contains(chosen)
    expect screen.contains("within 7 turns")
  }
}

test "two rounds pass over Marta's rusted spokes, and take up her slack" {
  var player = at_customer(1, 2)
  screen = player.press(">")
  expect screen.contains("Tightened 14 spokes.") and screen.contains("within 44 turns")
  expect tensions(screen)[..4] == [75, 92, 99, 89]

  _ = player.press(">")
  player.make("1 +2, 6 +2, 8 +2")
  ready = player.press("")
  expect ready.contains("Ready to ride.") and ready.contains("within 24 turns")
  expect player.ride().contains("Paid $16.00 of $16.00, and $4.00 tip")
}

test "two rounds ease Finn's wheel" {
  var player = at_customer(1, 3)
  _ = player.press("<<")
  player.make("2 -1, 5 +2, 10 -1, 11 +1, 14 -1")
  ready = player.press("")
  expect ready.contains("Ready to ride.") and ready.contains("within 16 turns")
  expect player.ride().contains("Paid $20.00 of $20.00, and $5.00 tip")
}

test "a round that would snap a spoke is refused, and changes nothing" {
  var player = at_customer(1, 3)
  tight = player.press(">>")
  expect tensions(tight)[9] == 157 and tensions(tight)[13] == 157

  before = player.app.job
  refused = player.press(">")
  expect refused.contains("That would snap spoke 10.") and refused.contains("within 22 turns")
  expect player.app.job == before and refused.lines()[..22] == tight.lines()[..22]
}

test "a round is allowed where one of its turns alone would snap a spoke" {
  var player = at_the_stand()
  player.make("1 +7")
  warned = player.press("")
  expect tensions(warned)[0] == 153 and warned.contains("Tightening will snap this spoke.")
  screen = player.press(">")
  expect tensions(screen)[0] == 157 and screen.contains("within 3 turns")
  expect player.press(">").contains("That would snap spoke 1.")
}

test "< passes over a spoke with no tension, and so does undoing it" {
  var player = at_the_stand()
  player.make("4 -13")
  before = player.app.job.stand
  screen = player.press("<")
  expect screen.contains("Loosened 15 spokes.") and screen.contains("too late for a tip")
  expect tensions(screen)[2..5] == [109, 1, 105] and turns_column(screen)[3] == "-13"
  expect player.press("u").contains("Undid a round of 15 spokes.")
  expect player.app.job.stand == before
}

test "> passes over a snapped spoke, and no round is made behind the help" {
  var player = at_the_stand()
  player.make("4 +8")
  screen = player.press(">")
  expect screen.contains("Tightened 15 spokes.") and screen.contains("within 3 turns")
  expect tensions(screen)[2..5] == [79, 0, 75]
  expect player.press("?<{escape}") == screen
}

test "a round can be of one spoke, and is refused when there's none" {
  var player = at_the_stand()
  player.make("1 +7")
  var screen = player.press("<")
  while screen.contains("spokes.") { screen = player.press("<") }
  expect screen.contains("Loosened 1 spoke.")
  expect player.press("u").contains("Undid a round of 1 spoke.")

  expect player.press("<".repeat(20)).contains("There's no spoke to turn.")
  before = player.app.job
  expect tensions(player.press("<")).sum() == 0 and player.app.job == before
}

test "the keys for a round do nothing on other screens, or behind a box" {
  var player = Player.new()
  day = ride_untouched.repeat(6)
  before = player.press(each("", day[..2], day[..3], day[..4], day, "{enter}?", "{enter}q"))
  game = player.app
  expect player.press(each("<", ">")) == before and player.app == game
}

test "the stand doesn't promise that a slack spoke will pull the rim" {
  // Spoke 1 arrives at 97, so twelve turns leave it at 1.
  var player = at_the_stand()
  expect player.press("h".repeat(12)).contains("pulls the rim left and inward")
  expect player.press("h").contains("This spoke is slack.")
  expect player.press("h").contains("Spoke 1 is already slack.")
}

test "all the spokes fit at 80 by 24, however many figures are out" {
  var player = at_customer(19, 2)
  screen = player.press("hhhhhkhhhhhhhhh")
  expect screen.contains("\n  1 L ") and screen.contains("\n>16  R")
  expect screen.contains("11 in tension, 11 in wobble, 10 in roundness.")
}

test "the customer's patience runs out" {
  var player = at_the_stand()
  for _ in 1..player.app.job.patience { _ = player.press("lu") }
  expect player.press("").contains("$8.00 fee, and $2.00 tip within 1 turn")
  expect player.press("ll").contains("$8.00 fee, but too late for a tip")
}

test "with no turns left, the tip is for a wheel that's ridden now" {
  var player = at_the_stand()
  player.make("4 +1, 4 -1, ".repeat(12) + "4 +1, 4 -1")
  expect player.press("").contains("$8.00 fee, and $2.00 tip if ridden now")
  expect player.press("q").contains(quit_question)
}

test "any keys can be pressed on a screen of any size" (choices: List<u8>, columns: u8, rows: u8) {
  var player = Player.new(size: (Int(columns), Int(rows) % 50))
  _ = player.press("")
  for choice in choices.first_items(60) {
    events = player.session.active_events()
    player.session.send_event(events[choice % events.size])
    player.session.advance(1s)
    expect player.press("") succeeds
  }
}

test "a customer arrives with a story and an order" {
  var player = Player.new()
  screen = player.press("")
  for part in ["Customer 1 of 6", "Nell", "I didn't crash it.", "50 kg", "±0.50 mm", "$8.00"] {
    expect screen.contains(part)
  }
}

test "an arrival says how many spokes are rusted" {
  var player = at_the_stand()
  _ = player.ride()
  expect player.press(enter).contains("Rusted 1 spoke\n")
}

test "the ride says where a spoke snapped or went slack" {
  // Spoke 1 goes to 153, which is one too many for the first leg.
  var player = at_the_stand()
  _ = player.press("lllllll")
  screen = player.ride()
  lines = screen.lines()
  expect lines[5].ends_with("PING! 1 snapped") and lines[6].ends_with("1 slack")
}

test "the settlement says where the rim was worst, and lists the spokes that failed" {
  (customer, findings) = each(
    (0, "wobble at spoke 4. “"),
    (2, "wobble at spoke 1. Spokes 1, 2, 4, 6, 8, 10, 11, 12, 13, 14 and 15 went slack. “"),
    (3, "wobble at spoke 14. Spokes 4, 7, 10 and 14 snapped. “"),
  )
  var player = at_customer(1, customer)
  expect beside_picture(player.ride()).contains(findings)
}

test "the settlement lists a spoke that snapped on the stand" {
  var player = at_the_stand()
  player.make("4 +8")
  expect beside_picture(player.ride()).contains(". Spoke 4 snapped. “")
}

test "the ride goes by a leg at a time, and the wheel can't be touched" {
  var player = at_the_stand()
  expect not player.press("{enter}y").contains("Smooth lane")
  before = player.app.job.stand
  for road in ["Smooth lane", "Gravel", "Smooth lane", "Curb"] {
    player.session.advance(1s)
    screen = player.press("lu")
    expect screen.contains(road) and not screen.contains("Paid")
  }

  player.session.advance(1s)
  expect player.press("").contains("Paid $0.00 of $8.00")
  expect player.app.job.stand == before and player.app.job.waited == 0
}

test "after six customers the stand closes, and opens again the next day" {
  (day, next_day) = each((1, 2), (9999, 1))
  var player = Player.new(day)
  expect player.press(ride_untouched.repeat(6)).contains("You took $0.00 of a possible $150.00")
  expect player.press(enter).contains("Day {next_day} · Customer 1 of 6")
}

test "a wheel that isn't ready goes back only after y" {
  var player = at_the_stand()
  expect player.press(enter.repeat(3)).contains("isn't within tolerance")
  expect player.press(each("n", escape)) == stand_after("")
}

test "the help fits the screen, and no spoke turns behind it" {
  var player = at_the_stand()
  screen = player.press("?l")
  expect screen.contains("How to true a wheel") and screen.contains("Esc closes this")
  expect player.press(each("?", enter, escape)) == stand_after("")
}

const quit_question = "Quit and lose today's work?"

test "q asks first, and going back loses nothing" {
  var player = at_the_stand()
  before = player.press("lha")
  expect player.press("q").contains(quit_question)
  for key in [right, "u", "a", enter, "q", "?"] { expect player.press(key).contains(quit_question) }

  expect player.press(each("n", escape)) == before and not player.session.has_quit()
  expect player.press("uu").contains("Undid a quarter turn of spoke 1.")
}

test "advice is still showing after the question, and y quits" {
  var player = at_the_stand()
  expect player.press("aq{right}ua{enter}q").contains(quit_question)
  screen = player.press("n")
  for part in ["It says to loosen spoke 4.", "> 4  R", "within 21 turns"] {
    expect screen.contains(part)
  }

  expect player.app.job.stand.history.is_empty() and not player.session.has_quit()
  _ = player.press("qy")
  expect player.session.has_quit()
}

test "q closes a box and asks the same question" {
  var player = at_the_stand()
  box = each("?", enter)
  expect player.press("{box}q") == stand_after("q") and not player.session.has_quit()
  expect player.press("n") == stand_after("")

  _ = player.press("{box}qy")
  expect player.session.has_quit() and player.app.scene is :stand
}

test "q asks during a ride, at a settlement and at a later arrival" {
  var player = at_the_stand()
  _ = player.press("{enter}y" + enter.repeat(each(0, 1, 2)))
  expect player.press("q").contains(quit_question) and not player.session.has_quit()
}

test "with nothing to lose, q quits at once, even from the help" {
  var player = Player.new()
  day = ride_untouched.repeat(6)
  _ = player.press(each("", day, day + enter))
  _ = player.press(each("q", "?q"))
  expect player.session.has_quit()
}

test "no single key ends a day that's begun, on any screen or in any box" {
  set_time_limit(120s)
  day = ride_untouched.repeat(6)
  played = each(0..=day.size)
  has_begun = 0 < played < day.size
  var start = Player.new()
  is_asking = start.press(day[..played] + each("", "?", "q")).contains(quit_question)

  // This is every ASCII key but Ctrl-C, and the arrows.
  characters = List.filled_by(128, code => "{Char(u8(code))}").filter(key => key != "\x03")
  for key in characters + [up, down, left, right] {
    var player = Player.of(start.app)
    screen = player.press(key)
    expect player.session.has_quit()
      == if is_asking { key == "y" } else { key == "q" and not has_begun }
    if has_begun {
      expect player.app.day == 1 and player.app.payments.size >= start.app.payments.size
    }

    if is_asking and not ["y", "n", escape].has(key) {
      expect screen.contains(quit_question) and player.app == start.app
    }
  }
}

test "a quick, true repair shows the fee and the tip" {
  var player = at_the_stand()
  player.true_the_wheel()
  expect player.ride().contains("Paid $8.00 of $8.00, and $2.00 tip\n")
  expect player.press(enter).contains("Customer 2 of 6 · Takings $10.00")
}

test "a half-done repair shows its runout and part of the fee, with no tip" {
  var player = at_the_stand()
  _ = player.press("jjjhhjl")
  screen = player.ride()
  for part in ["it was 0.96 mm out", "0.50 was allowed", "shimmy", "Paid $4.35 of $8.00\n"] {
    expect screen.contains(part)
  }
}

test "what Nell says and pays goes by how straight her wheel stays" {
  (turns, words, paid) = each(
    ("1 +0", "I'll walk, thanks.", "$0.00 of $8.00"),
    ("4 -1", "I think I've lost a filling.", "$1.28 of $8.00"),
    ("4 -3, 5 +1", "There's still a little tick, but it'll get me there.", "$5.74 of $8.00"),
  )
  var player = at_the_stand()
  player.make(turns)
  expect beside_picture(player.ride()).contains("“{words}” Paid {paid}")
}

test "a wheel that's just at the tolerance is ready, and earns the fee and the tip" {
  var player = at_the_stand()
  player.make("4 -3, 5 +2, 3 +1")
  expect player.press("").contains("Ready to ride.")
  screen = player.ride()
  expect beside_picture(screen).contains("it was 0.50 mm out, and 0.50 was allowed.")
  expect screen.contains("Paid $8.00 of $8.00, and $2.00 tip\n")
}

test "the ledger has each customer's runout, pay and tip" {
  var player = at_the_stand()
  _ = player.press("jjjhhjl")
  _ = player.ride()
  _ = player.press("{enter}{enter}")
  player.true_the_wheel()
  trued = look.millimeters(rim.runout(player.app.job.stand.wheel.shape()))
  _ = player.ride()
  screen = player.press(enter + ride_untouched.repeat(4))
  expect screen.lines()[4..13] == [
    "Customer                Worst mm     Paid      Tip",
    "Nell, late for school       0.96    $4.35    $0.00",
    "Osei, the mail carrier      {trued}   $12.00    $3.00",
    "Marta, the baker            2.22    $0.00    $0.00",
    "Finn, who owns a wrench    10.27    $0.00    $0.00",
    "Old Tam, from the farm      1.09    $0.00    $0.00",
    "Ines, leading the race      2.09    $0.00    $0.00",
    "",
    "You took $19.35 of a possible $150.00.",
  ]
}

test "my reputation goes by my share of what the day could have paid" {
  (perfect, takings, reputation) = each(
    ((0, 1), "$25.00", "The bus company sends its thanks."),
    ((0, 2), "$45.00", "You can follow your customers by their wavy tracks."),
    ((0, 4), "$100.00", "An honest day's work. Most of them will get home."),
    ((1, 5), "$140.00", "Word is getting around: there's a real wheelwright on this road."),
  )
  (first, last) = perfect
  var player = Player.new()
  for index in 0..6 {
    if first <= index <= last { player.serve_perfectly() } else { _ = player.press(ride_untouched) }
  }

  screen = player.press("")
  expect screen.contains("You took {takings} of a possible $150.00.")
    and screen.contains(reputation)
}

test "a perfect day takes all that's possible" {
  var player = Player.new()
  for _ in customers.all {
    _ = player.press(enter)
    player.true_the_wheel()
    _ = player.ride()
    _ = player.press(enter)
  }

  screen = player.press("")
  expect screen.contains("You took $150.00 of a possible $150.00.")
  expect screen.contains("just to watch you work")
}

// Finds out by making the turn on a copy, so it doesn't share a mistake with the warning.
fn Player.would_lose_a_spoke(self, direction: Direction) -> Bool {
  var trial = copy @app
  trial.change_wheel(:turn(direction))
  snap_count(trial.job.stand.wheel) > snap_count(@app.job.stand.wheel)
}

fn expect_warnings(edit player: Player, keys: Str) {
  // A narrow screen wraps the warning.
  said = words(player.press(keys))
  expect said.contains("Tightening will snap") == player.would_lose_a_spoke(:tighten)
  expect said.contains("Loosening will snap") == player.would_lose_a_spoke(:loosen)
}

test "whatever was pressed last, the stand warns of just the turns that would snap a spoke" (
  day: app.Day,
  customer: CustomerIndex,
  choices: [u8; 30],
) {
  set_time_limit(120s)
  var player = Player.new(day, each((80, 24), (48, 14)))
  _ = player.press(ride_untouched.repeat(customer) + enter)

  // Go around the wheel tightening, until most spokes are close to snapping.
  for _ in 0..16 * rim.spoke_count {
    if not player.would_lose_a_spoke(:tighten) { player.app.change_wheel(:turn(:tighten)) }
    player.app.move_by(1)
  }

  keys = [up, down, left, right, "u", "a", "<", ">", "?{escape}"]
  expect_warnings(edit player, "")
  for choice in choices { expect_warnings(edit player, keys[choice % keys.size]) }
}
