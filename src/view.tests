// These tests play the game by its keys, with no terminal.
import ./fixtures { snap_count }
import ./player {
  CustomerIndex, Player, at_customer, at_the_stand, down, enter, escape, left, ride_untouched,
  right, stand_after, up,
}
import ./reading { beside_picture, words }
import ./rim
import ./wheel { Direction }

test "the selection goes around the rim" {
  expect stand_after(down).contains("> 2  R") and stand_after(up).contains(">16  R")
  expect stand_after("j".repeat(16)) == stand_after("")
}

test "quarter turns are entered beside the selected spoke" {
  expect stand_after("{down}{right}l+=").contains("> 2  R      +4")
  expect stand_after("k{left}h-").contains(">16  R      -3")
}

test "undo puts the wheel back, and returns to the spoke" {
  var player = at_the_stand()
  before = player.app.job.stand
  expect player.press("lljjhjuuu").contains("> 1 L        ·")
  expect player.app.job.stand == before
  expect player.press("u").contains("no turn that can be undone")
}

const ctrl_h = "\x08"

test "Ctrl-H undoes a turn, but not behind the help" {
  var player = at_the_stand()
  turned = player.press(right)
  expect turned.contains("> 1 L       +1  105")
  expect player.press("?{ctrl_h}{escape}") == turned

  undone = player.press(ctrl_h)
  for part in ["Undid a quarter turn of spoke 1.", "> 1 L        ·   97", "within 25 turns"] {
    expect undone.contains(part)
  }
}

test "after any keys, Ctrl-H does just what Backspace does" (choices: [u8; 12]) {
  keys = [enter, escape, down, right, left, ">", "a", "y", "?", "q"]
  var one = at_the_stand(), other = at_the_stand()
  for choice in choices {
    key = keys[choice % keys.size]
    expect one.press("{key}{key}{ctrl_h}") == other.press("{key}{key}\x7f")
    expect one.app == other.app
  }
}

test "the arrows show what the last turn or undo did" {
  expect stand_after("lh").contains("> 1 L        ·   97 ↓")
  expect stand_after("llu").contains("> 1 L       +1  105 ↓")
}

test "there's a warning before a snap, and no undo after it" {
  // Spoke 1 arrives at 97. Seven turns take it to 153, and loosening spoke 2 takes it on to 159.
  var player = at_the_stand()
  expect not player.press("llllll").contains("Careful!")
  expect player.press("l").contains("Careful! Tightening will snap this spoke.")
  expect player.press("jhhh").contains("Careful! Loosening will snap a neighbor.")
  expect player.press("h").contains("PING!")
  expect player.press("u").contains("1 L  snapped")
  expect player.press("kl").contains("nothing left of spoke 1")
}

test "the warning stays up beside advice, and beside an undo" {
  // On day 3, the first advice for Finn's wheel selects a spoke that's at 153.
  var player = at_customer(3, 3)
  advised = player.press("a")
  expect advised.contains("It says to loosen spoke 10.")
  expect advised.contains("Careful! Tightening will snap this spoke.")

  undone = player.press("hu")
  expect undone.contains("Undid a quarter turn of spoke 10.")
  expect undone.contains("Careful! Tightening will snap this spoke.")
}

test "the stand counts the faults, and describes the chosen spoke" {
  var player = at_the_stand()
  expect player.press("").contains("Still out of tolerance (!): 7 in wobble.")
  expect player.press(down).contains("Tightening this spoke pulls the rim right and inward (-).")

  player.make("4 +8")
  screen = player.press(down + up)
  expect screen.contains("This spoke has snapped. The rim will bend here on the road.")
  expect screen.contains("(!): 1 in tension, 1 in wobble, 16 in roundness.")
}

test "a rusted spoke won't budge, and trying it takes no time" {
  var player = at_customer(1, 1)
  before = player.app.job
  rusted =
    before.stand.wheel.spokes.find_where(spoke => spoke.condition is :rusted) else panic("no rust")
  expect player.press("j".repeat(rusted)).contains("This spoke is rusted solid.")
  expect player.press(each(left, right)).contains("Spoke {rusted + 1} won't budge.")
  expect player.app.job == before
}

test "the stand doesn't promise that a slack spoke will pull the rim" {
  // Spoke 1 arrives at 97, so twelve turns leave it at 1.
  var player = at_the_stand()
  expect player.press("h".repeat(12)).contains("pulls the rim left and inward")
  expect player.press("h").contains("This spoke is slack.")
  expect player.press("h").contains("Spoke 1 is already slack.")
}

test "all the spokes fit at 80 by 24, however many figures are out" {
  var player = at_customer(19, 2)
  screen = player.press("hhhhhkhhhhhhhhh")
  expect screen.contains("\n  1 L ") and screen.contains("\n>16  R")
  expect screen.contains("11 in tension, 11 in wobble, 10 in roundness.")
}

test "the customer's patience runs out" {
  var player = at_the_stand()
  for _ in 1..player.app.job.patience { _ = player.press("lu") }
  expect player.press("").contains("$8.00 fee, and $2.00 tip within 1 turn")
  expect player.press("ll").contains("$8.00 fee, but too late for a tip")
}

test "with no turns left, the tip is for a wheel that's ridden now" {
  var player = at_the_stand()
  player.make("4 +1, 4 -1, ".repeat(12) + "4 +1, 4 -1")
  expect player.press("").contains("$8.00 fee, and $2.00 tip if ridden now")
  expect player.press("q").contains("Quit and lose today's work?")
}

test "any keys can be pressed on a screen of any size" (choices: List<u8>, columns: u8, rows: u8) {
  var player = Player.new(size: (Int(columns), Int(rows) % 50))
  _ = player.press("")
  for choice in choices.first_items(60) {
    events = player.session.active_events()
    player.session.send_event(events[choice % events.size])
    player.session.advance(1s)
    expect player.press("") succeeds
  }
}

test "a customer arrives with a story and an order" {
  var player = Player.new()
  screen = player.press("")
  for part in ["Customer 1 of 6", "Nell", "I didn't crash it.", "50 kg", "±0.50 mm", "$8.00"] {
    expect screen.contains(part)
  }
}

test "an arrival says how many spokes are rusted" {
  var player = at_the_stand()
  _ = player.ride()
  expect player.press(enter).contains("Rusted 1 spoke\n")
}

test "the ride says where a spoke snapped or went slack" {
  // Spoke 1 goes to 153, which is one too many for the first leg.
  var player = at_the_stand()
  _ = player.press("lllllll")
  screen = player.ride()
  lines = screen.lines()
  expect lines[5].ends_with("PING! 1 snapped") and lines[6].ends_with("1 slack")
}

test "the settlement says where the rim was worst, and lists the spokes that failed" {
  (customer, findings) = each(
    (0, "wobble at spoke 4. “"),
    (2, "wobble at spoke 1. Spokes 1, 2, 4, 6, 8, 10, 11, 12, 13, 14 and 15 went slack. “"),
    (3, "wobble at spoke 14. Spokes 4, 7, 10 and 14 snapped. “"),
  )
  var player = at_customer(1, customer)
  expect beside_picture(player.ride()).contains(findings)
}

test "the settlement lists a spoke that snapped on the stand" {
  var player = at_the_stand()
  player.make("4 +8")
  expect beside_picture(player.ride()).contains(". Spoke 4 snapped. “")
}

test "the ride goes by a leg at a time, and the wheel can't be touched" {
  var player = at_the_stand()
  expect not player.press("{enter}y").contains("Smooth lane")
  before = player.app.job.stand
  for road in ["Smooth lane", "Gravel", "Smooth lane", "Curb"] {
    player.session.advance(1s)
    screen = player.press("lu")
    expect screen.contains(road) and not screen.contains("Paid")
  }

  player.session.advance(1s)
  expect player.press("").contains("Paid $0.00 of $8.00")
  expect player.app.job.stand == before and player.app.job.waited == 0
}

test "after six customers the stand closes, and opens again the next day" {
  (day, next_day) = each((1, 2), (9999, 1))
  var player = Player.new(day)
  expect player.press(ride_untouched.repeat(6)).contains("You took $0.00 of a possible $150.00")
  expect player.press(enter).contains("Day {next_day} · Customer 1 of 6")
}

test "a quick, true repair shows the fee and the tip" {
  var player = at_the_stand()
  player.true_the_wheel()
  expect player.ride().contains("Paid $8.00 of $8.00, and $2.00 tip\n")
  expect player.press(enter).contains("Customer 2 of 6 · Takings $10.00")
}

test "a half-done repair shows its runout and part of the fee, with no tip" {
  var player = at_the_stand()
  _ = player.press("jjjhhjl")
  screen = player.ride()
  for part in ["it was 0.96 mm out", "0.50 was allowed", "shimmy", "Paid $4.35 of $8.00\n"] {
    expect screen.contains(part)
  }
}

test "what Nell says and pays goes by how straight her wheel stays" {
  (turns, words, paid) = each(
    ("1 +0", "I'll walk, thanks.", "$0.00 of $8.00"),
    ("4 -1", "I think I've lost a filling.", "$1.28 of $8.00"),
    ("4 -3, 5 +1", "There's still a little tick, but it'll get me there.", "$5.74 of $8.00"),
  )
  var player = at_the_stand()
  player.make(turns)
  expect beside_picture(player.ride()).contains("“{words}” Paid {paid}")
}

test "a wheel that's just at the tolerance is ready, and earns the fee and the tip" {
  var player = at_the_stand()
  player.make("4 -3, 5 +2, 3 +1")
  expect player.press("").contains("Ready to ride.")
  screen = player.ride()
  expect beside_picture(screen).contains("it was 0.50 mm out, and 0.50 was allowed.")
  expect screen.contains("Paid $8.00 of $8.00, and $2.00 tip\n")
}

test "the ledger has each customer's runout, pay and tip" {
  var player = at_the_stand()
  _ = player.press("jjjhhjl")
  _ = player.ride()
  _ = player.press("{enter}{enter}")
  player.true_the_wheel()
  trued = look.millimeters(rim.runout(player.app.job.stand.wheel.shape()))
  _ = player.ride()
  screen = player.press(enter + ride_untouched.repeat(4))
  expect screen.lines()[4..13] == [
    "Customer                Worst mm     Paid      Tip",
    "Nell, late for school       0.96    $4.35    $0.00",
    "Osei, the mail carrier      {trued}   $12.00    $3.00",
    "Marta, the baker            2.22    $0.00    $0.00",
    "Finn, who owns a wrench    10.27    $0.00    $0.00",
    "Old Tam, from the farm      1.09    $0.00    $0.00",
    "Ines, leading the race      2.09    $0.00    $0.00",
    "",
    "You took $19.35 of a possible $150.00.",
  ]
}

test "my reputation goes by my share of what the day could have paid" {
  (perfect, takings, reputation) = each(
    ((0, 1), "$25.00", "The bus company sends its thanks."),
    ((0, 2), "$45.00", "You can follow your customers by their wavy tracks."),
    ((0, 4), "$100.00", "An honest day's work. Most of them will get home."),
    ((1, 5), "$140.00", "Word is getting around: there's a real wheelwright on this road."),
  )
  (first, last) = perfect
  var player = Player.new()
  for index in 0..6 {
    if first <= index <= last { player.serve_perfectly() } else { _ = player.press(ride_untouched) }
  }

  screen = player.press("")
  expect screen.contains("You took {takings} of a possible $150.00.")
    and screen.contains(reputation)
}

test "a perfect day takes all that's possible" {
  var player = Player.new()
  for _ in customers.all {
    _ = player.press(enter)
    player.true_the_wheel()
    _ = player.ride()
    _ = player.press(enter)
  }

  screen = player.press("")
  expect screen.contains("You took $150.00 of a possible $150.00.")
  expect screen.contains("just to watch you work")
}

// Finds out by making the turn on a copy, so it doesn't share a mistake with the warning.
fn Player.would_lose_a_spoke(self, direction: Direction) -> Bool {
  var trial = copy @app
  trial.change_wheel(:turn(direction))
  snap_count(trial.job.stand.wheel) > snap_count(@app.job.stand.wheel)
}

fn expect_warnings(edit player: Player, keys: Str) {
  // A narrow screen wraps the warning.
  said = words(player.press(keys))
  expect said.contains("Tightening will snap") == player.would_lose_a_spoke(:tighten)
  expect said.contains("Loosening will snap") == player.would_lose_a_spoke(:loosen)
}

test "whatever was pressed last, the stand warns of just the turns that would snap a spoke" (
  day: app.Day,
  customer: CustomerIndex,
  choices: [u8; 30],
) {
  set_time_limit(120s)
  var player = Player.new(day, each((80, 24), (48, 14)))
  _ = player.press(ride_untouched.repeat(customer) + enter)

  // Go around the wheel tightening, until most spokes are close to snapping.
  for _ in 0..16 * rim.spoke_count {
    if not player.would_lose_a_spoke(:tighten) { player.app.change_wheel(:turn(:tighten)) }
    player.app.move_by(1)
  }

  keys = [up, down, left, right, "u", "a", "<", ">", "?{escape}"]
  expect_warnings(edit player, "")
  for choice in choices { expect_warnings(edit player, keys[choice % keys.size]) }
}
