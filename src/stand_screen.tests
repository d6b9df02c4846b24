// These tests work at the stand by the game's keys. Rounds and advice have files of their own.
import ./fixtures { snap_count }
import ./player {
  CustomerIndex, Player, at_customer, at_the_stand, down, enter, escape, left, ride_untouched,
  right, stand_after, up,
}
import ./reading { words }
import ./wheel { Direction }

test "the selection goes around the rim" {
  expect stand_after(down).contains("> 2  R") and stand_after(up).contains(">16  R")
  expect stand_after("j".repeat(16)) == stand_after("")
}

test "quarter turns are entered beside the selected spoke" {
  expect stand_after("{down}{right}l+=").contains("> 2  R      +4")
  expect stand_after("k{left}h-").contains(">16  R      -3")
}

test "undo puts the wheel back, and returns to the spoke" {
  var player = at_the_stand()
  before = player.app.job.stand
  expect player.press("lljjhjuuu").contains("> 1 L        ·")
  expect player.app.job.stand == before
  expect player.press("u").contains("no turn that can be undone")
}

const ctrl_h = "\x08"

test "Ctrl-H undoes a turn, but not behind the help" {
  var player = at_the_stand()
  turned = player.press(right)
  expect turned.contains("> 1 L       +1  105")
  expect player.press("?{ctrl_h}{escape}") == turned

  undone = player.press(ctrl_h)
  for part in ["Undid a quarter turn of spoke 1.", "> 1 L        ·   97", "within 25 turns"] {
    expect undone.contains(part)
  }
}

test "after any keys, Ctrl-H does just what Backspace does" (choices: [u8; 12]) {
  keys = [enter, escape, down, right, left, ">", "a", "y", "?", "q"]
  var one = at_the_stand(), other = at_the_stand()
  for choice in choices {
    key = keys[choice % keys.size]
    expect one.press("{key}{key}{ctrl_h}") == other.press("{key}{key}\x7f")
    expect one.app == other.app
  }
}

test "the arrows show what the last turn or undo did" {
  expect stand_after("lh").contains("> 1 L        ·   97 ↓")
  expect stand_after("llu").contains("> 1 L       +1  105 ↓")
}

test "there's a warning before a snap, and no undo after it" {
  // Spoke 1 arrives at 97. Seven turns take it to 153, and loosening spoke 2 takes it on to 159.
  var player = at_the_stand()
  expect not player.press("llllll").contains("Careful!")
  expect player.press("l").contains("Careful! Tightening will snap this spoke.")
  expect player.press("jhhh").contains("Careful! Loosening will snap a neighbor.")
  expect player.press("h").contains("PING!")
  expect player.press("u").contains("1 L  snapped")
  expect player.press("kl").contains("nothing left of spoke 1")
}

test "the warning stays up beside advice, and beside an undo" {
  // On day 3, the first advice for Finn's wheel selects a spoke that's at 153.
  var player = at_customer(3, 3)
  advised = player.press("a")
  expect advised.contains("It says to loosen spoke 10.")
  expect advised.contains("Careful! Tightening will snap this spoke.")

  undone = player.press("hu")
  expect undone.contains("Undid a quarter turn of spoke 10.")
  expect undone.contains("Careful! Tightening will snap this spoke.")
}

test "the stand counts the faults, and describes the chosen spoke" {
  var player = at_the_stand()
  expect player.press("").contains("Still out of tolerance (!): 7 in wobble.")
  expect player.press(down).contains("Tightening this spoke pulls the rim right and inward (-).")

  player.make("4 +8")
  screen = player.press(down + up)
  expect screen.contains("This spoke has snapped. The rim will bend here on the road.")
  expect screen.contains("(!): 1 in tension, 1 in wobble, 16 in roundness.")
}

test "a rusted spoke won't budge, and trying it takes no time" {
  var player = at_customer(1, 1)
  before = player.app.job
  rusted =
    before.stand.wheel.spokes.find_where(spoke => spoke.condition is :rusted) else panic("no rust")
  expect player.press("j".repeat(rusted)).contains("This spoke is rusted solid.")
  expect player.press(each(left, right)).contains("Spoke {rusted + 1} won't budge.")
  expect player.app.job == before
}

test "the stand doesn't promise that a slack spoke will pull the rim" {
  // Spoke 1 arrives at 97, so twelve turns leave it at 1.
  var player = at_the_stand()
  expect player.press("h".repeat(12)).contains("pulls the rim left and inward")
  expect player.press("h").contains("This spoke is slack.")
  expect player.press("h").contains("Spoke 1 is already slack.")
}

test "all the spokes fit at 80 by 24, however many figures are out" {
  var player = at_customer(19, 2)
  screen = player.press("hhhhhkhhhhhhhhh")
  expect screen.contains("\n  1 L ") and screen.contains("\n>16  R")
  expect screen.contains("11 in tension, 11 in wobble, 10 in roundness.")
}

test "the customer's patience runs out" {
  var player = at_the_stand()
  for _ in 1..player.app.job.patience { _ = player.press("lu") }
  expect player.press("").contains("$8.00 fee, and $2.00 tip within 1 turn")
  expect player.press("ll").contains("$8.00 fee, but too late for a tip")
}

test "with no turns left, the tip is for a wheel that's ridden now" {
  var player = at_the_stand()
  player.make("4 +1, 4 -1, ".repeat(12) + "4 +1, 4 -1")
  expect player.press("").contains("$8.00 fee, and $2.00 tip if ridden now")
  expect player.press("q").contains("Quit and lose today's work?")
}

// Finds out by making the turn on a copy, so it doesn't share a mistake with the warning.
fn Player.would_lose_a_spoke(self, direction: Direction) -> Bool {
  var trial = copy @app
  trial.change_wheel(:turn(direction))
  snap_count(trial.job.stand.wheel) > snap_count(@app.job.stand.wheel)
}

fn expect_warnings(edit player: Player, keys: Str) {
  // A narrow screen wraps the warning.
  said = words(player.press(keys))
  expect said.contains("Tightening will snap") == player.would_lose_a_spoke(:tighten)
  expect said.contains("Loosening will snap") == player.would_lose_a_spoke(:loosen)
}

test "whatever was pressed last, the stand warns of just the turns that would snap a spoke" (
  day: app.Day,
  customer: CustomerIndex,
  choices: [u8; 30],
) {
  set_time_limit(120s)
  var player = Player.new(day, each((80, 24), (48, 14)))
  _ = player.press(ride_untouched.repeat(customer) + enter)

  // Go around the wheel tightening, until most spokes are close to snapping.
  for _ in 0..16 * rim.spoke_count {
    if not player.would_lose_a_spoke(:tighten) { player.app.change_wheel(:turn(:tighten)) }
    player.app.move_by(1)
  }

  keys = [up, down, left, right, "u", "a", "<", ">", "?{escape}"]
  expect_warnings(edit player, "")
  for choice in choices { expect_warnings(edit player, keys[choice % keys.size]) }
}
