// These tests look for the game's figures on a narrow screen.
import ./app
import ./career { Career }
import ./fixtures { career_at }
import ./player { Player, at_the_stand, enter, escape, in_a_career, ride_untouched }
import ./premises { Premises }
import ./reading { words }

const smallest = (47, 24)

test "the stand's limits and the ledger's tips are whole at 47 by 24" {
  var player = Player.new(size: smallest)
  expect player.press(enter).count("±0.50 mm") == 2

  player.make("4 -3, 5 +2, 3 +1, 14 +1")
  ledger = player.press(enter.repeat(3) + ride_untouched.repeat(5))
  expect words(ledger).contains("school 0.45 $8.00 $2.00 ")
  expect words(ledger).contains("wrench 10.27 $0.00 $0.00 ")
}

test "the title line is whole at 47 by 24 after a failed save" {
  var player = Player.new(9999, smallest, Career.new())
  player.is_unsaved = true
  screen = player.press(enter)
  expect screen.contains("Not saved")
    and screen.contains("Day 9999 · Customer 1 of 6 · Savings $0.00")
}

test "the picture needs 80 by 19" {
  (size, has_picture) =
    each(((80, 24), true), ((80, 19), true), ((79, 24), false), ((80, 18), false))
  var player = Player.new(size: size)
  expect player.press("").contains("from the side") == has_picture
}

test "narrowing the screen takes away the gauges, and widening it puts everything back" {
  var player = at_the_stand()
  player.make("4 -2")
  wide = player.press("a")
  player.session.resize(smallest)
  narrow = player.press("")
  expect wide.contains("█") and not narrow.contains("█")
  expect words(narrow).contains("It says to loosen spoke 2.") and narrow.contains("within 19 turns")

  player.session.resize((80, 24))
  expect player.press("") == wide
}

const page_down = "\x1b[6~"

test "on a narrow screen the help begins with its figures, and the rest scrolls" {
  var player = in_a_career(), visitor = Player.new()
  expect not player.press("?").contains("PgDn") and not visitor.press("?").contains("PgDn")

  player.session.resize(smallest)
  help = player.press("{escape}?")
  expect help.lines()[1].contains("Advice costs 5 turns and $1.00.")
  expect help.lines()[2].contains("A spoke snaps above 160. PgDn scrolls.")
  expect not help.contains("Esc closes this")
  expect player.press(page_down.repeat(2)).contains("Esc closes this")

  visitor.session.resize(smallest)
  expect visitor.press("{escape}?").lines()[1].contains("Advice costs 5 turns.")
}

// Returns the numbers with their signs and marks, and the units and arrows.
fn figures(text: Str) -> List<Text> {
  var plain = words(text)
  for gauge in "█▉▊▋▌▍▎▏▐│┃┊".chars { plain = plain.replace("{gauge}", " ") }

  plain.words().list().filter_map(word => {
    is_figure = word.bytes.any(byte => byte.is_digit()) or ["mm", "kg", "kgf", "↑", "↓"].has(word)
    if is_figure { some("{word.trim_chars(punctuation)}") } else { none }
  })
}

const punctuation = ascii_set(".,")

// Returns the figures in each row of the table of spokes, and all the others.
fn read(screen: Str) -> (List<List<Text>>, List<Text>) {
  var rows = List<List<Text>>(), others = List<Text>()
  for line in screen.lines() {
    if line.first_bytes(6).last_bytes(3) is " L " | "  R" {
      rows.push(figures(line))
    } else {
      others.append(figures(line))
    }
  }

  (rows, others.sorted())
}

// The same game on a screen with room to spare says what the figures are.
fn expect_whole_figures(edit player: Player, keys: Str) {
  screen = player.press(keys)
  var roomy = Player.of(player.app, (160, 60))
  (all_rows, all_others) = read(roomy.press(""))
  (rows, others) = read(screen)
  expect others == all_others and screen.contains("Not saved") == player.is_unsaved

  // The table may scroll.
  expect rows.all(row => all_rows.has(row))
  expect all_rows.is_empty() or rows.has(all_rows[player.app.selected])
}

type Columns = Int where 47 <= it <= 84
type Rows = Int where 24 <= it <= 27

// A day's pay takes the most to just under $100,000.00.
const savings_to_try = [0, 35, 19_999, 59_999, 119_999, 9_950_000]

type Work = untouched | trued | meddled([u8; 4])

// The longer ones snap spokes, and leave many slack or tight.
const moves: List<Text> = ["j", "k", "l", "h", "u", "a", "<", ">"]
  + [">".repeat(20), "<".repeat(12), "l".repeat(9), "h".repeat(14)]

test "every figure of a day is whole at 47 by 24 or larger" (
  size: (Columns, Rows),
  day: app.Day,
  premises: Premises?,
  wealth: u8,
  is_unsaved: Bool,
  jobs: [Work; 6],
) {
  set_time_limit(120s)
  career = premises.map(place => career_at(place, savings_to_try[wealth % savings_to_try.size]))
  var player = Player.new(day, size, career)
  player.is_unsaved = is_unsaved and career is not none
  for work in jobs {
    expect_whole_figures(edit player, "")
    expect_whole_figures(edit player, enter)
    match work {
      :untouched => {}
      :trued => player.true_the_wheel()
      :meddled(choices) => for choice in choices {
        expect_whole_figures(edit player, moves[choice % moves.size])
      }
    }

    expect_whole_figures(edit player, "{enter}y")
    expect_whole_figures(edit player, enter)
    _ = player.press(enter)
  }

  expect_whole_figures(edit player, "")
  expect_whole_figures(edit player, "b")
}

// These fill the most rows, with the longest title.
test "the fullest settlements and closing screens keep their figures" {
  career = career_at(:workshop, each(119_999, 9_950_000))
  var player = Player.new(9999, each(smallest, (80, 24)), career)
  _ = player.press(enter + "<".repeat(each(0, 9, 12)) + "lllllllj".repeat(each(0, 4, 8)))
  player.is_unsaved = true
  expect_whole_figures(edit player, "{enter}y{enter}")

  _ = player.press(enter + ride_untouched.repeat(5))
  expect_whole_figures(edit player, "b")
}

test "the help opens with all its figures, and every box leaves the warning whole" {
  var player = Player.new(9999, (each(47..=80), 24), career_at(:roadside, 9_999_999))
  var roomy = Player.of(player.app)
  player.is_unsaved = true
  expect_whole_figures(edit player, enter)
  help = player.press("?")
  expect Set.of(figures(help)) == Set.of(figures(roomy.press("?"))) and help.contains("Not saved")
  for box in [enter, "q"] {
    screen = player.press(escape + box)
    expect screen.contains("Not saved") and screen.contains("Savings $99,999.99")
  }
}
