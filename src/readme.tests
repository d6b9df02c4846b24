// This plays the first repair in README.md. If it has to change, so does that page.
import ./player { Player, down, enter, left, right, up }

test "the first repair goes as README.md shows" {
  var player = Player.new(1)
  expect player.press(enter).lines()[2..9].map(line => "{line.trim_end()}") == [
    " Spoke   Turns  Tension          Wobble                  Roundness",
    " < > turn all   47-145 kgf       ±0.50 mm                ±0.50 mm",
    "> 1 L        ·   97  ██████      R 0.28      ┊  │█▌┊      -0.10      ┊ ▐│  ┊",
    "  2  R       ·   97  ██████      R 0.90!     ┊  │███      -0.12      ┊ ▐│  ┊",
    "  3 L        ·   89  █████▌      R 1.40!     ┊  │████▌    -0.08      ┊ ▐│  ┊",
    "  4  R       ·  101  ██████▎     R 1.56!     ┊  │█████    -0.21      ┊ █│  ┊",
    "  5 L        ·   85  █████▎      R 1.34!     ┊  │████▌    -0.03      ┊ ▐│  ┊",
  ]

  _ = player.press(down.repeat(3) + left.repeat(3))
  _ = player.press(down + right.repeat(2))
  expect player.press(up.repeat(2) + right).contains("Ready to ride.")

  _ = player.press(enter)
  for _ in 0..5 {
    player.session.advance(1s)
    _ = player.press("")
  }

  expect player.press("").contains("Paid $8.00 of $8.00, and $2.00 tip")
  expect player.press(enter).contains("Customer 2 of 6 · Takings $10.00")
}
