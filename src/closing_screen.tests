// These tests play whole days by the game's keys. career.tests has the buying of premises.
import ./customers
import ./player { Player, at_the_stand, enter, ride_untouched }
import ./rim

test "after six customers the stand closes, and opens again the next day" {
  (day, next_day) = each((1, 2), (9999, 1))
  var player = Player.new(day)
  expect player.press(ride_untouched.repeat(6)).contains("You took $0.00 of a possible $150.00")
  expect player.press(enter).contains("Day {next_day} · Customer 1 of 6")
}

test "the ledger has each customer's runout, pay and tip" {
  var player = at_the_stand()
  _ = player.press("jjjhhjl")
  _ = player.ride()
  _ = player.press("{enter}{enter}")
  player.true_the_wheel()
  trued = look.millimeters(rim.runout(player.app.job.stand.wheel.shape()))
  _ = player.ride()
  screen = player.press(enter + ride_untouched.repeat(4))
  expect screen.lines()[4..13] == [
    "Customer                Worst mm     Paid      Tip",
    "Nell, late for school       0.96    $4.35    $0.00",
    "Osei, the mail carrier      {trued}   $12.00    $3.00",
    "Marta, the baker            2.22    $0.00    $0.00",
    "Finn, who owns a wrench    10.27    $0.00    $0.00",
    "Old Tam, from the farm      1.09    $0.00    $0.00",
    "Ines, leading the race      2.09    $0.00    $0.00",
    "",
    "You took $19.35 of a possible $150.00.",
  ]
}

test "my reputation goes by my share of what the day could have paid" {
  (perfect, takings, reputation) = each(
    ((0, 1), "$25.00", "The bus company sends its thanks."),
    ((0, 2), "$45.00", "You can follow your customers by their wavy tracks."),
    ((0, 4), "$100.00", "An honest day's work. Most of them will get home."),
    ((1, 5), "$140.00", "Word is getting around: there's a real wheelwright on this road."),
  )
  (first, last) = perfect
  var player = Player.new()
  for index in 0..6 {
    if first <= index <= last { player.serve_perfectly() } else { _ = player.press(ride_untouched) }
  }

  screen = player.press("")
  expect screen.contains("You took {takings} of a possible $150.00.")
    and screen.contains(reputation)
}

test "a perfect day takes all that's possible" {
  var player = Player.new()
  for _ in customers.all {
    _ = player.press(enter)
    player.true_the_wheel()
    _ = player.ride()
    _ = player.press(enter)
  }

  screen = player.press("")
  expect screen.contains("You took $150.00 of a possible $150.00.")
  expect screen.contains("just to watch you work")
}
