// These tests look for the game's figures on a narrow screen.
import extra/term_ui as ui
import ./app { App }
import ./career { Career }
import ./player { Player, enter }

const smallest = (47, 24)

test "the stand's limits and the ledger's tips are whole at 47 by 24" {
  var player = Player.new(size: smallest)
  expect player.press(enter).count("±0.50 mm") == 2

  player.make("4 -3, 5 +2, 3 +1, 14 +1")
  ledger = player.press(enter.repeat(3) + "{enter}{enter}y{enter}{enter}".repeat(5))
  words = ledger.replace("\n", " ").words().list().join(" ")
  expect words.contains("school 0.45 $8.00 $2.00 ") and words.contains("wrench 10.27 $0.00 $0.00 ")
}

test "the title line is whole at 47 by 24 after a failed save" {
  var player = Player { app: App.new(9999, Career.new()), session: ui.Session.new(smallest) }
  player.app.is_unsaved = true
  screen = player.press(enter)
  expect screen.contains("Not saved")
    and screen.contains("Day 9999 · Customer 1 of 6 · Savings $0.00")
}
