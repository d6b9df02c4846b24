// These tests open and close the boxes by the game's keys. Quitting is in play.tests.
import ./player { at_the_stand, enter, escape, stand_after }

test "a wheel that isn't ready goes back only after y" {
  var player = at_the_stand()
  expect player.press(enter.repeat(3)).contains("isn't within tolerance")
  expect player.press(each("n", escape)) == stand_after("")
}

test "the help fits the screen, and no spoke turns behind it" {
  var player = at_the_stand()
  screen = player.press("?l")
  expect screen.contains("How to true a wheel") and screen.contains("Esc closes this")
  expect player.press(each("?", enter, escape)) == stand_after("")
}
