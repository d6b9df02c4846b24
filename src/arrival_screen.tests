// These tests reach an arrival by the game's keys.
import ./player { Player, at_the_stand, enter }

test "a customer arrives with a story and an order" {
  var player = Player.new()
  screen = player.press("")
  for part in ["Customer 1 of 6", "Nell", "I didn't crash it.", "50 kg", "±0.50 mm", "$8.00"] {
    expect screen.contains(part)
  }
}

test "an arrival says how many spokes are rusted" {
  var player = at_the_stand()
  _ = player.ride()
  expect player.press(enter).contains("Rusted 1 spoke\n")
}
