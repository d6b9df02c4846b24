// Each screen has its own tests. This one goes through them all.
import ./player { Player }

test "any keys can be pressed on a screen of any size" (choices: List<u8>, columns: u8, rows: u8) {
  var player = Player.new(size: (Int(columns), Int(rows) % 50))
  _ = player.press("")
  for choice in choices.first_items(60) {
    events = player.session.active_events()
    player.session.send_event(events[choice % events.size])
    player.session.advance(1s)
    expect player.press("") succeeds
  }
}
