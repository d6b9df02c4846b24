// These tests quit a plain game by its keys. saving.tests has what q does in a career.
import ./player {
  Player, at_the_stand, down, enter, escape, left, ride_untouched, right, stand_after, up,
}

const quit_question = "Quit and lose today's work?"

test "q asks first, and going back loses nothing" {
  var player = at_the_stand()
  before = player.press("lha")
  expect player.press("q").contains(quit_question)
  for key in [right, "u", "a", enter, "q", "?"] { expect player.press(key).contains(quit_question) }

  expect player.press(each("n", escape)) == before and not player.session.has_quit()
  expect player.press("uu").contains("Undid a quarter turn of spoke 1.")
}

test "advice is still showing after the question, and y quits" {
  var player = at_the_stand()
  expect player.press("aq{right}ua{enter}q").contains(quit_question)
  screen = player.press("n")
  for part in ["It says to loosen spoke 4.", "> 4  R", "within 21 turns"] {
    expect screen.contains(part)
  }

  expect player.app.job.stand.history.is_empty() and not player.session.has_quit()
  _ = player.press("qy")
  expect player.session.has_quit()
}

test "q closes a box and asks the same question" {
  var player = at_the_stand()
  box = each("?", enter)
  expect player.press("{box}q") == stand_after("q") and not player.session.has_quit()
  expect player.press("n") == stand_after("")

  _ = player.press("{box}qy")
  expect player.session.has_quit() and player.app.scene is :stand
}

test "q asks during a ride, at a settlement and at a later arrival" {
  var player = at_the_stand()
  _ = player.press("{enter}y" + enter.repeat(each(0, 1, 2)))
  expect player.press("q").contains(quit_question) and not player.session.has_quit()
}

test "with nothing to lose, q quits at once, even from the help" {
  var player = Player.new()
  day = ride_untouched.repeat(6)
  _ = player.press(each("", day, day + enter))
  _ = player.press(each("q", "?q"))
  expect player.session.has_quit()
}

test "no single key ends a day that's begun, on any screen or in any box" {
  set_time_limit(120s)
  day = ride_untouched.repeat(6)
  played = each(0..=day.size)
  has_begun = 0 < played < day.size
  var start = Player.new()
  is_asking = start.press(day[..played] + each("", "?", "q")).contains(quit_question)

  // This is every ASCII key but Ctrl-C, and the arrows.
  characters = List.filled_by(128, code => "{Char(u8(code))}").filter(key => key != "\x03")
  for key in characters + [up, down, left, right] {
    var player = Player.of(start.app)
    screen = player.press(key)
    expect player.session.has_quit()
      == if is_asking { key == "y" } else { key == "q" and not has_begun }
    if has_begun {
      expect player.app.day == 1 and player.app.payments.size >= start.app.payments.size
    }

    if is_asking and not ["y", "n", escape].has(key) {
      expect screen.contains(quit_question) and player.app == start.app
    }
  }
}
