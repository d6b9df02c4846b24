// These tests run whole games side by side, on a simulated machine with a disk.
import file_details
import io
import extra/tui
import server/scenarios {
  HostProcess, becomes_true, main_host, read_file_bytes, start_command, write_file,
}
import ./fixtures { write_in_place }
import ./main
import ./player { down, ride_untouched }

fn screen(game: HostProcess) -> Text {
  var pane = tui.Pane.new(80, 24, 0)
  _ = pane.push(game.terminal_output().bytes)
  pane.frame(0).text()
}

// Types the keys, and waits for the screen to show the text.
fn press(game: HostProcess, keys: Str, expected: Str) {
  game.type_text(keys)
  expect becomes_true(5s, () => screen(game).contains(expected))
}

fn start(arguments: Str = "--career shop") -> HostProcess {
  game = start_command(arguments, has_terminal: true)
  press(game, "", "Savings")
  game
}

fn quit(game: HostProcess) {
  game.type_text("q")
  expect game.wait_for_exit(5s) == 0
}

fn expect_refusal(arguments: Str, reason: Str) {
  before = read_file_bytes("shop")
  result = scenarios.run_command(arguments)
  expect result.exit_code == 1 and result.stderr.contains(reason) and result.stdout == ""
  expect read_file_bytes("shop") == before
}

test "q quits a career at once, and I come back to the same screen" with scenarios {
  scenarios.run(main.main, autostart: false, () => {
    game = start()
    press(game, "\rjjjhhkla", "It says to loosen spoke 2.")
    left = screen(game)
    quit(game)
    expect left.contains("Day 1 ") and screen(start()) == left
  })
}

test "a snap that has been shown survives a kill or a power cut" with scenarios {
  scenarios.run(main.main, autostart: false, () => {
    game = start()
    press(game, "\rjjjllllllll", "PING!")
    if each(true, false) { game.signal(:kill) } else { main_host().power_loss() }
    _ = game.wait_for_exit(5s)

    back = start()
    press(back, "u", "There's no turn that can be undone.")
    expect screen(back).contains("4  R snapped") and screen(back).contains("within 18 turns")
  })
}

test "Ctrl-C during a ride comes back to its settlement, which is paid once" with scenarios {
  scenarios.run(main.main, autostart: false, () => {
    game = start()
    press(game, "\rjjjhhhjllkkl{"j".repeat(11)}l\r", "Enter skip")
    game.type_text("\x03")
    expect game.wait_for_exit(5s) == 130

    back = start()
    expect screen(back).contains("Paid $8.00 of $8.00, and $2.00 tip")
    press(back, "\r", "Customer 2 of 6 · Savings $10.00")
    quit(back)
    expect screen(start()).contains("Customer 2 of 6 · Savings $10.00")
  })
}

test "after a save fails, every screen says so and q asks, until one works" with scenarios {
  scenarios.run(main.main, autostart: false, () => {
    game = start()
    main_host().edit_disk(disk => disk.free_bytes = 0)
    for (keys, part) in [
      ("\r", "Roundness"),
      ("?", "How to true a wheel"),
      ("q", "Quit and lose unsaved work?"),
      ("n\r", "Ride it anyway?"),
      ("y", "Enter skip"),
      ("\r", "Paid"),
      ("\r", "Osei"),
      (ride_untouched.repeat(5), "You took"),
    ] {
      press(game, keys, part)
      expect screen(game).contains("Not saved")
    }

    main_host().edit_disk(disk => disk.free_bytes = 1_000_000)
    press(game, "\r", "Day 2 ")
    expect not screen(game).contains("Not saved")
    quit(game)
    expect screen(start()).contains("Day 2 ")
  })
}

test "quitting with unsaved work leaves the last save" with scenarios {
  scenarios.run(main.main, autostart: false, () => {
    game = start()
    press(game, "\rl", "> 1 L       +1")
    main_host().edit_disk(disk => disk.free_bytes = 0)
    press(game, "lq", "Quit and lose unsaved work?")
    game.type_text("y")
    expect game.wait_for_exit(5s) == 0 and screen(start()).contains("> 1 L       +1")
  })
}

test "a file that can't be played is refused, and left as it was" with scenarios {
  scenarios.run(main.main, autostart: false, () => {
    game = start()
    expect_refusal("--career shop", "another game is playing")
    press(game, "\r", "Roundness")
    expect_refusal("--career shop", "another game is playing")
    quit(game)
    expect_refusal("--career shop 5", "DAY")
    expect_refusal("--career nowhere/shop", "no such file or folder")
    expect_refusal("--career new/", "folder")
    expect read_file_bytes("new") is none

    good = read_file_bytes("shop") else panic("it wasn't saved")
    write_file("shop", good[..good.size / 2])
    expect_refusal("--career shop", "cut short")
    write_file("shop", "hello")
    expect_refusal("--career shop", "isn't a career")
    write_file("shop", "")
    expect_refusal("--career shop", "empty")
  })
}

test "a new career starts on DAY, beside another that's being played" with scenarios {
  scenarios.run(main.main, autostart: false, () => {
    _other = start("--career other")
    quit(start("--career shop 9999"))
    expect screen(start()).contains("Day 9999 · Customer 1 of 6 · Savings $0.00")
  })
}

const quit_question = "Quit and lose unsaved work?"

test "a file that's put in my career's place is left as it is" with scenarios {
  scenarios.run(main.main, autostart: false, () => {
    quit(start("--career other 7"))
    game = start()
    press(game, "\r", "Roundness")
    (is_career, is_moved) = (each(true, false), each(true, false))
    if not is_career { write_file("other", "hello") }
    other = io.read("other")
    if is_moved { io.rename("other", "shop") } else { write_in_place("shop", other) }

    press(game, down, "Not saved")
    expect io.read("shop") == other
    press(game, "q", quit_question)
    game.type_text("y")
    expect game.wait_for_exit(5s) == 0 and io.read("shop") == other
    if is_career {
      expect screen(start()).contains("Day 7 ")
    } else {
      expect_refusal("--career shop", "isn't a career")
    }
  })
}

fn point_link_at(target: Path) {
  io.remove("current")
  file_details.make_symlink(target, "current")
}

test "a link that's pointed at another career saves nothing until it's pointed back"
    with scenarios {
  scenarios.run(main.main, autostart: false, () => {
    quit(start("--career one 5"))
    quit(start("--career two 7"))
    two = io.read("two")
    point_link_at("one")
    game = start("--career current")
    press(game, "\r", "Roundness")

    point_link_at("two")
    press(game, down, "Not saved")
    expect io.read("two") == two
    expect_refusal("--career one", "another game is playing")
    quit(start("--career two"))

    point_link_at("one")
    press(game, down, "> 3 L")
    expect not screen(game).contains("Not saved")
    quit(game)
    back = screen(start("--career one"))
    expect back.contains("Day 5 ") and back.contains("> 3 L") and io.read("two") == two
    expect file_details.link_target("current") succeeds
  })
}

test "a file that arrives while a save waits for a slow disk is left as it is" with scenarios {
  scenarios.run(main.main, autostart: false, () => {
    game = start()
    scenarios.set_disk_fault(:slow(2s))
    game.type_text("\r")
    scenarios.wait(1s)
    write_file("shop", "hello")
    scenarios.set_disk_fault(:ok)
    press(game, "", "Not saved")
    expect io.read_text("shop") == "hello"
  })
}

fn expect_two_turns_to_undo(arguments: Str) {
  back = start(arguments)
  expect screen(back).contains("> 4  R      -2   85") and screen(back).contains("within 24 turns")
  press(back, "uu", "> 4  R       ·  101")
}

test "q puts back a file that was removed, and quits at once" with scenarios {
  scenarios.run(main.main, autostart: false, () => {
    game = start()
    press(game, "\rjjjhh", "within 24 turns")
    io.remove("shop")
    quit(game)
    expect_two_turns_to_undo("--career shop")
  })
}

test "q asks if it can't put the file back, and tries again the next time" with scenarios {
  scenarios.run(main.main, autostart: false, () => {
    io.make_folders("d")
    game = start("--career d/c")
    press(game, "\rjjjhh", "within 24 turns")
    io.remove_tree("d")
    press(game, "q", quit_question)
    game.type_text("n")
    expect becomes_true(5s, () => not screen(game).contains(quit_question))
    expect screen(game).contains("Not saved")

    io.make_folders("d")
    quit(game)
    expect_two_turns_to_undo("--career d/c")
  })
}

test "q saves from inside a box, and asks only while a folder is in the file's place"
    with scenarios {
  scenarios.run(main.main, autostart: false, () => {
    game = start()
    press(game, "\rjjjhh", "within 24 turns")
    io.remove("shop")
    io.make_folders("shop")
    press(game, "?", "How to true a wheel")
    press(game, "q", quit_question)
    expect screen(game).contains("Not saved") and not screen(game).contains("How to true a wheel")
    expect io.list_names("shop").is_empty()

    game.type_text("n")
    io.remove("shop")
    press(game, "\r", "Ride it anyway?")
    quit(game)

    back = screen(start())
    expect back.contains("> 4  R      -2   85") and back.contains("within 24 turns")
    expect not back.contains("Ride it anyway?")
  })
}

type Event =
  | turn
  | move
  | advice
  | remove_file
  | replace_file
  | remove_folder
  | make_folder
  | fill_disk
  | free_disk

fn happen(game: HostProcess, event: Event) {
  match event {
    :turn => game.type_text("h")
    :move => game.type_text(down)
    :advice => game.type_text("a")
    :remove_file => io.remove("d/c")
    :replace_file => if io.exists("d") { write_file("d/c", "hello") }
    :remove_folder => io.remove_tree("d")
    :make_folder => io.make_folders("d")
    :fill_disk => main_host().edit_disk(disk => disk.free_bytes = 0)
    :free_disk => main_host().edit_disk(disk => disk.free_bytes = 1_000_000)
  }

  scenarios.wait(1s)
}

test "whatever has happened, q asks only if it can't save, and otherwise loses nothing" (
  events: List<Event>,
  is_in_help: Bool,
) with scenarios {
  set_time_limit(120s)
  scenarios.run(main.main, autostart: false, () => {
    io.make_folders("d")
    game = start("--career d/c")
    press(game, "\r", "Roundness")
    for event in events.first_items(8) { happen(game, event) }

    left = screen(game).replace("Not saved", "         ")
    is_full = main_host().edit_disk(disk => disk.free_bytes < 1000)
    can_save = io.exists("d") and not is_full and read_file_bytes("d/c") != copy "hello".bytes
    game.type_text(if is_in_help { "?q" } else { "q" })
    if game.wait_for_exit(5s) is some(code) {
      expect code == 0 and read_file_bytes("d/c") is not none
      expect screen(start("--career d/c")) == left
    } else {
      expect not can_save
      expect screen(game).contains(quit_question) and screen(game).contains("Not saved")
    }
  })
}

test "q needs no save while the file holds the career as it stands" with scenarios {
  scenarios.run(main.main, autostart: false, () => {
    game = start()
    press(game, "\r", "Roundness")
    main_host().edit_disk(disk => disk.free_bytes = 0)
    if each(true, false) { press(game, "jk", "Not saved") }
    quit(game)
  })
}
