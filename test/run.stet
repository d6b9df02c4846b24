// Types into the built program, PROGRAM, on a terminal of its own, and checks what it draws.
//
// Keep this to what only the real program shows. Test whole screens with a ui.Session.
import exec
import file_details
import io
import settings
import tasks
import extra/tui
import /src/app { App }
import /src/career { Career }
import /src/career_file
import /src/rim { Position }
import /src/stand { Move }

// `screen` is a terminal emulator, on which the program's output is played.
type Game { child: exec.Child, screen: tui.Pane }

fn start(command: exec.Command) -> Game {
  options = exec.Start {
    input: :terminal,
    output: :terminal,
    rows: 24,
    columns: 80,
    input_permit: exec.any_input(),
  }

  :started(child) = exec.start(command, options) else panic("it didn't start")
  Game { child, screen: tui.Pane.new(80, 24, 0) }
}

// Types the keys, and waits for the screen to show the text.
fn Game.press(edit self, keys: Str, text: Str) {
  terminal = Exec.stream(@child, :input) else panic("it has no terminal")
  terminal.add(keys.bytes)
  while not @screen.frame(0).text().contains(text) {
    output = tasks.limit_waits(10s, () => terminal.next()) catch _ { none }
    _ = @screen.push(output else panic("it didn't show {text}, but {@screen.frame(0).text()}"))
  }
}

fn Game.quit_by(edit self, key: Str) {
  terminal = Exec.stream(@child, :input) else panic("it has no terminal")
  terminal.add(key.bytes)

  // Read to the end, since it can't end while the terminal's buffer is full.
  while tasks.limit_waits(10s, () => terminal.next()) is not none {}
  if not exec.wait_for_end(@child) is :exited(0) { panic("it didn't end cleanly") }
}

fn play_without_a_career(command: exec.Command) {
  var game = start(command)
  game.press("", "Day 1 ")
  game.press("\r", "Roundness")
  game.press("+", "> 1 L       +1")
  game.press(">", "Tightened 16 spokes.")
  game.press("<", "Loosened 16 spokes.")
  game.press("q", "Quit and lose today's work?")
  game.quit_by("y")
}

fn kill_a_career(command: exec.Command) {
  var game = start(command)
  game.press("", "Savings $0.00")
  game.press("\rjjjllllllll", "PING!")

  second = exec.run(command, timeout: 10s)
  if second.code() != 1 or not second.error.contains("another game is playing") {
    panic("a second game wasn't refused")
  }

  _ = exec.stop(game.child, :kill, 10s)
  var back = start(command)
  back.press("", "4  R snapped")
  back.press("u", "There's no turn that can be undone.")
  back.press("", "within 18 turns")
  back.quit_by("q")
}

// The built game's limits name just FILE, and have to follow it wherever it goes.
fn move_a_career_about(command: exec.Command) {
  io.make_folders("d")
  var game = start(command)
  game.press("", "Savings $0.00")
  game.press("\rjjjhh", "within 24 turns")

  io.save("notes", "hello")
  io.remove("d/c")
  file_details.make_symlink("../notes", "d/c")
  game.press("j", "Not saved")
  if io.read_text("notes") != "hello" { panic("a save replaced another file") }

  io.remove_tree("d")
  game.press("q", "Quit and lose unsaved work?")
  game.press("n", "Not saved")
  io.make_folders("d")
  game.quit_by("q")

  var back = start(command)
  back.press("", "> 5 L")
  back.press("\x08", "> 4  R      -1")
  back.quit_by("q")
}

// The file is within a few hundred moves of its limit. With no spoke, they're all rounds.
fn resume_the_largest_career(command: exec.Command, path: Path, spoke: Position?) {
  var app = App.new(1, Career.new())
  app.go_on()
  var saved = app.snapshot() else panic("it isn't a career")
  saved.waited = 262_000 * if spoke is none { 16 } else { 1 }
  saved.moves = List.filled_by(262_000, index => Move {
    spoke,
    direction: if index % 2 == 0 { :tighten } else { :loosen },
  })

  _ = career_file.create(path, saved)

  var game = start(command)
  game.press("", "too late for a tip")
  game.press("u", "> 1 L       +1")
  game.press("a", "It says to")
  game.quit_by("q")
}

fn main() {
  program = settings.text("PROGRAM") else panic("PROGRAM isn't set")
  play_without_a_career("{program} 1")
  kill_a_career("{program} --career shop")
  move_a_career_about("{program} --career d/c")
  resume_the_largest_career("{program} --career turns", "turns", 0)
  resume_the_largest_career("{program} --career rounds", "rounds", none)
}
