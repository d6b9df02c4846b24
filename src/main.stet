// True the Wheel: takes over the terminal, and runs the game until the player quits.
import cli
import io
import screen_io { ScreenIo }
import terminal
import extra/term_ui as ui
import ./app { App, Day, last_day }
import ./career { Career }
import ./career_file { CareerFile, Problem }
import ./play
import ./saving { Saver }

// True bent bicycle wheels at a roadside stand, a quarter turn at a time.
data Options {
  day: Day?,          // play this day's wheels, instead of a day picked at random
  career: cli.File?,  // play the career that's saved in FILE, or start one there, on DAY or day 1
}

Options is cli.Cli { day as "DAY", career as "--career FILE" }

// How long the program has to finish after a signal such as SIGTERM.
const time_to_stop = 5s

// Takes over the terminal, runs the game until it ends, and then puts the terminal back.
fn run_on_screen(edit app: App, edit saver: Saver?) -> ui.Ending {
  (ending, received) = terminal.full_screen(time_to_stop, screen => with ScreenIo = screen.io() {
    if edit saver is some(career_saver) {
      // `ui.run` would have to copy the file along with the game.
      ui.run_without_undo((edit provider) => with ui.View = edit provider {
        play.with_saving(edit app, edit career_saver)
      })
    } else {
      ui.run(edit app, (edit draft, edit provider) => with ui.View = edit provider {
        play.without_saving(edit draft)
      })
    }
  })

  // If a signal stopped the program, it exits by that signal once main has returned.
  if received is some(signal) { Signals.exit_with_signal(signal) }
  ending
}

fn start_career(path: Path, day: Day?) -> (CareerFile, App) {
  if io.stat(path) is not none {
    if day is not none { fail Problem.already_begun }
    return career_file.open(path)
  }

  app = App.new(day else 1, Career.new())
  (career_file.create(path, app.snapshot() else panic("a career has a snapshot")), app)
}

pub fn main() -> u8 {
  options = cli.read<Options>("true-the-wheel") catch e { return cli.report(e) }
  var (saver, app): (Saver?, App) = if options.career is some(career) {
    (file, resumed) = start_career(career.path(), options.day) catch e {
      return match e {
        Problem(problem) => io.report(1, "true-the-wheel: {career}: {problem.message}")
        io.Error(reason) => io.report(1, "true-the-wheel: {reason}")
      }
    }

    (Saver.new(file, resumed), resumed)
  } else {
    (none, App.new(options.day else (1 + Random.below(last_day))))
  }

  ending = run_on_screen(edit app, edit saver) catch e {
    return io.report(1, "true-the-wheel: can't use the terminal: {e}")
  }

  match ending {
    :quit => 0
    :interrupted => 130  // as a shell reports Ctrl-C
  }
}
