// Chooses the screen for the scene, and handles the keys that work on every screen.
import extra/term_ui as ui
import ./app { App }
import ./arrival_screen
import ./closing_screen
import ./customers
import ./dialogs
import ./layout { Layout }
import ./look
import ./ride_screen
import ./stand_screen

// Returns whether q was pressed, which play.stet answers.
pub fn show(edit app: App, is_unsaved: Bool) -> Bool {
  var is_quit_pressed = false
  ui.with_size((columns, _) => {
    layout = Layout.for_width(columns)
    title_line(app, is_unsaved, columns)
    match app.scene {
      :arrival => arrival_screen.show(app.job, app.career, layout)
      :stand => stand_screen.show(edit app, layout)
      :ride(legs_ridden) => ride_screen.show(edit app, legs_ridden, layout)
      :closing => closing_screen.show(edit app, layout)
    }

    if ui.is_pressed(:enter) { app.go_on() }
    if ui.is_pressed(:char('?')) { app.dialog = :help }
    is_quit_pressed = match app.dialog {
      some(dialog) => dialogs.show(edit app, dialog, is_unsaved, layout)
      none => ui.is_pressed(:char('q'))
    }
  })

  is_quit_pressed
}

fn title_line(app: App, is_unsaved: Bool, columns: Size) {
  progress = if app.scene is :closing {
    "Closed"
  } else {
    "Customer {app.payments.size + 1} of {customers.all.size}"
  }

  money = if app.career is some(career) {
    "Savings {look.money(career.savings)}"
  } else {
    "Takings {look.money(app.takings())}"
  }

  status = "Day {app.day} · {progress} · {money}"

  // The name may shrink to one column and its gap. If that isn't enough, the status gets a row of
  // its own.
  warning_width = if is_unsaved { look.unsaved_warning.size + 1 } else { 0 }
  is_one_row = 2 + warning_width + status.char_count() <= columns
  ui.column(() => {
    ui.row(gap: 1, () => {
      ui.label("TRUE THE WHEEL", style: look.accent, width: :fill)
      if is_unsaved { ui.label(look.unsaved_warning, style: look.alarm) }
      if is_one_row { ui.label(status, style: look.faint) }
    })

    if not is_one_row { ui.label(status, style: look.faint) }
  })
}
