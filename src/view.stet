// Chooses the screen for the scene, and handles the keys that work on every screen.
import extra/term_ui as ui
import ./app { App }
import ./customers
import ./dialogs
import ./look
import ./roadside_screens
import ./stand_screen

// Returns whether q was pressed, which play.stet answers.
pub fn show(edit app: App, is_unsaved: Bool) -> Bool {
  title_line(app, is_unsaved)
  match app.scene {
    :arrival => roadside_screens.show_arrival(app.job, app.career)
    :stand => stand_screen.show(edit app)
    :ride(legs_ridden) => roadside_screens.show_ride(edit app, legs_ridden)
    :closing => roadside_screens.show_closing(edit app)
  }

  if ui.is_pressed(:enter) { app.go_on() }
  if ui.is_pressed(:char('?')) { app.dialog = :help }
  match app.dialog {
    some(dialog) => dialogs.show(edit app, dialog, is_unsaved)
    none => ui.is_pressed(:char('q'))
  }
}

fn title_line(app: App, is_unsaved: Bool) {
  progress = if app.scene is :closing {
    "Closed"
  } else {
    "Customer {app.payments.size + 1} of {customers.all.size}"
  }

  money = if app.career is some(career) {
    "Savings {look.money(career.savings)}"
  } else {
    "Takings {look.money(app.takings())}"
  }

  status = "Day {app.day} · {progress} · {money}"
  warning = "Not saved"

  // The name may shrink to one column. If that isn't enough, the status gets a row of its own.
  needed = 2 + status.char_count() + if is_unsaved { warning.size + 1 } else { 0 }
  ui.with_size(height: :fit, (columns, _) => {
    is_one_row = columns >= min(needed, look.full_width)
    ui.row(gap: 1, () => {
      ui.label("TRUE THE WHEEL", style: look.accent, width: :fill)
      if is_unsaved { ui.label(warning, style: look.alarm) }
      if is_one_row { ui.label(status, style: look.faint) }
    })

    if not is_one_row { ui.label(status, style: look.faint) }
  })
}
