// The title and the keys that frame the screen.
import extra/term_ui as ui
import ./app { App }
import ./look
import ./stand_screen

pub fn show(edit app: App) {
  title_line(app)
  stand_screen.show(edit app)
  ui.text("↑↓ spoke  ← loosen  → tighten  u undo  q quit", style: look.faint)
  if ui.is_pressed(:char('q')) { ui.quit() }
}

fn title_line(app: App) {
  ui.row(gap: 1, () => {
    ui.label("TRUE THE WHEEL", style: look.accent, width: :fill)
    ui.label("Day {app.day}", style: look.faint)
  })
}
