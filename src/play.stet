// One pass of the game, which shows the screen and takes a key, saves a career, and answers q.
//
// Another pass follows any that takes a key, and only the last is painted. So a change is saved
// before it's shown.
import extra/term_ui as ui
import ./app { App }
import ./saving { Saver }
import ./view

pub fn with_saving(edit app: App, edit saver: Saver) {
  is_quitting = view.show(edit app, saver.is_unsaved)
  saver.save(app, is_quitting)
  if is_quitting { quit_or_ask(edit app, saver.is_unsaved) }
}

// This is the plain game. Tests play careers by it too, and say whether a save has failed.
pub fn without_saving(edit app: App, is_unsaved: Bool = false) {
  is_quitting = view.show(edit app, is_unsaved)
  if is_quitting { quit_or_ask(edit app, is_unsaved) }
}

// The question takes the place of any box that's open.
fn quit_or_ask(edit app: App, is_unsaved: Bool) {
  if has_work_to_lose(app, is_unsaved) { app.dialog = :confirm_quit } else { ui.quit() }
}

fn has_work_to_lose(app: App, is_unsaved: Bool) -> Bool {
  if app.career is not none { return is_unsaved }

  match app.scene {
    :arrival => not app.payments.is_empty()
    :stand | :ride(_) => true
    :closing => false
  }
}
