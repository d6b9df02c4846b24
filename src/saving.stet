// Decides when a career is saved, and remembers whether that worked.
import ./app { App, Snapshot }
import ./career_file { CareerFile }

pub type Saver {
  file: CareerFile,
  last_tried: Snapshot,
  // Whether the last save failed.
  pub readonly is_unsaved: Bool = false,
}

// `file` already holds the career that `app` has.
pub fn Saver.new(take file: CareerFile, app: App) -> Saver {
  Saver { file, last_tried: snapshot_of(app) }
}

// Saves the career if it has changed since the last try. Quitting goes by what's in the file
// instead, since the last try may have failed, or the file may have been removed since.
pub fn Saver.save(edit self, app: App, is_quitting: Bool) {
  snapshot = snapshot_of(app)
  if snapshot == @last_tried and not is_quitting { return }

  @is_unsaved = {
    if is_quitting { @file.save_if_needed(snapshot) } else { @file.save(snapshot) }
    false
  } catch _ {
    true
  }

  @last_tried = snapshot
}

fn snapshot_of(app: App) -> Snapshot { app.snapshot() else panic("only a career is saved") }
