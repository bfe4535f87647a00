// Reads and writes a season's file. No other module may use files.
import io
import json
import system
import ./app { App }
import ./saved { Saved }
import ./season { Season }

// Goes on with the season in this file, or starts one from the seed if there's no such file.
pub fn open(file: Path, seed: Int) -> App {
  // A file that's already there is left untouched, since save_new refuses a name that's taken.
  claim never uses files except [files.read, io.save_new]

  found = io.stat(file) else return create(file, seed)

  // A pipe or a device might never end.
  if found.kind is not :file { fail io.error(file, :not_file) }
  saved = json.decode_saved<Saved>(io.read(file))
  App { ..App.resume(saved), last_save: saved }
}

fn create(file: Path, seed: Int) -> App {
  app = App.in_season(Season.new(seed))
  saved = app.saved() else panic("a season has nothing to save")
  io.save_new(file, json.encode(saved))
  App { ..app, last_save: saved }
}

// Returns the full path of a file that exists. If the working folder is removed and put back, a
// relative path still leads into the one that was removed, and no save could ever succeed.
pub fn full_path(file: Path) -> Path { system.any_path(io.real_path(file)) }

// Saves the whole season, if it has changed since that was last tried.
pub fn keep(file: Path, edit app: App) {
  saved = app.saved() else return
  if saved == app.last_save { return }

  app.has_save_failed = false
  io.save(file, json.encode(saved)) catch _ { app.has_save_failed = true }
  app.last_save = saved
}
