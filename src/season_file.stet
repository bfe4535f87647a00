// Reads and writes a season's file. No other module may use files.
import file_changes { Snapshot }
import io
import json
import system
import ./app { App }
import ./saved { Saved }
import ./season { Season }

// Goes on with the season in this file, or starts one from the seed if there's no such file.
pub fn open(file: Path, seed: Int) -> App {
  // A file that's already there is left untouched, since save_new refuses a name that's taken.
  claim never uses files except [files.read, io.save_new]

  found = io.stat(file) else return create(file, seed)
  if found.kind is :folder { fail io.error(file, :is_folder) }

  // A pipe or a device might never end.
  if found.kind is not :file { fail io.error(file, :not_file) }
  contents = io.read(file)
  saved = json.decode_saved<Saved>(contents)
  App { ..App.resume(saved), last_save: saved, own_contents: [contents] }
}

fn create(file: Path, seed: Int) -> App {
  app = App.in_season(Season.new(seed))
  saved = app.saved() else panic("a season has nothing to save")
  contents = json.encode(saved).into_bytes()
  io.save_new(file, contents)
  App { ..app, last_save: saved, own_contents: [contents] }
}

// Returns the full path of a file that exists. If the working folder is removed and put back, a
// relative path still leads into the one that was removed, and no save could ever succeed.
pub fn full_path(file: Path) -> Path { system.any_path(io.real_path(file)) }

// Saves the whole season, if it has changed since that was last tried.
pub fn keep(file: Path, edit app: App) {
  saved = app.saved() else return
  if saved == app.last_save { return }

  app.has_save_failed = false
  save(file, json.encode(saved), edit app.own_contents) catch _ { app.has_save_failed = true }
  app.last_save = saved
}

// Tries once more if the last save failed, and fails if the latest steps are lost.
pub fn close(file: Path, take app: App) {
  if app.has_save_failed and app.saved() is some(saved) {
    save(file, json.encode(saved), edit app.own_contents)
  }
}

// Fails with `changed`, and leaves the file alone, if it holds anything but one of `own`.
fn save(file: Path, contents: [u8], edit own: List<List<u8>>) {
  claim before Snapshot.replace_if_unchanged(seen, _, _, _) {
    if seen.bytes is some(held) { (old own).has(held) }
  }

  claim if succeeds { own.size == 1 and own[0] == contents }

  found = read_own(file, own)
  found.replace_if_unchanged(file, contents) catch e {
    // A save can fail after the file has been replaced. The next mustn't take that for a
    // stranger's.
    if may_hold(file, contents) { own.push_unique(contents) }
    fail e
  }

  own = [contents]
}

// Reads a file that's missing or holds one of `own`, and otherwise fails with `changed`.
fn read_own(file: Path, own: [List<u8>]) -> Snapshot {
  // What has taken its place may be huge, or a pipe that never ends.
  if io.stat(file) is some(stat)
      and (stat.kind is not :file or own.all(contents => contents.size != stat.size)) {
    fail io.error(file, :changed)
  }

  found = file_changes.snapshot(file)
  if found.bytes is some(held) and not own.has(held) { fail io.error(file, :changed) }
  found
}

fn may_hold(file: Path, contents: [u8]) -> Bool {
  found = read_own(file, [contents]) catch e { return e.reason is not :changed }
  found.bytes is not none
}
