// Reads and writes a season's file. No other module may use files.
import file_changes { Snapshot }
import io
import json
import system { FsError }
import ./app { App, IllegalStep }
import ./saved { Saved }
import ./season { Season }

// All that's known about saving. It lasts for the whole run, through each new firing and new
// season, since they all go into the one file.
pub type SeasonFile {
  path: Path,
  // What the latest save tried to write, or what the file was opened with.
  latest: Saved,
  // Whether that save failed, so that the file may lack some steps.
  pub readonly is_behind: Bool = false,
  // What a save may replace: the bytes that this game last read from the file or wrote there.
  // There's more than one only after a save that failed, but may have reached the file.
  own_contents: List<List<u8>>,
}

pub type Problem =
  | cannot_open(FsError)
  | not_a_season(json.Error)
  | illegal_step(Int)
  | not_saved(FsError)

// `file` is the path that the player gave.
pub fn Problem.message(self, file: Path) -> LogLine {
  name = file.display()
  match self {
    :cannot_open(reason) => "kiln: can't read or create {name}: {reason}"
    :not_a_season(mistake) => "kiln: {name} doesn't hold a season: {mistake}"
    :illegal_step(number) => "kiln: {name} breaks the rules at step {number}"
    :not_saved(reason) => {
      why: LogLine = if reason is :changed { "it was changed during play" } else { "{reason}" }
      "kiln: the latest steps weren't saved in {name}: {why}"
    }
  }
}

// Goes on with the season in this file, or starts one from the seed if there's no such file.
pub fn open(file: Path, seed: Int) -> (App, SeasonFile) {
  // A file that's already there is left untouched, since save_new refuses a name that's taken.
  claim never uses files except [files.read, io.save_new]

  {
    (app, contents) = read_or_create(file, seed)
    (app, SeasonFile { path: full_path(file), latest: to_save(app), own_contents: [contents] })
  } catch e {
    fail match e {
      io.Error(failure) => Problem.cannot_open(failure.reason)
      json.Error(mistake) => Problem.not_a_season(mistake)
      IllegalStep(step) => Problem.illegal_step(step.number)
    }
  }
}

// Returns the season, and the bytes that the file now holds.
fn read_or_create(file: Path, seed: Int) -> (App, List<u8>) {
  found = io.stat(file) else return create(file, seed)
  if found.kind is :folder { fail io.error(file, :is_folder) }

  // A pipe or a device might never end.
  if found.kind is not :file { fail io.error(file, :not_file) }
  contents = io.read(file)
  (App.resume(json.decode_saved<Saved>(contents)), contents)
}

fn create(file: Path, seed: Int) -> (App, List<u8>) {
  app = App.in_season(Season.new(seed))
  contents = json.encode(to_save(app)).into_bytes()
  io.save_new(file, contents)
  (app, contents)
}

fn to_save(app: App) -> Saved { app.saved() else panic("only a season has a file") }

// Returns the full path of a file that exists. If the working folder is removed and put back, a
// relative path still leads into the one that was removed, and no save could ever succeed.
fn full_path(file: Path) -> Path { system.any_path(io.real_path(file)) }

// Saves the whole season, if it has changed since that was last tried. Play goes on if that fails.
pub fn SeasonFile.save_if_changed(edit self, app: App) {
  saved = to_save(app)
  if saved == @latest { return }

  @latest = saved
  @is_behind = false
  save(@path, json.encode(@latest), edit @own_contents) catch _ { @is_behind = true }
}

// Tries once more if the latest save failed, and fails if its steps are lost.
pub fn SeasonFile.save_if_behind(edit self) {
  if not @is_behind { return }
  save(@path, json.encode(@latest), edit @own_contents) catch e { fail Problem.not_saved(e.reason) }
  @is_behind = false
}

// Fails with `changed`, and leaves the file alone, if it holds anything but one of `own`.
fn save(file: Path, contents: [u8], edit own: List<List<u8>>) {
  claim before Snapshot.replace_if_unchanged(seen, _, _, _) {
    if seen.bytes is some(held) { (old own).has(held) }
  }

  claim if succeeds { own.size == 1 and own[0] == contents }

  found = read_own(file, own)
  found.replace_if_unchanged(file, contents) catch e {
    // A save can fail after the file has been replaced. The next mustn't take that for a
    // stranger's.
    if may_hold(file, contents) { own.push_unique(contents) }
    fail e
  }

  own = [contents]
}

// Reads a file that's missing or holds one of `own`, and otherwise fails with `changed`.
fn read_own(file: Path, own: [List<u8>]) -> Snapshot {
  // What has taken its place may be huge, or a pipe that never ends.
  if io.stat(file) is some(stat)
      and (stat.kind is not :file or own.all(contents => contents.size != stat.size)) {
    fail io.error(file, :changed)
  }

  found = file_changes.snapshot(file)
  if found.bytes is some(held) and not own.has(held) { fail io.error(file, :changed) }
  found
}

fn may_hold(file: Path, contents: [u8]) -> Bool {
  found = read_own(file, [contents]) catch e { return e.reason is not :changed }
  found.bytes is not none
}
