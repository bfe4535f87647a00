import file_details
import system { FakeDisk }
import ./helpers { save_of, take_step, whole_season }

with Fs, Disk, FileInfo, FileControl = FakeDisk.new()

// What a new run of the program finds in the file.
fn reopened() -> Saved? { open("a", 9).0.saved() }

test "the file holds each step as soon as it's saved" {
  run_as_written()  // A save that fails is tested below.
  var (app, file) = open("a", 8)
  while not app.is_season_over() {
    take_step(edit app)
    file.save_if_changed(app)
    expect reopened() == app.saved() and not file.is_behind
  }
}

test "a power cut during a save loses one step at most" {
  run_as_written()
  var (app, file) = open("a", 8)
  take_step(edit app)
  file.save_if_changed(app)
  before = app.saved()

  take_step(edit app)
  Disk.power_loss_after = each(0..10)
  file.save_if_changed(app)
  Disk.restart(each(0..10))
  after = reopened()
  expect after == app.saved() or (after == before and file.is_behind)
}

test "whatever fails, the file holds the season so far unless the screen says otherwise" {
  var (app, file) = open("a", 8)
  simulate(() => {
    for _ in 0..3 {
      take_step(edit app)
      file.save_if_changed(app)
      held = json.decode_saved<Saved>(Fs.files.get("a") else panic("the file is gone"))
      expect held.steps == app.steps[..held.steps.size]
      expect held == app.saved() or file.is_behind
    }
  })

  take_step(edit app)
  file.save_if_changed(app)
  expect reopened() == app.saved()
}

test "a save that failed at any point doesn't stop the next" {
  run_as_written()
  var (app, file) = open("a", 8)
  take_step(edit app)
  Fs.failing_changes = [each(0..12)]
  file.save_if_changed(app)

  Fs.failing_changes = []
  take_step(edit app)
  file.save_if_changed(app)
  expect reopened() == app.saved() and not file.is_behind
}

test "a folder or a pipe in the file's place is left there" {
  run_as_written()
  var (app, file) = open("a", 8)
  io.remove("a")
  if each(true, false) { io.make_folders("a") } else { file_details.make_pipe("a", 0o600) }
  before = io.stat("a")
  take_step(edit app)
  file.save_if_changed(app)
  expect file.is_behind and io.stat("a") == before
}

// Two games share a file, which other programs change too.
type Event =
  | step(is_second: Bool)
  | skill(is_second: Bool)
  | write(List<u8>)
  | pad
  | put_back(u8)
  | delete

type Events = List<Event> where it.size <= 24

test "a save replaces the file exactly if it's missing or is what that game last read or wrote" (
  events: Events,
  steps_from_the_end: u8,
) {
  run_as_written()  // A disk that fails is tested above.

  // Starting near the end takes in a new firing and a new season.
  whole = save_of(whole_season(8))
  begun = Saved { ..whole, steps: whole.steps[..whole.steps.size - steps_from_the_end % 8] }
  first: List<u8> = concat([json.encode(begun), "\r\n"])
  Fs.files["a"] = first
  var games = [open("a", 8), open("a", 8)], own = [copy first, copy first]
  var copies: List<List<u8>> = [first]
  for event in events {
    before: List<u8>? = copy Fs.files.get("a")
    match event {
      :write(bytes) => Fs.files["a"] = bytes
      :pad => Fs.files["a"] = concat([before else [], " "])
      :put_back(nth) => Fs.files["a"] = copies[nth % copies.size]
      :delete => io.remove("a")
      :step(is_second) | :skill(is_second) => {
        seat = if is_second { 1 } else { 0 }
        edit app = games[seat].0
        edit file = games[seat].1
        if event is :skill(_) { app.next_skill() } else { go_on(edit app) }
        file.save_if_changed(app)

        after = Fs.files.get("a") else panic("the file is gone")
        if before is none or before == own[seat] {
          expect json.decode_saved<Saved>(after) == app.saved() and not file.is_behind
          own[seat] = after
          copies.push(after)
        } else {
          expect after == before and file.is_behind
        }
      }
    }
  }
}

fn go_on(edit app: App) {
  if app.is_season_over() { app.start_new_season() } else { take_step(edit app) }
}
