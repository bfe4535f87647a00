import system { FakeDisk }
import ./helpers { take_step }

with Fs, Disk, FileInfo, FileControl = FakeDisk.new()

test "the file holds each step as soon as it's kept" {
  run_as_written()  // A save that fails is tested below.
  var app = open("a", 8)
  while not app.is_season_over() {
    take_step(edit app)
    keep("a", edit app)
    expect open("a", 9).saved() == app.saved() and not app.has_save_failed
  }
}

test "a power cut during a save loses one step at most" {
  run_as_written()
  var app = open("a", 8)
  take_step(edit app)
  keep("a", edit app)
  before = app.saved()

  take_step(edit app)
  Disk.power_loss_after = each(0..10)
  keep("a", edit app)
  Disk.restart(each(0..10))
  after = open("a", 9).saved()
  expect after == app.saved() or (after == before and app.has_save_failed)
}

test "whatever fails, the file holds the season so far unless the screen says otherwise" {
  var app = open("a", 8)
  simulate(() => {
    for _ in 0..3 {
      take_step(edit app)
      keep("a", edit app)
      held = json.decode_saved<Saved>(Fs.files.get("a") else panic("the file is gone"))
      expect held.steps == app.steps[..held.steps.size]
      expect held == app.saved() or app.has_save_failed
    }
  })
}
