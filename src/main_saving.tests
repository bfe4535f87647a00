// How the whole program opens a season's file, saves it, and says when it can't.
import file_details
import io
import json
import extra/tui
import server/scenarios {
  CommandResult, HostProcess, becomes_true, read_file, run_command, start_command, write_file,
}
import ./app { App }
import ./helpers { question, save_of, whole_season }
import ./machine { on_a_machine, press, screen, start }
import ./saved { Saved }

fn saved_in(file: Str) -> Saved {
  json.decode_saved<Saved>(read_file(file) else panic("{file} is missing"))
}

fn good_save() -> Text { json.encode(save_of(whole_season(8))) }

test "a season is saved as it starts, and goes on after a kill, whatever the seed" with scenarios {
  on_a_machine(() => {
    first = start("--season a --seed 8")
    expect saved_in("a") == Saved { seed: 8, skill: :apprentice, steps: [] }
    press(first, "\t\r", "Firing 1 of 3")
    expect saved_in("a").skill == :journeyman
    press(first, "\r", "Your turn")
    left_at = screen(first)
    first.signal(:kill)

    second = start("--season a --seed 9")
    press(second, "\r", left_at)
    steps = saved_in("a").steps.size
    second.type_text("\rq")
    expect second.wait_for_exit(1s) == 0
    expect saved_in("a").seed == 8 and saved_in("a").steps.size == steps + 1
  })
}

test "coming back to a finished season shows its last page, and y starts another" with scenarios {
  on_a_machine(() => {
    write_file("a", good_save())
    kiln = start("--season a")
    press(kiln, "\r", "the season")
    expect read_file("a") == good_save()
    press(kiln, "ny", "Firing 1 of 3")
    expect saved_in("a").seed != 8 and saved_in("a").steps.is_empty()
  })
}

// Comes back to a season in the file a, and turns to its third firing's takings.
fn start_at_last_takings() -> HostProcess {
  finished = save_of(whole_season(8))
  write_file("a", json.encode(Saved {
    ..finished,
    steps: finished.steps[..finished.steps.size - 1],
  }))

  kiln = start("--season a")
  press(kiln, "\r\r", "Takings")
  kiln
}

test "n twice at the last takings asks, and only y then starts a new season" with scenarios {
  (key, code) = each(("q", 0), ("\x03", 130))
  on_a_machine(() => {
    kiln = start_at_last_takings()
    press(kiln, "nn", question)
    asking = screen(kiln)
    expect read_file("a") == good_save()

    press(kiln, "ny", "n new season")
    last_page = screen(kiln)
    expect not last_page.contains(question) and read_file("a") == good_save()
    expect last_page.contains("the season") and last_page.contains("Money")
    expect asking.lines()[..20] == last_page.lines()[..20]

    press(kiln, "n", question)
    kiln.type_text(key)
    expect kiln.wait_for_exit(1s) == code
    again = start("--season a")
    press(again, "\r", last_page)
    press(again, "ny", "Firing 1 of 3")
    expect saved_in("a") == Saved { seed: 95840827779800, skill: :apprentice, steps: [] }
  })
}

test "a file that can't be used is named, and it and the terminal are untouched" with scenarios {
  good = good_save()
  floating = good.replace(`"level":0`, `"level":4`)
  on_a_machine(() => {
    files: List<(Str, Str?)> = [
      ("greeting", "hello"),
      ("nothing", ""),
      ("half", good.first_bytes(good.size / 2)),
      ("floating", floating),
      ("bare", `{}`),
      ("absent/file", none),
    ]
    for (file, contents) in files {
      if contents is some(text) { write_file(file, text) }
      kiln = start_command("--season {file}", has_terminal: true)
      expect kiln.wait_for_exit(1s) == 1
      expect kiln.stderr().contains(file) and not kiln.terminal_output().contains("\x1b")
      expect read_file(file) == contents
    }
  })
}

test "a file is refused with the step that breaks the rules, or what it lacks" with scenarios {
  refusals: List<(Str, Str)> = [
    (
      `{"seed":8,"skill":"apprentice","steps":[{"wood":"oak"},"row"]}`,
      "kiln: a breaks the rules at step 2",
    ),
    (`{}`, `kiln: a doesn't hold a season: "seed": is needed`),
  ]
  on_a_machine(() => {
    for (contents, line) in refusals {
      write_file("a", contents)
      expect run_command("--season a") == CommandResult { exit_code: 1, stderr: "{line}\n" }
      expect read_file("a") == contents
    }
  })
}

test "a FILE that isn't a file is refused as what it is, and nothing is touched" with scenarios {
  (folder, special) = ("it's a folder", "it's a pipe, a socket or a device that can't be used here")
  kinds: List<(Str, Str)> = [
    ("saves", folder),
    ("saves/", folder),
    ("to_saves", folder),
    ("pipe", special),
    ("to_pipe", special),
  ]
  on_a_machine(() => {
    host = scenarios.main_host()
    host.run_function(() => {
      io.make_folders("saves")
      file_details.make_pipe("pipe", 0o600)
      file_details.make_symlink("saves", "to_saves")
      file_details.make_symlink("pipe", "to_pipe")
    })

    changes = host.edit_disk(disk => disk.changes_tried)
    for (file, reason) in kinds {
      kiln = start_command("--season {file}", has_terminal: true)
      expect kiln.wait_for_exit(1s) == 1
      expect kiln.terminal_output().trim() == "kiln: can't read or create {file}: {reason}"
    }

    expect host.edit_disk(disk => disk.changes_tried) == changes
  })
}

test "play goes on when a save fails, and the next that succeeds has every step" with scenarios {
  on_a_machine(() => {
    kiln = start("--season a --seed 8")
    scenarios.set_disk_fault(:full)
    press(kiln, "\r\r", "Not saved")
    press(kiln, "", "Your turn")
    expect screen(kiln).contains("Not saved") and saved_in("a").steps.is_empty()

    scenarios.set_disk_fault(:ok)
    press(kiln, "\r", "Mei is choosing")
    expect not screen(kiln).contains("Not saved")
    expect App.resume(saved_in("a")).game.hand(:you).size == 8
  })
}

test "of two games that play from one file at once, the first to save keeps it" with scenarios {
  on_a_machine(() => {
    (one, other) = (start("--season a --seed 8"), start("--season a"))
    one.type_text("\r\r")
    press(other, "\t\r\r", "Your turn")
    press(one, "", "Your turn")
    expect App.resume(saved_in("a")).is_your_turn()
    for kiln in [one, other] { press(kiln, "\r", "Mei is choosing") }

    resumed = App.resume(saved_in("a"))
    (first, second) = if resumed.skill is :apprentice { (one, other) } else { (other, one) }
    expect resumed.game.hand(:you).size == 8
    expect not screen(first).contains("Not saved") and screen(second).contains("Not saved")
  })
}

// Places a piece, and waits for your turn in this round.
fn play_until(kiln: HostProcess, round: Int) { press(kiln, "\r", "Round {round}   Your turn") }

// Goes from a new season's rules page to your first turn.
fn start_loading(arguments: Str) -> HostProcess {
  kiln = start(arguments)
  press(kiln, "\r\r", "Round 1   Your turn")
  kiln
}

// What was printed once the terminal had been put back.
fn last_words(kiln: HostProcess) -> Text {
  (_, some(after)) = kiln.terminal_output().cut_text("\x1b[?1049l") else panic("it wasn't put back")
  var pane = tui.Pane.new(200, 24, 0)
  _ = pane.push(after.bytes)
  pane.frame(0).text().trim()
}

test "a game that was left waiting doesn't save over another's rounds" with scenarios {
  on_a_machine(() => {
    waiting = start("--season a --seed 8")
    playing = start_loading("--season a")
    for round in 2..=3 { play_until(playing, round) }
    quit(playing)
    left = read_file("a")

    press(waiting, "\t", "Not saved")
    expect read_file("a") == left
    waiting.type_text("q")
    expect waiting.wait_for_exit(1s) == 1 and read_file("a") == left
    expect last_words(waiting)
      == "kiln: the latest steps weren't saved in a: it was changed during play"
    press(start("--season a"), "\r", "Round 3   Your turn")
  })
}

test "a text in FILE's place is kept, and saving goes on once it has gone" with scenarios {
  is_put_back = each(true, false)
  on_a_machine(() => {
    kiln = start_loading("--season a --seed 8")
    kept = read_file("a") else panic("it wasn't saved")
    steps = saved_in("a").steps.size
    write_file("a", "hello")
    play_until(kiln, 2)
    expect screen(kiln).contains("Not saved") and read_file("a") == "hello"

    if is_put_back { write_file("a", kept) } else { scenarios.remove_file("a") }
    press(kiln, "\r", "Mei is choosing")
    expect not screen(kiln).contains("Not saved") and saved_in("a").steps.size == steps + 4
  })
}

test "a new season that couldn't be saved is saved at the end, once FILE is put back"
    with scenarios {
  on_a_machine(() => {
    kiln = start_at_last_takings()
    kept = read_file("a") else panic("it wasn't saved")
    write_file("a", "hello")
    for (key, page) in [("n", "n new season"[..]), ("n", question), ("y", "Firing 1 of 3")] {
      press(kiln, key, page)
      expect screen(kiln).contains("Not saved") and read_file("a") == "hello"
    }

    write_file("a", kept)
    quit(kiln)
    expect last_words(kiln) == ""
    expect saved_in("a") == Saved { seed: 95840827779800, skill: :apprentice, steps: [] }
  })
}

fn rename(from: Path, to: Path) {
  scenarios.main_host().run_function(() => io.rename(from, to))
}

test "quitting saves once more if the folder is back, and otherwise says what's lost"
    with scenarios {
  (key, is_back) = (each("q", "\x03"), each(true, false))
  on_a_machine(() => {
    write_file("saves/other", "")
    kiln = start_loading("--season saves/a --seed 8")
    rename("saves", "away")
    play_until(kiln, 2)
    if is_back { rename("away", "saves") }
    kiln.type_text(key)
    expect kiln.wait_for_exit(1s) == if key != "q" { 130 } else if is_back { 0 } else { 1 }
    expect last_words(kiln)
      == if is_back {
        ""
      } else {
        "kiln: the latest steps weren't saved in saves/a: no such file or folder"
      }

    if not is_back { rename("away", "saves") }
    press(start("--season saves/a"), "\r", "Round {if is_back { 2 } else { 1 }}   Your turn")
  })
}

table Mishap  | reason: Str {
  folder_away | "no such file or folder"
  overwritten | "it was changed during play"
  disk_full   | "the disk is full"
}

// True plays a round, and false starts the mishap or puts it right.
type Moves = List<Bool> where it.size <= 6

type WayOut = q | control_c | signal(is_hangup: Bool)

test "however the game ends, its steps are all in FILE or it says that they aren't" (
  are_steps: Moves,
  mishap: Mishap,
  way_out: WayOut,
) with scenarios {
  set_time_limit(120s)
  run_as_written()  // The test has to know which saves failed.
  on_a_machine(() => {
    write_file("saves/other", "")
    kiln = start_loading("--season saves/a --seed 8")
    var kept = saved_in("saves/a"), is_blocked = false, is_unsaved = false, round = 1
    for is_step in are_steps {
      if is_step {
        round += 1
        play_until(kiln, round)
        is_unsaved = is_blocked
        if not is_blocked { kept = saved_in("saves/a") }
      } else {
        is_blocked = not is_blocked
        set_mishap(mishap, is_blocked, kept)
      }
    }

    match way_out {
      :q => kiln.type_text("q")
      :control_c => kiln.type_text("\x03")
      :signal(is_hangup) => kiln.signal(if is_hangup { :hup } else { :term })
    }

    is_lost = is_unsaved and is_blocked
    expect kiln.wait_for_exit(1s) == match way_out {
      :q => if is_lost { 1 } else { 0 }
      :control_c => 130
      :signal(is_hangup) => if is_hangup { 129 } else { 143 }
    }

    if is_blocked { set_mishap(mishap, false, kept) }
    if is_lost {
      expect last_words(kiln) == "kiln: the latest steps weren't saved in saves/a: {mishap.reason}"
      expect saved_in("saves/a") == kept
    } else {
      expect last_words(kiln) == "" and App.resume(saved_in("saves/a")).game.round() == round
    }
  })
}

fn set_mishap(mishap: Mishap, is_on: Bool, kept: Saved) {
  match mishap {
    :folder_away => if is_on { rename("saves", "away") } else { rename("away", "saves") }
    :overwritten => write_file("saves/a", if is_on { "hello" } else { json.encode(kept) })
    :disk_full => scenarios.set_disk_fault(if is_on { :full } else { :ok }, optional: true)
  }
}

// Takes one step, by Enter wherever that will do, and waits for it to be saved.
fn step(kiln: HostProcess, file: Str) {
  before = saved_in(file)
  app = App.resume(before)
  kiln.type_text(match app.stage {
    :loading if app.is_rivals_turn() => ""
    :loading if app.game.is_over => "\r\r\r"
    :opening(door) if door.is_done() => "\r\r\rn"
    else => "\r"
  })

  expect becomes_true(1s, () => saved_in(file) != before)
  expect saved_in(file).steps.size == before.steps.size + 1
}

fn quit(kiln: HostProcess) {
  kiln.type_text("q")
  expect kiln.wait_for_exit(1s) == 0
}

test "quitting after every step gives the same season as playing through" with scenarios {
  set_time_limit(240s)
  run_as_written()  // A lost key or save would rightly put the two seasons out of step.
  on_a_machine(() => {
    through = start("--season a --seed 8")
    press(through, "\t\t\r", "Firing 1 of 3")
    while saved_in("a").steps.count(taken => taken is :next_firing) < 3 { step(through, "a") }

    var piecemeal = start("--season b --seed 8")
    piecemeal.type_text("\t\t")
    for _ in saved_in("a").steps {
      quit(piecemeal)
      piecemeal = start("--season b --seed 9")
      piecemeal.type_text("\r")
      step(piecemeal, "b")
    }

    quit(piecemeal)
    expect saved_in("a").skill == :master and read_file("a") == read_file("b")
    press(through, "", "the season")
    press(start("--season b --seed 9"), "\r", screen(through))
  })
}
