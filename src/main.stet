// kiln [--seed N] [--season FILE]
//
// Places in the Shared Kiln: load a wood-fired kiln against two computer potters.
import cli
import file_changes
import io
import screen_io { ScreenIo }
import terminal
import extra/term_ui as ui
import ./app { App }
import ./game { seeds }
import ./season_file { SeasonFile }
import ./view { Display }

// Nothing is written without first looking at what it would replace.
claim never uses files except [files.read, io.save_new, file_changes.Snapshot.replace_if_unchanged]
claim never uses file_changes.Snapshot.replace_if_unchanged except [season_file.save]

// Load a wood-fired kiln against two computer potters.
data Options {
  seed: Int?,         // repeat a deal, and the rivals' replies to the same moves
  season: cli.File?,  // play a season of three firings that's saved in FILE, or go on with it
}

Options is cli.Cli { seed as "--seed N", season as "--season FILE" }

// How long the program has to finish after a signal such as SIGTERM.
const time_to_stop = 5s

// What's being played, and the file that it's saved in if it's a season.
type Sitting { app: App, file: SeasonFile? = none }

pub fn main() -> u8 {
  options = cli.read<Options>("kiln") catch e { return cli.report(e) }
  seed = options.seed else Random.below(seeds)
  if options.season?.path() is some(path) {
    play_season(path, seed)
  } else {
    play_single_game(seed)
  }
}

fn play_single_game(seed: Int) -> u8 {
  var sitting = Sitting { app: App.new(seed) }
  play(edit sitting)
}

fn play_season(path: Path, seed: Int) -> u8 {
  (app, opened) = season_file.open(path, seed) catch e { return io.report(1, e.message(path)) }
  var sitting = Sitting { app, file: opened }
  code = play(edit sitting)

  edit file = sitting.file else panic("the season lost its file")
  file.save_if_behind() catch e { return io.report(max(code, 1), e.message(path)) }
  code
}

// Returns the exit code.
fn play(edit sitting: Sitting) -> u8 {
  ending = run_on_screen(edit sitting) catch e {
    return io.report(1, "kiln: can't use the terminal: {e}")
  }

  match ending {
    :quit => 0
    :interrupted => 130  // as a shell reports Ctrl-C
  }
}

// Takes over the terminal, runs the view until it ends, and then puts the terminal back.
fn run_on_screen(edit sitting: Sitting) -> ui.Ending {
  (ending, received) = terminal.full_screen(time_to_stop, screen => with ScreenIo = screen.io() {
    palette = ScreenIo.palette()
    ui.run(
      edit sitting,
      ui.Options { uses_mouse: false, uses_alt: false },
      (edit draft, edit provider) => with ui.View = edit provider {
        view.show(edit draft.app, Display { palette, is_unsaved: draft.file?.is_behind else false })
        if edit draft.file is some(file) { file.save_if_changed(draft.app) }
      },
    )
  })

  // If a signal stopped the program, it exits by that signal once main has returned.
  if received is some(signal) { Signals.exit_with_signal(signal) }
  ending
}
