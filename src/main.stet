// kiln [--seed N] [--season FILE]
//
// Places in the Shared Kiln: load a wood-fired kiln against two computer potters.
import cli
import file_changes
import io
import json
import screen_io { ScreenIo }
import terminal
import extra/term_ui as ui
import ./app { App, IllegalStep }
import ./game { seeds }
import ./season_file
import ./view

// Nothing is written without first looking at what it would replace.
claim never uses files except [files.read, io.save_new, file_changes.Snapshot.replace_if_unchanged]
claim never uses file_changes.Snapshot.replace_if_unchanged except [season_file.save]

// Load a wood-fired kiln against two computer potters.
data Options {
  seed: Int?,         // repeat a deal, and the rivals' replies to the same moves
  season: cli.File?,  // play a season of three firings that's saved in FILE, or go on with it
}

Options is cli.Cli { seed as "--seed N", season as "--season FILE" }

// How long the program has to finish after a signal such as SIGTERM.
const time_to_stop = 5s

// Takes over the terminal, runs the view until it ends, and then puts the terminal back.
fn run_on_screen(edit app: App, file: Path?) -> ui.Ending {
  (ending, received) = terminal.full_screen(time_to_stop, screen => with ScreenIo = screen.io() {
    palette = ScreenIo.palette()
    ui.run(
      edit app,
      ui.Options { uses_mouse: false, uses_alt: false },
      (edit draft, edit provider) => with ui.View = edit provider {
        view.show(edit draft, palette)
        if file is some(path) { season_file.keep(path, edit draft) }
      },
    )
  })

  // If a signal stopped the program, it exits by that signal once main has returned.
  if received is some(signal) { Signals.exit_with_signal(signal) }
  ending
}

pub fn main() -> u8 {
  options = cli.read<Options>("kiln") catch e { return cli.report(e) }
  seed = options.seed else Random.below(seeds)
  path = options.season?.path() else {
    var single_game = App.new(seed)
    return play(edit single_game, none)
  }

  name = path.display()
  var (app, file) = (season_file.open(path, seed), season_file.full_path(path)) catch e {
    return match e {
      io.Error(failure) => io.report(1, "kiln: can't read or create {name}: {failure.reason}")
      json.Error(mistake) => io.report(1, "kiln: {name} doesn't hold a season: {mistake}")
      IllegalStep(step) => io.report(1, "kiln: {name} breaks the rules at step {step.number}")
    }
  }

  code = play(edit app, file)
  season_file.close(file, app) catch e {
    reason: LogLine = if e.reason is :changed { "it was changed during play" } else { "{e.reason}" }
    return io.report(max(code, 1), "kiln: the latest steps weren't saved in {name}: {reason}")
  }

  code
}

// Returns the exit code.
fn play(edit app: App, file: Path?) -> u8 {
  ending = run_on_screen(edit app, file) catch e {
    return io.report(1, "kiln: can't use the terminal: {e}")
  }

  match ending {
    :quit => 0
    :interrupted => 130  // as a shell reports Ctrl-C
  }
}
