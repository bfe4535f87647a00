// A Player presses keys and reads the screen, in a view that runs with no terminal.
import colors { ColorSupport }
import extra/term_ui as ui
import extra/tui { Run }
import ./app { App }
import ./flame { Wood }
import ./game { Move }
import ./helpers { first_seed }
import ./season { Season }
import ./view { Display, rival_pause, show }

pub const up = "\x1b[A"
pub const down = "\x1b[B"
pub const right = "\x1b[C"
pub const left = "\x1b[D"

pub data Player { app: App, session: ui.Session, is_unsaved: Bool = false }

pub fn Player.new(take app: App) -> Player { Player { app, session: ui.Session.new((80, 24)) } }

// Sends these keys, and returns what's drawn for a terminal with these colors.
pub fn Player.render(edit self, keys: Str, palette: ColorSupport = :true_color) -> tui.Frame {
  @session.send_keys(keys, uses_alt: false)
  @session.render((edit provider) => with ui.View = edit provider {
    show(edit @app, Display { palette, is_unsaved: @is_unsaved })
  })
}

// Sends these keys, and returns the screen.
pub fn Player.press(edit self, keys: Str) -> Text { @render(keys).text() }

// Sends these keys, and returns the screen with its colors.
pub fn Player.look(edit self, keys: Str) -> List<List<Run>> { @render(keys).runs() }

pub fn Player.wait(edit self, time: Duration) -> Text {
  @session.advance(time)
  @press("")
}

pub fn Player.wait_for_rivals(edit self) -> Text {
  while @app.is_rivals_turn() { _ = @wait(rival_pause) }
  @press("")
}

// Loads the whole kiln, by taking each place that's offered.
pub fn Player.load_kiln(edit self) {
  while not @app.game.is_over {
    _ = @wait_for_rivals()
    if @app.is_your_turn() { _ = @press("\r") }
  }
}

// Loads the kiln and lights it, so that the next Enter begins the opening.
pub fn Player.fire_kiln(edit self) {
  @load_kiln()
  _ = @press("\r")
}

// Returns a player whose game is about to begin, and who goes first.
pub fn first_player() -> Player {
  single_player(first_seed(seed => App.new(seed).is_your_turn()))
}

// Returns a player at their first turn of the game that this seed deals.
pub fn single_player(seed: Int) -> Player {
  var player = Player(App.new(seed))
  _ = player.press("\r")
  _ = player.wait_for_rivals()
  player
}

// Returns a player after these moves, in the game that this seed deals.
pub fn player_after(seed: Int, moves: [Move], wood: Wood) -> Player {
  var app = App { ..App.new(seed), wood, rules: none }
  for move in moves {
    app.game.play(move) catch reason { panic("a move was refused: {reason}") }
  }

  Player(app)
}

// Returns a player at the first season page.
pub fn season_player(seed: Int) -> Player {
  var player = Player(App.in_season(Season.new(seed)))
  _ = player.press("\r")
  player
}

// The page in the colors that its screen chose, since :no_color leaves them all alone.
pub fn frame_of(app: App, is_unsaved: Bool = false) -> tui.Frame {
  var player = Player { ..Player(app), is_unsaved }
  player.render("", :no_color)
}

pub type Choices = List<u8> where it.size <= 24
