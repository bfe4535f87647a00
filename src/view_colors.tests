// The view's colors, and that all that it draws can be read in them.
import codec
import colors { ColorSupport }
import sha256
import ./app { App }
import ./flame { Wood }
import ./helpers { random_moves }
import ./layout { Place }
import ./player { Player, frame_of, player_after, season_player }
import ./xterm { as_shown, hard_to_see }

test "the loading screens of seed 8 don't change by accident, colors and all" {
  var app = App { ..App.new(8), rules: none }, screens = ""
  loop {
    for part in frame_of(app).runs().flat_map(line => line) { screens += "{part.text}{part.style}" }

    if app.game.is_over { break }
    if app.is_your_turn() { app.place_piece() } else { app.play_rival() }
  }

  // If you mean to change how a single game's loading looks, put the new digest here.
  expect codec.hex(sha256.sha256(screens)).first_bytes(16) == "f31276fafb5e59a2"
}

// Sends these keys, and checks the screen as a terminal with these colors shows it.
fn Player.expect_legible(edit self, keys: Str, palette: ColorSupport) {
  expect hard_to_see(as_shown(@render(keys, palette), palette), palette) == []
}

// Looks at the fire, at each row as it comes down and at the takings.
fn Player.expect_legible_firing(edit self, palette: ColorSupport) {
  for keys in ["f", "f", "\r"] { @expect_legible(keys, palette) }
  for tick in [10, 25, 40, 69] {
    @app.stage = :firing(tick)
    @expect_legible("", palette)
  }

  while @app.stage is not :takings(_) { @expect_legible("\r", palette) }
}

test "every page of a season can be read in 16, 256 and full color" {
  set_time_limit(120s)
  palette = each(ColorSupport.ansi16, :ansi256, :true_color)
  var player = season_player(8)
  player.is_unsaved = true
  for keys in ["?", "s", "\r"] { player.expect_legible(keys, palette) }
  while not player.app.is_season_over() {
    player.expect_legible("\r", palette)
    while not player.app.game.is_over {
      for keys in ["f", "f"] { player.expect_legible(keys, palette) }
      if player.app.is_your_turn() { player.app.place_piece() } else { player.app.play_rival() }
    }

    player.expect_legible_firing(palette)
    player.expect_legible("n", palette)
  }

  player.expect_legible("n", palette)
}

test "any kiln can be read with any wood, from a held piece to the takings" (
  seed: Int,
  wood: Wood,
  cursor: Place,
) {
  set_time_limit(120s)
  palette = [ColorSupport.ansi16, :ansi256, :true_color][seed.floor_mod(3)]
  moves = random_moves(seed)
  var loading = player_after(seed, moves[..seed.floor_mod(moves.size)], wood)
  loading.app.cursor = cursor
  for keys in ["f", "f", " "] { loading.expect_legible(keys, palette) }

  var loaded_up = player_after(seed, moves, wood)
  loaded_up.expect_legible_firing(palette)
}
