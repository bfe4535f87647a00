// A season in the view: the wood, the orders, the money, a failed save and the question.
import ./app { App }
import ./flame { Wood }
import ./game { Move, game_with }
import ./helpers { first_seed, loaded, plain_lines, question, save_of, whole_season }
import ./layout { places }
import ./model { Model }
import ./orders { Order }
import ./picture { panel_line }
import ./player { Choices, Player, down, frame_of, left, right, season_player, up }
import ./pots { Glaze, Potter, Shape }
import ./saved { Saved }
import ./season { Season }

fn seed_where_wood_is_picked_by(picker: Potter) -> Int {
  first_seed(seed => Season.new(seed).wood_picker() == picker)
}

test "you pick the wood by the arrows and Enter" {
  var player = season_player(seed_where_wood_is_picked_by(:you))
  for (keys, wood) in [
    ("n"[..], "mixed"),
    (up, "apple"),
    (left, "pine"),
    (right, "apple"),
    (down, "mixed"),
  ] {
    screen = player.press(keys)
    expect screen.contains("You pick the wood.") and screen.contains("▶ {wood}")
  }

  expect player.press("{down}\r").contains("Round 1") and player.app.wood == :oak
}

test "you see a rival's wood and can't change it, and nobody loads before Enter" {
  rival = each(Potter.mei, :bruno)
  var player = season_player(seed_where_wood_is_picked_by(rival))
  (before, wood) = (player.press(""), player.app.wood)
  expect before.contains("{rival.title} picks {wood.name}.")
  expect player.press("{down}n") == before and player.wait(10s) == before
  expect player.press("\r").contains("Round 1")
  expect player.app.wood == wood and player.app.game.turns_taken == 0
}

fn model_of(app: App) -> Model {
  layout = app.game.kiln.layout
  var moves = List<Move>()
  for place in places {
    if layout.shelves[place.bay][place.level] { moves.push(Move { piece: :shelf, place }) }
    if layout.pot_at(place) is some(pot) { moves.push(Move { piece: :pot(pot), place }) }
  }

  Model(moves, app.wood)
}

test "a season's money and pay are the plain model's, however often you go back to the kiln" (
  seed: Int,
) {
  set_time_limit(120s)
  var player = season_player(seed), money = [0, 0, 0], pays = [20, 20, 20], burned = List<Wood>()
  for firing in 1..=3 {
    page = player.press("")
    expect page.contains("Firing {firing} of 3")
    for wood in Wood.all { expect page.contains(wood.name) == not burned.has(wood) }
    _ = player.press("{down}\r")
    burned.push(player.app.wood)
    player.fire_kiln()

    model = model_of(player.app)
    for (place, pot) in model.pots() {
      money[Int(pot.owner)] += model.grade_and_price(place, pot).1
    }

    for nth, glaze in Glaze.all {
      shape = player.app.orders[nth].shape
      expect page.contains("{glaze.name} {shape.name} ${pays[nth]}")
      if model.fills(glaze, shape) is some((_, pot)) {
        money[Int(pot.owner)] += replace(edit pays[nth], 0)
      }

      pays[nth] += 20
    }

    expect player.press("\rn".repeat(6) + "\r".repeat(2 * firing - 1)).contains("Takings")
    (you, mei, bruno) = (money[0], money[1], money[2])
    expect plain_lines(player.press("n")).has(
      if firing < 3 {
        "Money You ${you} Mei ${mei} Bruno ${bruno}"
      } else {
        "Money ${you} ${mei} ${bruno}"
      }
    )
  }

  last_page = player.press("")
  expect last_page.contains("the season") and player.press("\r{down}?\t\r") == last_page
  expect plain_lines(player.press("ny")).has("Money You $0 Mei $0 Bruno $0")
  expect player.app.skill == :journeyman and player.app.season?.seed != seed
}

test "the longest orders and leaders show whole, also beside a failed save" {
  var season = Season.new(8)
  for wood in [Wood.oak, :pine] { season.finish_firing(wood, []) }
  kiln =
    loaded("bruno ash jar B1, urn A1, shelf A3, bruno celadon cup A3, shelf A5, bruno ash urn B3")
  shapes: List<Shape> = [:urn, :jar, :cup]
  app = App {
    ..App.in_season(season),
    stage: :loading,
    rules: none,
    game: game_with(kiln, :mei),
    wood: :mixed,
    orders: season.orders().map(order => Order { ..order, shape: shapes[Int(order.glaze)] }),
  }

  var player = Player { ..Player(app), is_unsaved: each(false, true) }
  screen = player.press("")
  expect screen.contains("Not saved") == player.is_unsaved
  expect screen.lines()[panel_line - 1].trim()
    == "mixed wood  ▲urn $60 Bruno A1 117  ∴jar $60 Bruno B1 44   ○cup $60 Bruno A3 13"
  expect player.app.orders.map(order => model_of(player.app).leader(order.glaze, order.shape))
    == ["Bruno A1 117", "Bruno B1 44", "Bruno A3 13"]
}

test "every screen of a season has room to say that it's not saved" (seed: Int) {
  set_time_limit(120s)
  var player = season_player(seed)
  while not player.app.is_season_over() {
    if player.app.stage is :loading and player.app.is_rivals_turn() {
      player.app.play_rival()
    } else {
      _ = player.press(if player.app.stage is :takings(_) { "n" } else { "\r" })
    }

    expect_room_for_notice(player.app)
  }

  expect_room_for_notice(App { ..player.app, rules: :game })
  expect_room_for_notice(App { ..player.app, stage: :question })
}

fn expect_room_for_notice(app: App) {
  warned = frame_of(app, is_unsaved: true).text()
  expect warned.contains(" Not saved")
  expect plain_lines(warned.replace("Not saved", "")) == plain_lines(frame_of(app).text())
}

// The keys that matter here come up most often.
const any_keys = "nnnnyy\r\r?Ys\t "

test "no keys take a step out of a season, except y while the question is on the screen" (
  steps_from_the_end: u8,
  choices: Choices,
) {
  set_time_limit(120s)
  finished = save_of(whole_season(8))
  steps = finished.steps
  begun = Saved { ..finished, steps: steps[..steps.size - steps_from_the_end % 3] }
  var player = Player(App.resume(begun))
  var screen = player.press("\r")
  for choice in choices {
    key = "{Char(any_keys[choice % any_keys.size])}"
    (before, is_agreed) = (player.app.steps, key == "y" and screen.contains(question))
    screen = player.press(key)
    expect player.app.steps.first_items(before.size) == if is_agreed { [] } else { before }
  }
}

fn asked_player() -> Player {
  app = App { ..whole_season(8), rules: none }
  var player = Player(app)
  expect player.press("n").contains(question)
  player
}

test "any key but y, q and Ctrl-C only withdraws the question, and so does a paste" {
  var player = asked_player()
  last_page = frame_of(App { ..player.app, stage: :season_page }).text()
  for keys in [
    "n"[..],
    "?",
    "\r",
    "\t",
    "Y",
    "s",
    up,
    "\x1b[15~",
    "\x19",
    "\x1a",
    "\x1b[200~y\x1b[201~",
  ] {
    expect player.press(keys) == last_page and player.press("y") == last_page
    expect player.press("n").contains(question) and not player.session.has_quit()
  }
}

test "the question can't be answered while the terminal is too small to show it" {
  var player = asked_player()
  player.session.resize((60, 20))
  for keys in ["", "y"] { _ = player.press(keys) }
  player.session.resize((80, 24))
  expect player.press("").contains(question)
}
