// A Session runs the view with no terminal.
import codec
import colors { ColorSupport }
import sha256
import ./firing { outcomes }
import ./game { Move, game_with }
import ./helpers {
  at, first_seed, hold, loaded, plain_lines, put, question, random_moves, save_of, whole_season,
  your,
}
import ./layout { Place, levels, places }
import ./model { Model }
import ./orders { Order }
import ./pots { Glaze, Pot, Potter, Shape }
import ./saved { Saved }
import ./season { Season }
import ./xterm { as_shown, hard_to_see }

const up = "\x1b[A"
const down = "\x1b[B"
const right = "\x1b[C"
const left = "\x1b[D"

type Player { app: App, session: ui.Session }

fn Player.new(take app: App) -> Player { Player { app, session: ui.Session.new((80, 24)) } }

// Sends these keys, and returns what's drawn for a terminal with these colors.
fn Player.render(edit self, keys: Str, palette: ColorSupport = :true_color) -> tui.Frame {
  @session.send_keys(keys, uses_alt: false)
  @session.render((edit provider) => with ui.View = edit provider { show(edit @app, palette) })
}

// Sends these keys, and returns the screen.
fn Player.press(edit self, keys: Str) -> Text { @render(keys).text() }

fn Player.wait(edit self, time: Duration) -> Text {
  @session.advance(time)
  @press("")
}

fn Player.wait_for_rivals(edit self) -> Text {
  while @app.is_rivals_turn() { _ = @wait(rival_pause) }
  @press("")
}

// Returns a player whose game is about to begin, and who goes first.
fn first_player() -> Player {
  var player = Player(App.new(first_seed(seed => App.new(seed).is_your_turn())))
  _ = player.press("\r")
  player
}

test "Enter places the piece, and the rivals reply one at a time" {
  var player = first_player()
  expect player.press("\r").contains("Mei is choosing")
  expect player.app.game.kiln.layout.pot_at(at("A1"))?.owner == :you
  expect player.wait(rival_pause).contains("Bruno is choosing")
  screen = player.wait(rival_pause)
  expect screen.contains("Round 2") and screen.contains("Your turn") and screen.count(" put ") == 2
}

test "keys can't play a rival's turn" {
  var player = first_player()
  _ = player.press("\r \r\t\r")
  expect player.app.game.turns_taken == 1
}

test "a place that's refused says why, and doesn't use the turn" {
  var player = first_player()
  expect player.press("{up}\r").contains("A2: A pot needs the floor or a shelf under it.")
  expect player.press("{right}{right}\r").contains("C2: That bay isn't open yet.")
  expect player.app.game.turns_taken == 0
}

test "a shelf that would reach into a closed bay is refused in that bay's name" {
  var player = Player(App.new(8))
  _ = player.press("\r")
  _ = player.wait_for_rivals()
  hold(edit player.app, put(:shelf, "A3"))
  expect player.press("").contains("A3: The shelf fits.")

  before = player.app.game
  expect player.press("{right}\r")
    .contains("B3: The shelf would reach into bay C, which isn't open yet.")
  expect player.app.game == before
  expect player.press(right).contains("C3: That bay isn't open yet. One more opens each round.")
}

test "the cursor stays in the kiln, and Space visits each free place" {
  var player = first_player()
  for (keys, label) in [(left[..], "A1"), (" ", "B1"), (" ", "A1")] {
    _ = player.press(keys)
    expect player.app.cursor == at(label)
  }
}

test "Tab and the digits pick a piece, and take it to a free place" {
  var player = first_player()
  count = player.app.choices().size
  _ = player.press(each("{count}", "\t".repeat(count - 1)))
  expect player.app.proposal()?.piece == :shelf and player.app.cursor == at("A2")
  expect player.press("\t").contains("celadon wants shelter")
}

test "f shows the ash" {
  var player = first_player()
  expect player.press("f").contains("Numbers show ash")
}

test "a terminal that's too small says so" {
  var player = first_player()
  player.session.resize(each((79, 24), (80, 23)))
  expect player.press("").contains("Enlarge to 80×24.")
}

test "Enter doesn't place a piece while the terminal is too small to show it" {
  var player = first_player()
  player.session.resize((60, 20))
  _ = player.press("")
  _ = player.press("\r")
  expect player.app.game.turns_taken == 0

  player.session.resize((80, 24))
  expect player.press("").contains("Your turn")
  expect player.press("\r").contains("Mei is choosing")
}

// Loads the whole kiln, by taking each place that's offered.
fn Player.load_kiln(edit self) {
  while not @app.game.is_over {
    _ = @wait_for_rivals()
    if @app.is_your_turn() { _ = @press("\r") }
  }
}

test "the fire burns for a few seconds, and then the kiln is cool" {
  var player = first_player()
  player.load_kiln()
  expect player.press("\r").contains("the fire is lit")
  for _ in 0..70 { expect not player.wait(fire_frame).contains("$") }
  expect player.wait(fire_frame).contains("0 of 5 rows")
}

// Loads the kiln and lights it, so that the next Enter begins the opening.
fn Player.fire_kiln(edit self) {
  @load_kiln()
  _ = @press("\r")
}

test "each Enter takes down a row, and shows that level's prices and no others" {
  var player = first_player()
  player.fire_kiln()
  sold = outcomes(player.app.game.kiln.layout, :mixed)
  for rows_down in 0..=5 {
    screen = player.press("\r")
    in_view = sold.filter(outcome => outcome.place.level >= 5 - rows_down)
    expect screen.lines()[1..17].join("").count("$") == in_view.size
    for potter in Potter.all {
      total = in_view.filter(outcome => outcome.pot.owner == potter).sum(outcome => outcome.price())
      expect (screen.lines()[0] + " ").contains("{potter.title} ${total} ")
    }
  }
}

test "the arrows go through every pot's result" {
  var player = first_player()
  player.fire_kiln()
  _ = player.press("\r".repeat(6))
  sold = outcomes(player.app.game.kiln.layout, :mixed)
  key = each(left, right)
  var screens = ""
  for _ in sold { screens += player.press(key) }
  for outcome in sold {
    expect screens.contains("{outcome.place.label()}, {outcome.pot.title()}: ")
  }
}

// Plays these moves against apprentices, takes the door down, and returns the lines of one result.
fn result_after(seed: Int, moves: [Move], inspected: Str) -> List<Text> {
  var player = Player(App.new(seed))
  _ = player.press("\r")
  for move in moves {
    _ = player.wait_for_rivals()
    hold(edit player.app, move)
    _ = player.press("\r")
  }

  _ = player.wait_for_rivals()
  _ = player.press("\r".repeat(7))
  player.app.cursor = at(inspected)
  panel = player.press("").lines()[picture.panel_line..sheet.rows - 1].map(line => "{line.trim()}")
  panel.filter(line => not line.is_empty())
}

test "a jar behind six pots is told that they sheltered it together" {
  moves: List<Move> = [
    put(your(:ash, :urn), "B1"),
    put(your(:copper, :urn), "A3"),
    put(your(:copper, :jar), "A5"),
    put(:shelf, "D3"),
    put(your(:ash, :cup), "D3"),
    put(:shelf, "F3"),
    put(your(:celadon, :jar), "F3"),
    put(:shelf, "F5"),
    put(your(:celadon, :cup), "G5"),
  ]
  expect result_after(133, moves, "A1") == [
    "A1, Mei's jar: sky after rain, prize, $40",
    "Its celadon glaze wanted shelter. It got 2 heat, shielded by B1.",
    "Sheltered together (-49) by: your urn B1  Mei's urn C1  Bruno's jar D1",
    "Mei's cup E1  Bruno's cup G1  Bruno's cup H1",
  ]
}

test "a jar that won by shelter is told so, above the pots that turned flame toward it" {
  moves: List<Move> = [
    put(:shelf, "A2"),
    put(your(:ash, :urn), "B3"),
    put(your(:ash, :jar), "C3"),
    put(your(:copper, :urn), "E1"),
    put(your(:copper, :cup), "D4"),
    put(:shelf, "F3"),
    put(:shelf, "F2"),
    put(your(:celadon, :jar), "F5"),
    put(your(:celadon, :cup), "I3"),
  ]
  expect result_after(222, moves, "B1") == [
    "B1, Mei's jar: sky after rain, prize, $40",
    "Its celadon glaze wanted shelter. It got 3 heat, shielded by C1.",
    "Sheltered together (-44) by: Mei's urn C1  your urn E1  Bruno's urn I1",
    "Mei's jar D1  Bruno's cup F1  Mei's cup G1",
    "Flame turned by: your jar C3 +2  Mei's urn C4 +2",
  ]
}

test "the ledger comes after the last row, and n starts another firing" {
  var player = first_player()
  player.fire_kiln()
  expect player.press("\r".repeat(6)).contains("The door is down.")
  expect player.press("\r").count("Takings") == 3
  expect player.press("\r").contains("The door is down.")
  expect player.press("\rn\r").contains("Round 1") and player.app.game.turns_taken == 0
}

test "the rules pause the game, and Tab there changes the rivals' skill" {
  var player = first_player()
  expect player.press("\r?\t").contains("S H A R E D")
  _ = player.wait(10s)
  expect player.app.game.turns_taken == 1 and player.app.skill == :journeyman
  expect player.press(each("\r", "?")).contains("Mei is choosing")
}

type Choices = List<u8> where it.size <= 24

test "no keys at any time break a screen" (seed: Int, choices: Choices) {
  set_time_limit(120s)
  var player = Player(App.new(seed))

  // Starting partway through, or at the end, lets a few keys reach every screen.
  for _ in 0..seed.floor_mod(40) {
    if player.app.is_your_turn() { player.app.place_piece() } else { player.app.play_rival() }
  }

  _ = player.press("\r")
  for choice in choices {
    events = player.session.active_events()
    player.session.send_event(events[choice % events.size])
    expect player.wait(10ms * Int(choice)).contains("q quit")
  }
}

// Returns a player at the end of the loading, in the game that this seed deals.
fn player_after(seed: Int, moves: [Move], wood: Wood) -> Player {
  var app = App { ..App.new(seed), wood, is_showing_rules: false }
  for move in moves {
    app.game.play(move) catch reason { panic("a move was refused: {reason}") }
  }

  Player(app)
}

// Sends these keys, and returns the screen with its colors.
fn Player.look(edit self, keys: Str) -> List<List<Run>> { @render(keys).runs() }

// The same game, except that a potter's two pots of one shape trade places if both are hidden. The
// flame is the same, so only the colors and prices behind the bricks can differ.
fn with_hidden_swapped(moves: [Move], rows_down: Int) -> List<Move> {
  var swapped = copy moves
  for one, move in moves {
    for other, twin in moves {
      (:pot(pot), :pot(twins_pot)) = (move.piece, twin.piece) else continue
      top = max(move.place.level, twin.place.level) + pot.shape.height
      if one != other
          and Pot { ..twins_pot, glaze: pot.glaze } == pot
          and top <= levels - rows_down {
        swapped[one].piece = twin.piece
      }
    }
  }

  swapped
}

type Enters = Int where 0 <= it <= 9

test "nothing happens while the terminal is too small, except that q quits" (
  seed: Int,
  is_loaded: Bool,
  enters: Enters,
  wood: Wood,
) {
  set_time_limit(120s)

  // This starts on the rules, on anyone's turn, at the fire, at any row or at the ledger.
  var player = player_after(seed, if is_loaded { random_moves(seed) } else { [] }, wood)
  player.app.is_showing_rules = enters == 9
  before = player.look("\r".repeat(enters % 9))
  events = player.session.active_events().filter(event => event is not :key(:char('q'), _))
  expect not events.is_empty()

  small = if seed % 2 == 0 { (79, 24) } else { (80, 23) }
  for event in events {
    player.session.resize(small)
    _ = player.press("")
    player.session.send_event(event)
    _ = player.wait(rival_pause)
    player.session.resize((80, 24))
    expect player.look("") == before
  }

  player.session.resize(small)
  _ = player.press("")
  _ = player.press("q")
  expect player.session.has_quit()
}

type RowsDown = Int where 0 <= it < levels

test "no key shows anything of the results behind the bricks" (
  seed: Int,
  rows_down: RowsDown,
  wood: Wood,
) {
  set_time_limit(120s)
  moves = random_moves(seed)
  var one = player_after(seed, moves, wood)
  var other = player_after(seed, with_hidden_swapped(moves, rows_down), wood)

  // The pots' glazes are in plain view until the fire has cooled.
  _ = one.press("\r")
  _ = other.press("\r")
  for keys in ["\r".repeat(1 + rows_down), left, right, right, "fn 1\t"] {
    expect one.look(keys) == other.look(keys)
  }
}

test "swapping the hidden pots often changes their prices, so that a leak would show" {
  rows_down = each(0..levels)
  changes = List.filled_by(20, seed => {
    moves = random_moves(seed)
    prices = [copy moves, with_hidden_swapped(moves, rows_down)].map(played => {
      outcomes(player_after(seed, played, :mixed).app.game.kiln.layout, :mixed)
        .map(outcome => outcome.price())
    })

    prices[0] != prices[1]
  })

  expect changes.count(has_changed => has_changed) >= 5
}

test "each row tells of a pot in full view, or says only that there's none yet" (
  seed: Int,
  wood: Wood,
) {
  set_time_limit(120s)
  moves = random_moves(seed)
  var player = player_after(seed, moves, wood)
  _ = player.press("\r\r")
  for rows_down in 1..=levels {
    panel = player.press("\r").lines()[picture.panel_line..sheet.rows - 1].join("").trim()
    in_full_view = Model(moves, wood).pots().filter(((foot, _)) => foot.level + rows_down >= levels)
    if in_full_view.is_empty() {
      expect panel == "No pot is in full view yet."
    } else {
      expect in_full_view.any(((foot, pot)) => panel.starts_with("{foot.label()}, {pot.title()}: "))
    }
  }
}

test "each potter's column in the ledger has their pots' prices, and adds them up" (
  seed: Int,
  wood: Wood,
) {
  set_time_limit(120s)
  moves = random_moves(seed)
  var player = player_after(seed, moves, wood)
  lines = player.press("\r".repeat(8)).lines().map(line => line.pad_end(80).char_list())
  model = Model(moves, wood)
  for seat, potter in Potter.all {
    column =
      lines[4..20].flat_map(line => copy line[2 + 26 * seat..][..26]).map(char => "{char}").join("")
    fired = model.pots().filter(((_, pot)) => pot.owner == potter)
    prices = fired.map(((place, pot)) => model.grade_and_price(place, pot).1)
    expect column.starts_with(potter.title)
    expect column.words().filter_map(word => (try word.strip_prefix("$")).to_int())
      == prices.sorted().reversed() + List.filled(6 - fired.size, 0) + [prices.sum()]
  }
}

// Returns a player at the first season page.
fn season_player(seed: Int) -> Player {
  var player = Player(App.in_season(Season.new(seed)))
  _ = player.press("\r")
  player
}

fn seed_where_wood_is_picked_by(picker: Potter) -> Int {
  first_seed(seed => Season.new(seed).wood_picker() == picker)
}

test "you pick the wood by the arrows and Enter" {
  var player = season_player(seed_where_wood_is_picked_by(:you))
  for (keys, wood) in [
    ("n"[..], "mixed"),
    (up, "apple"),
    (left, "pine"),
    (right, "apple"),
    (down, "mixed"),
  ] {
    screen = player.press(keys)
    expect screen.contains("You pick the wood.") and screen.contains("▶ {wood}")
  }

  expect player.press("{down}\r").contains("Round 1") and player.app.wood == :oak
}

test "you see a rival's wood and can't change it, and nobody loads before Enter" {
  rival = each(Potter.mei, :bruno)
  var player = season_player(seed_where_wood_is_picked_by(rival))
  (before, wood) = (player.press(""), player.app.wood)
  expect before.contains("{rival.title} picks {wood.name}.")
  expect player.press("{down}n") == before and player.wait(10s) == before
  expect player.press("\r").contains("Round 1")
  expect player.app.wood == wood and player.app.game.turns_taken == 0
}

fn model_of(app: App) -> Model {
  layout = app.game.kiln.layout
  var moves = List<Move>()
  for place in places {
    if layout.shelves[place.bay][place.level] { moves.push(Move { piece: :shelf, place }) }
    if layout.pot_at(place) is some(pot) { moves.push(Move { piece: :pot(pot), place }) }
  }

  Model(moves, app.wood)
}

test "a season's money and pay are the plain model's, however often you go back to the kiln" (
  seed: Int,
) {
  set_time_limit(120s)
  var player = season_player(seed), money = [0, 0, 0], pays = [20, 20, 20], burned = List<Wood>()
  for firing in 1..=3 {
    page = player.press("")
    expect page.contains("Firing {firing} of 3")
    for wood in Wood.all { expect page.contains(wood.name) == not burned.has(wood) }
    _ = player.press("{down}\r")
    burned.push(player.app.wood)
    player.fire_kiln()

    model = model_of(player.app)
    for (place, pot) in model.pots() {
      money[Int(pot.owner)] += model.grade_and_price(place, pot).1
    }

    for nth, glaze in Glaze.all {
      shape = player.app.orders[nth].shape
      expect page.contains("{glaze.name} {shape.name} ${pays[nth]}")
      if model.fills(glaze, shape) is some((_, pot)) {
        money[Int(pot.owner)] += replace(edit pays[nth], 0)
      }

      pays[nth] += 20
    }

    expect player.press("\rn".repeat(6) + "\r".repeat(2 * firing - 1)).contains("Takings")
    (you, mei, bruno) = (money[0], money[1], money[2])
    expect plain_lines(player.press("n")).has(
      if firing < 3 {
        "Money You ${you} Mei ${mei} Bruno ${bruno}"
      } else {
        "Money ${you} ${mei} ${bruno}"
      }
    )
  }

  last_page = player.press("")
  expect last_page.contains("the season") and player.press("\r{down}?\t\r") == last_page
  expect plain_lines(player.press("ny")).has("Money You $0 Mei $0 Bruno $0")
  expect player.app.skill == :journeyman and player.app.season?.seed != seed
}

// The keys that matter here come up most often.
const any_keys = "nnnnyy\r\r?Ys\t "

test "no keys take a step out of a season, except y while the question is on the screen" (
  steps_from_the_end: u8,
  choices: Choices,
) {
  set_time_limit(120s)
  finished = save_of(whole_season(8))
  steps = finished.steps
  begun = Saved { ..finished, steps: steps[..steps.size - steps_from_the_end % 3] }
  var player = Player(App.resume(begun))
  var screen = player.press("\r")
  for choice in choices {
    key = "{Char(any_keys[choice % any_keys.size])}"
    (before, is_agreed) = (player.app.steps, key == "y" and screen.contains(question))
    screen = player.press(key)
    expect player.app.steps.first_items(before.size) == if is_agreed { [] } else { before }
  }
}

fn asked_player() -> Player {
  app = App { ..whole_season(8), is_showing_rules: false }
  var player = Player(app)
  expect player.press("n").contains(question)
  player
}

test "any key but y, q and Ctrl-C only withdraws the question, and so does a paste" {
  var player = asked_player()
  last_page = paint(App { ..player.app, is_asking: false }).frame.text()
  for keys in [
    "n"[..],
    "?",
    "\r",
    "\t",
    "Y",
    "s",
    up,
    "\x1b[15~",
    "\x19",
    "\x1a",
    "\x1b[200~y\x1b[201~",
  ] {
    expect player.press(keys) == last_page and player.press("y") == last_page
    expect player.press("n").contains(question) and not player.session.has_quit()
  }
}

test "the question can't be answered while the terminal is too small to show it" {
  var player = asked_player()
  player.session.resize((60, 20))
  for keys in ["", "y"] { _ = player.press(keys) }
  player.session.resize((80, 24))
  expect player.press("").contains(question)
}

test "every screen of a season has room to say that it's not saved" (seed: Int) {
  set_time_limit(120s)
  var player = season_player(seed)
  while not player.app.is_season_over() {
    if player.app.stage is :loading and player.app.is_rivals_turn() {
      player.app.play_rival()
    } else {
      _ = player.press(if player.app.stage is :ledger(_) { "n" } else { "\r" })
    }

    expect_room_for_notice(player.app)
  }

  expect_room_for_notice(App { ..player.app, is_showing_rules: true })
  expect_room_for_notice(App { ..player.app, is_asking: true })
}

fn expect_room_for_notice(app: App) {
  warned = paint(App { ..app, has_save_failed: true }).frame.text()
  expect warned.contains(" Not saved")
  expect plain_lines(warned.replace("Not saved", "")) == plain_lines(paint(app).frame.text())
}

test "s on the rules page explains seasons, and the rules always open at their first page" {
  var player = first_player()
  expect player.press("s?").contains("s seasons")
  expect player.press("s\t").contains("--season FILE") and player.app.skill == :apprentice
  expect player.press("s").contains("S H A R E D")
  expect player.press(each("s\r", "s?")).contains("Your turn")
  expect player.press("?").contains("S H A R E D")
}

test "the longest orders and leaders show whole, also beside a failed save" {
  var season = Season.new(8)
  for wood in [Wood.oak, :pine] { season.finish_firing(wood, []) }
  kiln =
    loaded("bruno ash jar B1, urn A1, shelf A3, bruno celadon cup A3, shelf A5, bruno ash urn B3")
  shapes: List<Shape> = [:urn, :jar, :cup]
  app = App {
    ..App.in_season(season),
    stage: :loading,
    is_showing_rules: false,
    game: game_with(kiln, :mei),
    wood: :mixed,
    orders: season.orders().map(order => Order { ..order, shape: shapes[Int(order.glaze)] }),
    has_save_failed: each(false, true),
  }

  var player = Player(app)
  screen = player.press("")
  expect screen.contains("Not saved") == player.app.has_save_failed
  expect screen.lines()[picture.panel_line - 1].trim()
    == "mixed wood  ▲urn $60 Bruno A1 117  ∴jar $60 Bruno B1 44   ○cup $60 Bruno A3 13"
  expect player.app.orders.map(order => model_of(player.app).leader(order.glaze, order.shape))
    == ["Bruno A1 117", "Bruno B1 44", "Bruno A3 13"]
}

test "the loading screens of seed 8 are as they were before there were leaders, colors and all" {
  var app = App { ..App.new(8), is_showing_rules: false }, screens = ""
  loop {
    for part in paint(app).frame.runs().flat_map(line => line) {
      screens += "{part.text}{part.style}"
    }

    if app.game.is_over { break }
    if app.is_your_turn() { app.place_piece() } else { app.play_rival() }
  }

  // If you mean to change how a single game's loading looks, put the new digest here.
  expect codec.hex(sha256.sha256(screens)).first_bytes(16) == "f31276fafb5e59a2"
}

// Sends these keys, and checks the screen as a terminal with these colors shows it.
fn Player.expect_legible(edit self, keys: Str, palette: ColorSupport) {
  expect hard_to_see(as_shown(@render(keys, palette), palette), palette) == []
}

// Looks at the fire, at each row as it comes down and at the takings.
fn Player.expect_legible_firing(edit self, palette: ColorSupport) {
  for keys in ["f", "f", "\r"] { @expect_legible(keys, palette) }
  for tick in [10, 25, 40, 69] {
    @app.stage = :firing(tick)
    @expect_legible("", palette)
  }

  while @app.stage is not :ledger(_) { @expect_legible("\r", palette) }
}

test "every page of a season can be read in 16, 256 and full color" {
  set_time_limit(120s)
  palette = each(ColorSupport.ansi16, :ansi256, :true_color)
  var player = season_player(8)
  player.app.has_save_failed = true
  for keys in ["?", "s", "\r"] { player.expect_legible(keys, palette) }
  while not player.app.is_season_over() {
    player.expect_legible("\r", palette)
    while not player.app.game.is_over {
      for keys in ["f", "f"] { player.expect_legible(keys, palette) }
      if player.app.is_your_turn() { player.app.place_piece() } else { player.app.play_rival() }
    }

    player.expect_legible_firing(palette)
    player.expect_legible("n", palette)
  }

  player.expect_legible("n", palette)
}

test "any kiln can be read with any wood, from a held piece to the takings" (
  seed: Int,
  wood: Wood,
  cursor: Place,
) {
  set_time_limit(120s)
  palette = [ColorSupport.ansi16, :ansi256, :true_color][seed.floor_mod(3)]
  moves = random_moves(seed)
  var loading = player_after(seed, moves[..seed.floor_mod(moves.size)], wood)
  loading.app.cursor = cursor
  for keys in ["f", "f", " "] { loading.expect_legible(keys, palette) }

  var loaded_up = player_after(seed, moves, wood)
  loaded_up.expect_legible_firing(palette)
}
