import random
import ./game { game_with }
import ./kiln { Kiln }
import ./orders { Order }
import ./picture { glaze_mark }
import ./pots { Glaze, Pot, Shape }
import ./helpers {
  at, first_seed, hold, loaded, loaded_by, plain_lines, put, random_moves, save_of, take_step,
  words, your,
}
import ./layout { Level, bays, places }
import ./model { Model }
import ./season { Season }

fn screen_of(app: App) -> Text {
  var page = Sheet.new()
  draw(edit page, app)
  page.frame.text()
}

fn floor_of(app: App) -> Text { plain_lines(screen_of(app))[panel_line - 1] }

test "the forecast gives the amount and the grade" {
  expect words(forecast(loaded("urn I1").layout, :mixed, at("I1")))
    == "I1 as things stand: 70 heat: fine"
  expect words(forecast(loaded("cup H1, urn I1").layout, :mixed, at("H1")))
    == "H1 as things stand: 14 heat, shielded by I1: fine"
  expect words(forecast(loaded("cup I1").layout, :mixed, at("I1")))
    == "I1 as things stand: 70 heat, not shielded: spoiled"
}

test "the forecast doesn't deny a bigger pot that's in front" {
  expect words(forecast(loaded("cup B1, urn C1, cup A1").layout, :mixed, at("A1")))
    == "A1 as things stand: 8 heat, not shielded: plain"
}

test "each forecast in a game says just what the plain model gives the pot" (
  seed: Int,
  wood: Wood,
) {
  moves = random_moves(seed)
  for turn, move in moves {
    :pot(pot) = move.piece else continue
    (place, so_far) = (move.place, moves[..turn + 1])
    model = Model(so_far, wood)
    (grade, _) = model.grade_and_price(place, pot)
    expect words(forecast(loaded_by(so_far).layout, wood, place))
      == "{place.label()} as things stand: {model.got(place, pot)}: {grade.name}"
  }
}

test "the pots whose grades would change are listed" {
  before = "cup H1, shelf G2, jar G2"
  expect words(side_effects(loaded(before).layout, loaded("{before}, urn I1").layout, :mixed))
    == "Would help H1   Would hurt G2"
  expect side_effects(loaded(before).layout, loaded("{before}, urn A1").layout, :mixed).is_empty()
}

test "the only bay that a refusal calls closed is the first closed one under the piece" (
  seed: Int,
  level: Level,
) {
  set_time_limit(120s)
  var app = App.new(seed)
  for move in random_moves(seed) {
    if app.is_your_turn() {
      hold(edit app, move)
      first_closed = app.game.round() + 1
      for bay in 0..bays {
        app.cursor = Place { bay, level }
        var page = Sheet.new()
        draw(edit page, app)
        (said, label) = (page.frame.text().lines()[panel_line + 2].trim(), app.cursor.label())
        if bay >= first_closed {
          expect said == "{label}: That bay isn't open yet. One more opens each round."
        } else if move.piece is :shelf and bay + 1 == first_closed and first_closed < bays {
          letter = "ABCDEFGHI".char_list()[first_closed]
          expect said == "{label}: The shelf would reach into bay {letter}, which isn't open yet."
        } else {
          expect not said.contains("open")
        }
      }
    }

    app.game.play(move)
  }
}

test "you're told when your pieces have nowhere to go" {
  // Your shelves are used up first, and everyone takes the place nearest the door.
  var was_stuck = false
  for seed in 0..20 {
    var app = App.new(seed)
    while not app.game.is_over {
      app.game.play(app.game.legal_moves().last() else panic("no move"))
    }

    var page = Sheet.new()
    draw(edit page, app)
    is_stuck = not app.game.hand(:you).is_empty()
    expect page.frame.text().contains("None of your pieces has anywhere to go.") == is_stuck
    was_stuck = was_stuck or is_stuck
  }

  expect was_stuck
}

test "a season's loading shows the wood, its flow and forecast, and each order with its pay" (
  seed: Int,
  wood: Wood,
) {
  var season = Season.new(seed)
  season.finish_firing(if wood is :oak { :pine } else { :oak }, [])
  var app = App { ..App.in_season(season), wood }, page = Sheet.new()
  var moves = List<Move>()
  while app.is_rivals_turn() {
    move = app.game.legal_moves().last() else panic("the mover is stuck")
    app.game.play(move)
    moves.push(move)
  }

  app.pick(0)
  draw(edit page, app)
  lines = page.frame.text().lines()
  shapes = app.orders.map(order => order.shape.name)

  :pot(pot) = app.choices()[0] else panic("your first piece isn't a pot")
  model = Model(moves + [Move { piece: :pot(pot), place: app.cursor }], wood)
  led = app.orders.map(order => model.leader(order.glaze, order.shape))
  expect floor_of(app)
    == "{wood.name} wood ▲{shapes[0]} $40 {led[0]} ∴{shapes[1]} $40 {led[1]} "
      + "○{shapes[2]} $40 {led[2]}"

  expect lines[panel_line + 2].contains(": {model.got(app.cursor, pot)}: ")
  for level, heat in model.streams(:heat, bays - 1) {
    expect lines[line_under(level) - 2].trim().ends_with(" {heat}")
  }
}

test "loading outside a season says nothing of wood or orders" {
  expect not screen_of(App.new(8)).contains(each("Wood", "Orders", "wood", "$", "none", "hidden"))
}

// A season's loading with this kiln, and $20 orders for these shapes in copper, ash and celadon.
fn loading(kiln: Kiln, wood: Wood, shapes: [Shape], mover: Potter) -> App {
  App {
    ..App.in_season(Season.new(8)),
    stage: :loading,
    game: game_with(kiln, mover),
    wood,
    orders: Glaze.all.map(glaze => Order { glaze, shape: shapes[Int(glaze)], pay: 20 }),
  }
}

test "nobody leads in an empty kiln" {
  expect floor_of(loading(Kiln.new(), :mixed, [:urn, :jar, :cup], :mei))
    == "mixed wood ▲urn $20 none ∴jar $20 none ○cup $20 none"
}

test "a pot leads if the wood makes it fine, and only the order for its own shape" {
  kiln = loaded("mei copper urn A1")
  (wood, leader) = each((Wood.mixed, "Mei A1 62"[..]), (:oak, "Mei A1 75"), (:pine, "none"))
  expect floor_of(loading(kiln, wood, [:urn, :jar, :cup], :bruno))
    == "{wood.name} wood ▲urn $20 {leader} ∴jar $20 none ○cup $20 none"
  expect floor_of(loading(kiln, each(Wood.all), [:cup, :jar, :cup], :bruno))
    .ends_with(" wood ▲cup $20 none ∴jar $20 none ○cup $20 none")
}

test "the piece that you hold counts where it fits, and not where it's refused" {
  var app = loading(loaded("mei copper urn A1"), :mixed, [:urn, :jar, :cup], :you)
  holds: List<(Move, Str)> = [
    (put(your(:copper, :urn), "B1"), "You B1 64"),
    (put(your(:copper, :urn), "B3"), "Mei A1 62"),
    (put(your(:celadon, :cup), "B1"), "Mei A1 68"),
    (put(:shelf, "A3"), "Mei A1 67"),
    (put(:shelf, "B2"), "none"),
  ]
  for (move, leader) in holds {
    hold(edit app, move)
    expect floor_of(app) == "mixed wood ▲urn $20 {leader} ∴jar $20 none ○cup $20 none"
  }

  hold(edit app, put(your(:copper, :urn), "B1"))
  app.place_piece()
  expect screen_of(app).contains("Mei is choosing")
  expect floor_of(app) == "mixed wood ▲urn $20 You B1 64 ∴jar $20 none ○cup $20 none"
}

test "each leader has the figure that grades it, whether the picture shows heat or ash" {
  kiln = loaded("mei celadon cup A1, bruno ash urn B1, you celadon cup C1")
  var waiting = loading(kiln, :apple, [:urn, :urn, :cup], each(Potter.mei, :bruno))
  var holding = loading(kiln, :apple, [:urn, :urn, :cup], :you)
  hold(edit holding, put(your(:copper, :urn), "D1"))
  for _ in 0..2 {
    expect floor_of(waiting) == "apple wood ▲urn $20 none ∴urn $20 Bruno B1 40 ○cup $20 Mei A1 5"
    expect floor_of(holding) == "apple wood ▲urn $20 none ∴urn $20 Bruno B1 29 ○cup $20 Mei A1 3"
    waiting.flip_shown()
    holding.flip_shown()
  }
}

test "of two pots with the same figure, the one nearer the back leads" {
  kiln = loaded("shelf A3, mei ash jar A3, you ash jar B1")
  expect outcomes(kiln.layout, :oak).map(outcome => outcome.amount) == [30, 30]
  expect floor_of(loading(kiln, :oak, [:urn, :jar, :cup], :bruno))
    == "oak wood ▲urn $20 none ∴jar $20 Mei A3 30 ○cup $20 none"
}

test "the leaders are hidden once the kiln is loaded, and while you hold the piece that ends it" {
  // Everyone places all nine pieces, so you're last if Mei is first.
  var app = App.in_season(Season.new(first_seed(seed => Season.new(seed).first is :mei)))
  app.start_loading()
  while not app.as_drawn().is_over {
    expect not floor_of(app).contains("hidden")
    take_step(edit app)
  }

  expect app.is_your_turn() and floor_of(app).count("hidden") == 3
  expect not floor_of(App { ..app, cursor: at("A1") }).contains("hidden")
  app.place_piece()
  expect app.game.is_over and floor_of(app).count("hidden") == 3
}

// What the floor should say of the kiln that these moves load, in a season's first firing.
fn modeled_floor(app: App, moves: [Move], is_finished: Bool) -> Text {
  model = Model(moves, app.wood)
  orders = app.orders.map(order => {
    leader = if is_finished { "hidden" } else { model.leader(order.glaze, order.shape) }
    "{glaze_mark(order.glaze)}{order.shape.name} $20 {leader}"
  })

  "{app.wood.name} wood {orders.join(" ")}"
}

test "the leaders are the plain model's on every turn, until they'd tell who fills the orders" (
  seed: Int,
  wood: Wood,
) {
  set_time_limit(120s)
  var rng = random.new(seed)
  var app = App { ..App.in_season(Season.new(seed)), stage: :loading, wood }
  var moves = List<Move>()
  while rng.choice(app.game.legal_moves()) is some(move) {
    (before, is_yours) = (modeled_floor(app, moves, false), app.is_your_turn())
    if is_yours {
      refused = places.filter(place => not app.game.legal_moves().has(Move { ..move, place }))
      hold(edit app, Move { ..move, place: rng.choice(refused) else panic("it fits everywhere") })
    }

    expect floor_of(app) == before

    if is_yours { hold(edit app, move) }
    while_held = floor_of(app)
    app.game.play(move)
    moves.push(move)
    after = modeled_floor(app, moves, is_finished: app.game.legal_moves().is_empty())
    expect while_held == if is_yours { after } else { before }
  }

  expect floor_of(app) == modeled_floor(app, moves, is_finished: true)
}

test "coming back shows the same leaders, whatever you hold and wherever" {
  // As near as the turns allow to Mei's copper urn alone on A1: Bruno has had to place a shelf.
  order = Order { glaze: :copper, shape: :urn, pay: 20 }
  found =
    first_seed(seed => Season.new(seed).first is :mei and Season.new(seed).orders().has(order))
  var staying = App.in_season(Season.new(found))
  staying.wood = :mixed
  staying.start_loading()
  for move in [
    put(:pot(Pot { owner: :mei, shape: :urn, glaze: :copper }), "A1"),
    put(:shelf, "A3"),
  ] {
    staying.game.play(move)
    staying.steps.push(:piece(move))
  }

  var back = App.resume(save_of(staying))
  for piece in staying.choices() {
    for place in places {
      hold(edit staying, Move { piece, place })
      hold(edit back, Move { piece, place })
      expect floor_of(back) == floor_of(staying)
    }
  }

  expect floor_of(back).contains("▲urn $20 Mei A1 67")
}
