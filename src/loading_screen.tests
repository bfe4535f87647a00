import ./game { Move }
import ./helpers { at, loaded, loaded_by, random_load }
import ./layout { Level, bays }
import ./model { Model }
import ./season { Season }

fn words(runs: [Run]) -> Text { runs.map(part => part.text).join("").trim() }

test "the forecast gives the amount and the grade" {
  expect words(forecast(loaded("urn I1").layout, :mixed, at("I1")))
    == "I1 as things stand: 70 heat: fine"
  expect words(forecast(loaded("cup H1, urn I1").layout, :mixed, at("H1")))
    == "H1 as things stand: 14 heat, shielded by I1: fine"
  expect words(forecast(loaded("cup I1").layout, :mixed, at("I1")))
    == "I1 as things stand: 70 heat, not shielded: spoiled"
}

test "the forecast doesn't deny a bigger pot that's in front" {
  expect words(forecast(loaded("cup B1, urn C1, cup A1").layout, :mixed, at("A1")))
    == "A1 as things stand: 8 heat, not shielded: plain"
}

test "each forecast in a game says just what the plain model gives the pot" (
  seed: Int,
  wood: Wood,
) {
  steps = random_load(seed)
  for turn, (piece, place) in steps {
    :pot(pot) = piece else continue
    so_far = steps[..turn + 1]
    model = Model(so_far, wood)
    (grade, _) = model.grade_and_price(place, pot)
    expect words(forecast(loaded_by(so_far).layout, wood, place))
      == "{place.label()} as things stand: {model.got(place, pot)}: {grade.name}"
  }
}

test "the pots whose grades would change are listed" {
  before = "cup H1, shelf G2, jar G2"
  expect words(side_effects(loaded(before).layout, loaded("{before}, urn I1").layout, :mixed))
    == "Would help H1   Would hurt G2"
  expect side_effects(loaded(before).layout, loaded("{before}, urn A1").layout, :mixed).is_empty()
}

test "the only bay that a refusal calls closed is the first closed one under the piece" (
  seed: Int,
  level: Level,
) {
  set_time_limit(120s)
  var app = App.new(seed)
  for (piece, place) in random_load(seed) {
    if app.is_your_turn() {
      app.pick(app.choices().find(piece) else panic("it isn't in your hand"))
      first_closed = app.game.round() + 1
      for bay in 0..bays {
        app.cursor = Place { bay, level }
        var page = Sheet.new()
        draw(edit page, app)
        (said, label) = (page.frame.text().lines()[panel_line + 2].trim(), app.cursor.label())
        if bay >= first_closed {
          expect said == "{label}: That bay isn't open yet. One more opens each round."
        } else if piece is :shelf and bay + 1 == first_closed and first_closed < bays {
          letter = "ABCDEFGHI".char_list()[first_closed]
          expect said == "{label}: The shelf would reach into bay {letter}, which isn't open yet."
        } else {
          expect not said.contains("open")
        }
      }
    }

    app.game.play(Move { piece, place })
  }
}

test "you're told when your pieces have nowhere to go" {
  // Your shelves are used up first, and everyone takes the place nearest the door.
  var was_stuck = false
  for seed in 0..20 {
    var app = App.new(seed)
    while not app.game.is_over {
      app.game.play(app.game.legal_moves().last() else panic("no move"))
    }

    var page = Sheet.new()
    draw(edit page, app)
    is_stuck = not app.game.hand(:you).is_empty()
    expect page.frame.text().contains("None of your pieces has anywhere to go.") == is_stuck
    was_stuck = was_stuck or is_stuck
  }

  expect was_stuck
}

test "a season's loading shows the wood, its flow and forecast, and each order with its pay" (
  seed: Int,
  wood: Wood,
) {
  var season = Season.new(seed)
  season.finish_firing(if wood is :oak { :pine } else { :oak }, [])
  var app = App { ..App.in_season(season), wood }, page = Sheet.new()
  var steps = List<(Piece, Place)>()
  while app.is_rivals_turn() {
    move = app.game.legal_moves().last() else panic("the mover is stuck")
    app.game.play(move)
    steps.push((move.piece, move.place))
  }

  app.pick(0)
  draw(edit page, app)
  lines = page.frame.text().lines()
  shapes = app.orders.map(order => order.shape.name)
  expect lines[panel_line - 1].trim()
    == "Wood: {wood.name}   Orders: ▲ copper {shapes[0]} $40  ∴ ash {shapes[1]} $40  "
      + "○ celadon {shapes[2]} $40"

  :pot(pot) = app.choices()[0] else panic("your first piece isn't a pot")
  model = Model(steps + [(:pot(pot), app.cursor)], wood)
  expect lines[panel_line + 2].contains(": {model.got(app.cursor, pot)}: ")
  for level, heat in model.streams(:heat, bays - 1) {
    expect lines[line_under(level) - 2].trim().ends_with(" {heat}")
  }
}

test "loading outside a season says nothing of wood or orders" {
  var page = Sheet.new()
  draw(edit page, App.new(8))
  expect not page.frame.text().contains(each("Wood", "Orders"))
}
