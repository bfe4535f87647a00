import ./helpers { at, loaded, loaded_by, random_load }
import ./model { Model }

fn words(runs: [Run]) -> Text { runs.map(part => part.text).join("").trim() }

test "the forecast gives the amount and the grade" {
  expect words(forecast(loaded("urn I1").layout, at("I1"))) == "I1 as things stand: 70 heat: fine"
  expect words(forecast(loaded("cup H1, urn I1").layout, at("H1")))
    == "H1 as things stand: 14 heat, shielded by I1: fine"
  expect words(forecast(loaded("cup I1").layout, at("I1")))
    == "I1 as things stand: 70 heat, not shielded: spoiled"
}

test "the forecast doesn't deny a bigger pot that's in front" {
  expect words(forecast(loaded("cup B1, urn C1, cup A1").layout, at("A1")))
    == "A1 as things stand: 8 heat, not shielded: plain"
}

test "each forecast in a game says just what the plain model gives the pot" (seed: Int) {
  steps = random_load(seed)
  for turn, (piece, place) in steps {
    :pot(pot) = piece else continue
    so_far = steps[..turn + 1]
    model = Model(so_far)
    (grade, _) = model.grade_and_price(place, pot)
    expect words(forecast(loaded_by(so_far).layout, place))
      == "{place.label()} as things stand: {model.got(place, pot)}: {grade.name}"
  }
}

test "the pots whose grades would change are listed" {
  before = "cup H1, shelf G2, jar G2"
  expect words(side_effects(loaded(before).layout, loaded("{before}, urn I1").layout))
    == "Would help H1   Would hurt G2"
  expect side_effects(loaded(before).layout, loaded("{before}, urn A1").layout).is_empty()
}

test "you're told when your pieces have nowhere to go" {
  // Your shelves are used up first, and everyone takes the place nearest the door.
  var was_stuck = false
  for seed in 0..20 {
    var app = App.new(seed)
    while not app.game.is_over {
      app.game.play(app.game.legal_moves().last() else panic("no move"))
    }

    var page = Sheet.new()
    draw(edit page, app)
    is_stuck = not app.game.hand(:you).is_empty()
    expect page.frame.text().contains("None of your pieces has anywhere to go.") == is_stuck
    was_stuck = was_stuck or is_stuck
  }

  expect was_stuck
}
