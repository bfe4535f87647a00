import ./helpers { at, loaded }

fn words(runs: [Run]) -> Text { runs.map(part => part.text).join("").trim() }

test "the forecast gives the amount and the grade" {
  expect words(forecast(loaded("urn I1").layout, at("I1"))) == "I1 as things stand: 70 heat: fine"
  expect words(forecast(loaded("cup H1, urn I1").layout, at("H1")))
    == "H1 as things stand: 14 heat, shielded by I1: fine"
  expect words(forecast(loaded("cup I1").layout, at("I1")))
    == "I1 as things stand: 70 heat, no bigger pot in front yet: spoiled"
}

test "the pots whose grades would change are listed" {
  before = "cup H1, shelf G2, jar G2"
  expect words(side_effects(loaded(before).layout, loaded("{before}, urn I1").layout))
    == "Would help H1   Would hurt G2"
  expect side_effects(loaded(before).layout, loaded("{before}, urn A1").layout).is_empty()
}
