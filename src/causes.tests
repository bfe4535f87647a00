import ./firing { outcome_in, outcomes }
import ./game { Move }
import ./helpers { loaded, loaded_by, random_moves }
import ./kiln { Kiln }
import ./model { Model }

fn named(load: Str, label: Str) -> List<Text> {
  causes(loaded(load).layout, :mixed, outcome_in(load, label), :singly)
    .map(cause => "{cause.place.label()} {cause.change}")
}

test "a result names the pot that sheltered it" {
  // The urn keeps 11 of 70 and turns 44, and 1 of the other 15 rises. In the open, 65 would come.
  expect outcome_in("cup H1, urn I1", "H1").amount == 14
  expect named("cup H1, urn I1", "H1") == ["I1 -51"]
}

test "a result names the pot that turned flame toward it" {
  // The urn turns 88 onto level 3, and 12 of that 148 rises as 1 comes up from below.
  expect outcome_in("shelf G3, urn H3, urn I1", "H3").amount == 137
  expect named("shelf G3, urn H3, urn I1", "H3") == ["I1 77"]
}

test "the strongest cause is named first" {
  expect named("cup F1, cup G1, urn H1", "F1").map(name => name.first_bytes(2)) == ["H1", "G1"]
}

test "only a pot nearer the fire is ever a cause" (attempts: List<Move>, wood: Wood) {
  layout = loaded_by(attempts).layout
  for outcome in outcomes(layout, wood) {
    expect causes(layout, wood, outcome, :singly).all(cause => cause.place.bay > outcome.place.bay)
  }
}

test "a pot is named exactly when leaving it out of the load makes a difference" (
  attempts: List<Move>,
  wood: Wood,
) {
  var moves = List<Move>(), kiln = Kiln.new()
  for move in attempts {
    kiln.place(move.piece, move.place) catch _ { continue }
    moves.push(move)
  }

  for outcome in outcomes(kiln.layout, wood) {
    found = causes(kiln.layout, wood, outcome, :singly)
    for move in moves {
      if move.piece is :shelf or move.place == outcome.place { continue }
      others = outcomes(loaded_by(moves.filter(other => other != move)).layout, wood)
      without = others.first_where(other => other.place == outcome.place) else panic("it's gone")
      change = outcome.amount - without.amount
      expect found.filter(cause => cause.place == move.place).map(cause => cause.change)
        == if change.abs() >= 2 { [change] } else { [] }
    }
  }
}

// Returns the changes of 2 or more, the strongest first, and then from the back and from the floor.
fn worth_naming(found: [Cause]) -> List<Cause> {
  found
    .filter(cause => cause.change.abs() >= 2)
    .sorted_by(cause => (-cause.change.abs(), cause.place.bay, cause.place.level))
}

fn plain_credit(model: Model, place: Place, pot: Pot) -> Credit {
  (amount, feet) = (model.amount(place, pot), model.pots().map(((foot, _)) => foot))
  others = model.pots().filter(((foot, _)) => foot != place)
  missed = worth_naming(others.map(((foot, other)) => Cause {
    place: foot,
    pot: other,
    change: amount - model.keeping(feet.filter(kept => kept != foot)).amount(place, pot),
  }))

  alone = model.keeping([place]).amount(place, pot)
  is_told = missed.any(cause => (cause.change < 0) == (amount < alone))
  if (amount - alone).abs() < 2 or is_told { return Credit { singly: missed } }
  unnamed = others.filter(((foot, _)) => missed.all(cause => cause.place != foot))
  as_only_other = worth_naming(unnamed.map(((foot, other)) => Cause {
    place: foot,
    pot: other,
    change: model.keeping([place, foot]).amount(place, pot) - alone,
  }))

  same_way = as_only_other.filter(cause => (cause.change < 0) == (amount < alone))
  Credit { together: Together { change: amount - alone, named: same_way }, singly: missed }
}

test "a full kiln's results name the pots that the plain model does, in its order" (
  seed: Int,
  wood: Wood,
) {
  moves = random_moves(seed)
  (layout, model) = (loaded_by(moves).layout, Model(moves, wood))
  for outcome in outcomes(layout, wood) {
    expect credit(layout, wood, outcome) == plain_credit(model, outcome.place, outcome.pot)
  }
}

// How a cup, a jar and an urn in a row come out, and then what the cup owes to the other two.
fn three_pots_with(wood: Wood) -> List<Text> {
  layout = loaded("cup F1, jar G1, urn I1").layout
  sold = outcomes(layout, wood)
  sold.map(outcome => "{outcome.amount} {outcome.grade.name}")
    + credit(layout, wood, sold[0]).singly.map(cause => "{cause.place.label()} {cause.change}")
}

test "the wood changes the amounts, the grades and the causes" {
  expect three_pots_with(:mixed) == ["7 prize", "5 spoiled", "70 fine", "I1 -17", "G1 -5"]
  expect three_pots_with(:oak) == ["9 fine", "4 spoiled", "85 fine", "I1 -19", "G1 -7"]
  expect three_pots_with(:pine) == ["5 prize", "11 spoiled", "50 plain", "I1 -9", "G1 -5"]
  expect three_pots_with(:apple) == ["5 prize", "10 spoiled", "60 fine", "I1 -9", "G1 -5"]
}
