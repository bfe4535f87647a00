import ./helpers { at }

fn new_game(seed: Int) -> Game {
  var rng = random.new(seed)
  Game.new(edit rng)
}

// A game in its fourth round with this kiln, where everyone has three shelves and one pot of each
// kind. It sets up positions that the order of turns wouldn't allow.
pub fn game_with(kiln: Kiln, mover: Potter) -> Game {
  wares = Glaze.all.flat_map(glaze => Shape.all.map(shape => (glaze, shape)))
  Game {
    kiln,
    hands: [hand_of(:you, wares), hand_of(:mei, wares), hand_of(:bruno, wares)],
    first: mover,
    turns_taken: 9,
  }
}

fn pots_in(hand: [Piece]) -> List<Pot> {
  hand.filter_map(piece => if piece is :pot(pot) { pot } else { none })
}

test "everyone starts with the same six pots and three shelves" (seed: Int) {
  game = new_game(seed)
  yours = pots_in(game.hand(:you))
  for shape in Shape.all { expect yours.count(pot => pot.shape == shape) == 2 }
  for glaze in Glaze.all { expect yours.count(pot => pot.glaze == glaze) == 2 }
  expect not yours.any(pot => pot.shape is :urn and pot.glaze is :celadon)
  for owner in Potter.all {
    expect pots_in(game.hand(owner)) == yours.map(pot => Pot { ..pot, owner })
    expect game.hand(owner).count(piece => piece is :shelf) == 3
  }
}

test "one more bay opens in each round" {
  var game = new_game(1)
  expect game.refusal(Move { piece: :shelf, place: at("B2") }) == :front_not_open(at("C2").bay)
  for label in ["A2", "A3", "A4"] {
    expect game.refusal(Move { piece: game.hand(game.mover())[0], place: at("C1") }) == :not_open
    game.play(Move { piece: :shelf, place: at(label) })
  }

  expect game.mover() == game.first and game.round() == 2
  expect game.refusal(Move { piece: game.hand(game.mover())[0], place: at("C1") }) is none
  expect game.refusal(Move { piece: game.hand(game.mover())[0], place: at("D1") }) == :not_open
}

test "nobody can place another potter's pot" {
  var game = new_game(1)
  other: Potter = if game.mover() is :you { :mei } else { :you }
  expect game.play(Move { piece: game.hand(other)[0], place: at("A1") }) fails :not_in_hand
}

test "a potter with nowhere to put a piece misses the turn, and plays when a bay opens" {
  yours = Piece.pot(Pot { owner: :you, shape: :cup, glaze: :ash })
  meis = Piece.pot(Pot { owner: :mei, shape: :cup, glaze: :ash })
  brunos = Piece.pot(Pot { owner: :bruno, shape: :cup, glaze: :ash })
  var game = Game { kiln: Kiln.new(), hands: [[yours], [meis], [brunos]], first: :you }
  game.play(Move { piece: yours, place: at("A1") })
  game.play(Move { piece: meis, place: at("B1") })
  expect game.mover() == :bruno and game.round() == 2 and not game.is_over
  game.play(Move { piece: brunos, place: at("C1") })
  expect game.is_over
}

test "any game ends, in turn, with every pot in the kiln or in its owner's hand" (seed: Int) {
  var game = new_game(seed), rng = random.new(seed)
  while not game.is_over {
    (mover, turns) = (game.mover(), game.turns_taken)
    game.play(rng.choice(game.legal_moves()) else panic("the mover is stuck"))
    expect game.turns_taken > turns
    if game.turns_taken == turns + 1 { expect Int(game.mover()) == (Int(mover) + 1) % 3 }
  }

  expect game.legal_moves().is_empty()
  for owner in Potter.all {
    in_kiln =
      places.filter_map(place => game.kiln.layout.pot_at(place)).filter(pot => pot.owner == owner)
    now = in_kiln + pots_in(game.hand(owner))
    dealt = pots_in(new_game(seed).hand(owner))
    expect now.size == 6
      and dealt.all(pot => now.count(other => other == pot) == dealt.count(other => other == pot))
  }
}
