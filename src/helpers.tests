// What the tests share: short ways to write places, pots and kilns, to play, and to read a screen.
import random
import extra/tui { Run }
import ./app { App }
import ./firing { Outcome, takings }
import ./game { Game, Move }
import ./kiln { Kiln, Piece }
import ./layout { Place, places }
import ./pots { Glaze, Grade, Pot, Potter, Shape }
import ./saved { Saved }
import ./season { Season }

pub const cup = Pot { owner: :you, shape: :cup, glaze: :celadon }
pub const jar = Pot { owner: :mei, shape: :jar, glaze: :ash }
pub const urn = Pot { owner: :bruno, shape: :urn, glaze: :copper }

pub const question = "Start a new season in place of the saved one?"

pub fn your(glaze: Glaze, shape: Shape) -> Piece { :pot(Pot { owner: :you, shape, glaze }) }

pub fn at(label: Str) -> Place {
  places.first_where(place => place.label() == label) else panic("there's no place {label}")
}

pub fn put(piece: Piece, label: Str) -> Move { Move { piece, place: at(label) } }

fn named_pot(name: Str) -> Pot? {
  [owner, glaze, shape] = name.words().list() else return none
  Pot {
    owner: try Potter.from_name(owner),
    glaze: try Glaze.from_name(glaze),
    shape: try Shape.from_name(shape),
  }
}

// Loads a kiln from a list such as "cup A1, shelf A2, mei ash urn B2".
pub fn loaded(load: Str) -> Kiln {
  var kiln = Kiln.new()
  for entry in load.split(',') {
    (name, some(label)) = entry.trim().cut_last(' ') else panic("{entry} has no place")
    piece: Piece = match name {
      "cup" => :pot(cup)
      "jar" => :pot(jar)
      "copper jar" => :pot(Pot { ..jar, glaze: :copper })
      "celadon jar" => :pot(Pot { ..jar, glaze: :celadon })
      "urn" => :pot(urn)
      "ash urn" => :pot(Pot { ..urn, glaze: :ash })
      "shelf" => :shelf
      else => :pot(named_pot(name) else panic("{name} isn't a piece"))
    }

    kiln.place(piece, at(label)) catch reason { panic("{entry} was refused: {reason}") }
  }

  kiln
}

// Loads a kiln from generated attempts, and leaves out those that are refused.
pub fn loaded_by(attempts: [Move]) -> Kiln {
  var kiln = Kiln.new()
  for move in attempts {
    kiln.place(move.piece, move.place) catch _ {}
  }

  kiln
}

// Plays a whole game at random, and returns its moves.
pub fn random_moves(seed: Int) -> List<Move> {
  var rng = random.new(seed), moves = List<Move>()
  var game = Game.new(edit rng)
  while rng.choice(game.legal_moves()) is some(move) {
    game.play(move) catch reason { panic("a legal move was refused: {reason}") }
    moves.push(move)
  }

  moves
}

// Packs a kiln from the back with more pieces than a game has, so that some bays have no gap.
pub fn crammed_moves(seed: Int) -> List<Move> {
  var rng = random.new(seed), moves = List<Move>(), kiln = Kiln.new()
  for place in places {
    pot = Pot {
      owner: Potter.all[rng.below(3)],
      shape: Shape.all[rng.below(3)],
      glaze: Glaze.all[rng.below(3)],
    }

    for piece in [Piece.shelf, :pot(pot)] {
      if rng.below(8) == 0 { continue }
      kiln.place(piece, place) catch _ { continue }
      moves.push(Move { piece, place })
    }
  }

  moves
}

// The moves that load two full kilns, one by a game and one crammed.
pub fn full_kilns(seed: Int) -> List<List<Move>> { [random_moves(seed), crammed_moves(seed)] }

fn sold_as(pot: Pot, grade: Grade) -> Outcome {
  Outcome { place: at("A1"), pot, amount: 0, shield: none, grade }
}

// Finishes a firing with these takings, in which these potters fill the copper, ash and celadon
// orders. Spoiled urns, at $5 each, make up the sums.
pub fn sell(edit season: Season, sums: [Int], fillers: [Potter?]) {
  var sold = List<Outcome>()
  for order in season.orders() {
    owner = fillers[Int(order.glaze)] else continue
    sold.push(sold_as(Pot { owner, glaze: order.glaze, shape: order.shape }, :prize))
  }

  for owner in Potter.all {
    while takings(sold, owner) < sums[Int(owner)] {
      sold.push(sold_as(Pot { owner, glaze: :ash, shape: :urn }, :spoiled))
    }
  }

  season.finish_firing(season.rivals_wood(), sold)
}

pub fn words(line: [Run]) -> Text { line.map(part => part.text).join("").trim_end() }

// The lines of a screen, with single spaces between their words.
pub fn plain_lines(screen: Str) -> List<Text> {
  screen.lines().map(line => line.words().list().join(" "))
}

pub fn first_seed(is_wanted: fn(Int) -> Bool) -> Int {
  var seed = 0
  while not is_wanted(seed) { seed += 1 }
  seed
}

// Picks this move's piece, and holds it over its place.
pub fn hold(edit app: App, move: Move) {
  app.pick(app.choices().find(move.piece) else panic("it isn't in your hand"))
  app.cursor = move.place
}

// Takes the next step of a season. You pick the second wood, and take each place that's offered.
pub fn take_step(edit app: App) {
  match app.stage {
    :season_page => {
      app.next_wood(1)
      app.start_loading()
    }
    :loading if app.is_your_turn() => app.place_piece()
    :loading if app.is_rivals_turn() => app.play_rival()
    :opening(door) if door.is_done() => {
      app.flip_takings()
      app.finish_firing()
    }
    else => {
      app.light_fire()
      app.let_cool()
      app.take_down_row()
    }
  }
}

pub fn whole_season(seed: Int) -> App {
  var app = App.in_season(Season.new(seed))
  while not app.is_season_over() { take_step(edit app) }
  app
}

pub fn save_of(app: App) -> Saved { app.saved() else panic("it isn't a season") }
