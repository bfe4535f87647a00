// The loading of one kiln: the potters' hands, whose turn it is, and when the door is bricked up.
import random { Rng }
import ./kiln { Kiln, Piece, Refusal }
import ./layout { Place, bays, places }
import ./pots { Glaze, Pot, Potter, Shape }

const shelves_each = 3
const bays_open_at_first = 2

pub data Move { piece: Piece, place: Place }

pub type Game {
  pub readonly kiln: Kiln,
  pub readonly hands: [List<Piece>; 3],
  pub readonly first: Potter,
  // Turns that were missed count too.
  pub readonly turns_taken: Size = 0,
  pub readonly is_over: Bool = false,
}

// Everyone gets the same pieces, and the seed decides who goes first.
pub fn Game.new(edit rng: Rng) -> Game {
  wares = deal(edit rng)
  Game {
    kiln: Kiln.new(),
    hands: [hand_of(:you, wares), hand_of(:mei, wares), hand_of(:bruno, wares)],
    first: Potter.all[rng.below(3)],
  }
}

// Two pots of each glaze, and two of each shape. Nothing is bigger than an urn, so it's never
// given celadon.
fn deal(edit rng: Rng) -> List<(Glaze, Shape)> {
  var shapes: List<Shape> = [:cup, :cup, :jar, :jar]
  rng.shuffle(edit shapes)
  shapes.extend([:urn, :urn])
  rng.shuffle(edit shapes[2..])
  glazes: List<Glaze> = [:celadon, :ash, :copper]
  List.filled_by(6, i => (glazes[i / 2], shapes[i]))
}

fn hand_of(owner: Potter, wares: [(Glaze, Shape)]) -> List<Piece> {
  var hand = wares.map(((glaze, shape)) => Piece.pot(Pot { owner, shape, glaze }))
  hand.grow_by(shelves_each, :shelf)
  hand
}

pub fn Game.hand(self, potter: Potter) -> [Piece] { @hands[Int(potter)] }

pub fn Game.mover(self) -> Potter { Potter.all[(Int(@first) + @turns_taken) % 3] }

pub fn Game.round(self) -> Int { @turns_taken / 3 + 1 }

// The potters back out toward the door by one bay in each round.
pub fn Game.open_bays(self) -> Int { min(bays_open_at_first + @round() - 1, bays) }

// Returns why the piece can't go there in this round, or none if it can.
pub fn Game.refusal(self, move: Move) -> Refusal? {
  bays_needed = move.place.bay + if move.piece is :shelf { 2 } else { 1 }
  if @open_bays() < min(bays_needed, bays) { return :not_open }
  @kiln.refusal(move.piece, move.place)
}

pub fn Game.can_place(self, potter: Potter) -> Bool {
  @hand(potter).any(piece => places.any(place => @refusal(Move { piece, place }) is none))
}

pub fn Game.legal_moves(self) -> List<Move> {
  var moves = List<Move>()
  hand = @hand(@mover())
  for at, piece in hand {
    if hand[..at].has(piece) { continue }
    for place in places {
      if @refusal(Move { piece, place }) is none { moves.push(Move { piece, place }) }
    }
  }

  moves
}

// Plays the mover's turn, and then skips anyone who has nowhere to put a piece.
pub fn Game.play(edit self, move: Move) {
  spec mover = (old self).mover()
  claim succeeds == ((old self).hand(mover).has(move.piece) and (old self).refusal(move) is none)
  claim if fails { self == old self }
  claim if succeeds { @hand(mover).size == (old self).hand(mover).size - 1 }
  claim every other: Potter { other == mover or @hand(other) == (old self).hand(other) }
  claim if succeeds { @is_over or @can_place(@mover()) }
  claim if succeeds and @is_over {
    @open_bays() == bays and every potter: Potter { not @can_place(potter) }
  }

  seat = Int(@mover())
  at = @hands[seat].find(move.piece) else fail Refusal.not_in_hand
  if @refusal(move) is some(reason) { fail reason }
  @kiln.place(move.piece, move.place)
  _ = @hands[seat].remove(at)
  loop {
    @turns_taken += 1
    @is_over =
      @open_bays() == bays and not (@can_place(:you) or @can_place(:mei) or @can_place(:bruno))
    if @is_over or @can_place(@mover()) { return }
  }
}
