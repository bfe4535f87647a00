// The loading of one kiln: the potters' hands, whose turn it is, and when the door is bricked up.
import random { Rng }
import ./kiln { Kiln, Piece, Refusal, is_added, is_bare, is_kept_out_by, may_go }
import ./layout { Bay, Layout, Place, bays, places }
import ./pots { Glaze, Pot, Potter, Shape }

// How many seeds a new game is drawn from.
pub const seeds = 1 << 48

const shelves_each = 3
const bays_open_at_first = 2

pub data Move { piece: Piece, place: Place }

// Two bays are open in the first round of three turns, and one more in each round after it.
spec fn is_bay_open(turns_taken: Int, bay: Int) -> Bool { bay < 2 + turns_taken / 3 }

spec fn is_open(turns_taken: Int, move: Move) -> Bool {
  is_bay_open(turns_taken, move.place.bay + if move.piece is :shelf { 1 } else { 0 })
}

spec fn is_allowed(layout: Layout, turns_taken: Int, move: Move) -> Bool {
  opaque
  is_open(turns_taken, move) and may_go(layout, move.piece, move.place)
}

spec fn has_a_move(layout: Layout, turns_taken: Int, hand: [Piece]) -> Bool {
  any piece in hand {
    any place: Place { is_allowed(layout, turns_taken, Move { piece, place }) }
  }
}

// Whose turn it is after this many. The turns go round the seats in order.
spec fn seat_after(first: Potter, turns_taken: Int) -> Int { (Int(first) + turns_taken) % 3 }

// Whether the potter whose turn that is has somewhere to put a piece, as the kiln stands now.
spec fn can_take_turn(game: Game, turns_taken: Size) -> Bool {
  has_a_move(game.kiln.layout, turns_taken, game.hands[seat_after(game.first, turns_taken)])
}

// Whether this is a move that the potter whose turn it is may make.
pub spec fn is_legal(game: Game, move: Move) -> Bool {
  game.hands[seat_after(game.first, game.turns_taken)].has(move.piece)
    and is_allowed(game.kiln.layout, game.turns_taken, move)
}

pub type Game {
  pub readonly kiln: Kiln,
  pub readonly hands: [List<Piece>; 3],
  pub readonly first: Potter,
  // Turns that were missed count too.
  pub readonly turns_taken: Size = 0,
  pub readonly is_over: Bool = false,
}

// Everyone gets the same pieces, and the seed decides who goes first unless that's given.
pub fn Game.new(edit rng: Rng, first: Potter? = none) -> Game {
  claim first is none or result.first == first
  claim is_bare(result.kiln.layout) and result.turns_taken == 0 and not result.is_over
  claim every potter: Potter {
    hand = result.hands[Int(potter)]
    hand.size == 9 and every at, piece in hand {
      match result.hands[0][at] {
        :pot(yours) => at < 6 and piece == :pot(Pot { ..yours, owner: potter })
        :shelf => at >= 6 and piece is :shelf
      }
    }
  }

  wares = deal(edit rng)
  Game {
    kiln: Kiln.new(),
    hands: [hand_of(:you, wares), hand_of(:mei, wares), hand_of(:bruno, wares)],
    first: first else Potter.all[rng.below(3)],
  }
}

// Two pots of each glaze, and two of each shape. Nothing is bigger than an urn, so it's never
// given celadon.
fn deal(edit rng: Rng) -> List<(Glaze, Shape)> {
  var shapes: List<Shape> = [:cup, :cup, :jar, :jar]
  rng.shuffle(edit shapes)
  shapes.extend([:urn, :urn])
  rng.shuffle(edit shapes[2..])
  glazes: List<Glaze> = [:celadon, :ash, :copper]
  List.filled_by(6, i => (glazes[i / 2], shapes[i]))
}

fn hand_of(owner: Potter, wares: [(Glaze, Shape)]) -> List<Piece> {
  var hand = wares.map(((glaze, shape)) => Piece.pot(Pot { owner, shape, glaze }))
  hand.grow_by(shelves_each, :shelf)
  hand
}

pub fn Game.hand(self, potter: Potter) -> [Piece] { @hands[Int(potter)] }

pub fn Game.mover(self) -> Potter {
  claim Int(result) == seat_after(@first, @turns_taken)

  Potter.all[(Int(@first) + @turns_taken) % 3]
}

pub fn Game.round(self) -> Int { @turns_taken / 3 + 1 }

// The potters back out toward the door by one bay in each round.
pub fn Game.open_bays(self) -> Int { min(bays_open_at_first + @round() - 1, bays) }

// Returns why the piece can't go there in this round, or none if it can.
pub fn Game.refusal(self, move: Move) -> Refusal? {
  claim (result is none) == is_allowed(@kiln.layout, @turns_taken, move)

  // The reason that the player is given is true.
  claim match result {
    none => true
    some(:not_open) => not is_bay_open(@turns_taken, move.place.bay)
    some(:front_not_open(front)) => move.piece is :shelf
      and front == move.place.bay + 1
      and is_bay_open(@turns_taken, move.place.bay)
      and not is_bay_open(@turns_taken, front)
    some(reason) => is_kept_out_by(@kiln.layout, move.piece, move.place, reason)
  }

  if move.place.bay >= @open_bays() { return :not_open }
  if move.piece is :shelf and Bay.of(move.place.bay + 1) is some(front) and front >= @open_bays() {
    return :front_not_open(front)
  }

  @kiln.refusal(move.piece, move.place)
}

pub fn Game.can_place(self, potter: Potter) -> Bool {
  claim result == has_a_move(@kiln.layout, @turns_taken, @hands[Int(potter)])

  @hand(potter).any(piece => places.any(place => @refusal(Move { piece, place }) is none))
}

pub fn Game.legal_moves(self) -> List<Move> {
  claim every move: Move { result.has(move) == is_legal(self, move) }

  var moves = List<Move>()
  hand = @hand(@mover())
  for at, piece in hand {
    invariant every move: Move {
      moves.has(move) == (hand[..at].has(move.piece) and is_legal(self, move))
    }

    if hand[..at].has(piece) { continue }
    for done, place in places {
      invariant every move: Move {
        moves.has(move)
          == (is_legal(self, move)
            and (hand[..at].has(move.piece)
              or (move.piece == piece and places[..done].has(move.place))))
      }

      if @refusal(Move { piece, place }) is none { moves.push(Move { piece, place }) }
    }
  }

  moves
}

// Plays the mover's turn, and then skips anyone who has nowhere to put a piece.
pub fn Game.play(edit self, move: Move) {
  spec mover = seat_after(old @first, old @turns_taken)
  claim succeeds == is_legal(old self, move)
  claim if fails { self == old self }

  // That piece goes from the mover's hand to that place, and no other piece moves.
  claim if succeeds {
    is_added(old @kiln.layout, @kiln.layout, move.piece, move.place)
  }

  claim if succeeds {
    any at, piece in old @hands[mover] {
      piece == move.piece and @hands[mover] == (old @hands[mover]).without(at)
    }
  }

  claim every other in 0..3 { other == mover or @hands[other] == (old @hands)[other] }

  // The turn passes on, and only a potter with no move is skipped.
  claim @first == old @first
  claim if succeeds {
    @turns_taken > old @turns_taken
      and every skipped in old @turns_taken + 1..@turns_taken { not can_take_turn(self, skipped) }
  }

  claim if succeeds { @is_over or can_take_turn(self, @turns_taken) }

  // Loading ends exactly when every bay is open and nobody has a move.
  claim if succeeds {
    @is_over
      == (2 + @turns_taken / 3 >= bays
        and every hand in @hands { not has_a_move(@kiln.layout, @turns_taken, hand) })
  }

  seat = Int(@mover())
  at = @hands[seat].find(move.piece) else fail Refusal.not_in_hand
  if @refusal(move) is some(reason) { fail reason }
  @kiln.place(move.piece, move.place)
  _ = @hands[seat].remove(at)
  loop {
    @turns_taken += 1
    @is_over =
      @open_bays() == bays and not (@can_place(:you) or @can_place(:mei) or @can_place(:bruno))
    if @is_over or @can_place(@mover()) { return }
  }
}
