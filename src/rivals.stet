// How the computer's potters choose. For each move they imagine the rest of the loading
// several times, fire those kilns, and keep the move that did best.
import random { Rng }
import ./firing { outcomes }
import ./flame { Wood }
import ./game { Game, Move, is_legal }
import ./orders { Order, Sale }
import ./pots { Potter }

// A rival notices only so many of its moves, and imagines about `loadings` loadings each time that
// it halves the list. A master notices them all.
pub table Skill | moves_noticed: Size? | loadings: Int {
  apprentice    | 3                    | 12
  journeyman    | 8                    | 32
  master        | none                 | 120
}

// What a coin in another potter's earnings is worth, where one's own is worth 4. Mei minds her own
// pots, and Bruno will give up a little to spoil someone else's.
table spite(potter: Potter) -> Int {
  :bruno       => 2
  :you or :mei => 0
}

type Candidate { move: Move, score: Int = 0 }

pub fn choose(game: Game, wood: Wood, orders: [Order], skill: Skill, edit rng: Rng) -> Move {
  claim is_legal(game, result)

  var candidates = game.legal_moves().map(move => Candidate { move })
  rng.shuffle(edit candidates)
  if skill.moves_noticed is some(most) { candidates.truncate(most) }
  while candidates.size > 1 {
    invariant every candidate in candidates { is_legal(game, candidate.move) }

    tries = skill.loadings.ceil_div(candidates.size)
    for edit candidate in candidates {
      for _ in 0..tries {
        candidate.score += imagine(game, wood, orders, candidate.move, edit rng)
      }
    }

    candidates.sort_by(candidate => -candidate.score)
    candidates.truncate(candidates.size.ceil_div(2))
  }

  (candidates.first() else panic("a potter with no move was given a turn")).move
}

// Plays this move and then random ones to the end, and returns how well the mover does.
fn imagine(game: Game, wood: Wood, orders: [Order], move: Move, edit rng: Rng) -> Int {
  var future = copy game, next = move
  loop {
    future.play(next) catch reason { panic("a legal move was refused: {reason}") }
    next = rng.choice(future.legal_moves()) else break
  }

  sale = Sale(outcomes(future.kiln.layout, wood), orders)
  mover = game.mover()
  Potter.all.sum(potter => sale.earnings(potter) * if potter == mover { 4 } else { -spite(mover) })
}
