import random

// Plays a whole game in which you move at random.
fn takings_against(skill: Skill, seed: Int) -> List<Int> {
  var rng = random.new(seed)
  var game = Game.new(edit rng)
  while not game.is_over {
    move = if game.mover() is :you {
      rng.choice(game.legal_moves()) else panic("you have no move")
    } else {
      choose(game, :mixed, skill, edit rng)
    }

    game.play(move)
  }

  Potter.all.map(potter => takings(outcomes(game.kiln.layout, :mixed), potter))
}

test "rivals play whole games by the rules, and the same seed repeats a game" {
  seed = each(0..5)
  expect takings_against(:apprentice, seed) == takings_against(:apprentice, seed)
}

test "both rivals do far better than chance" {
  set_time_limit(120s)
  games = List.filled_by(6, seed => takings_against(:journeyman, seed))
  (you, mei, bruno) =
    (games.sum(sums => sums[0]), games.sum(sums => sums[1]), games.sum(sums => sums[2]))
  expect min(mei, bruno) > you * 5 / 4
}
