import random
import ./firing { takings }
import ./layout { Layout }
import ./pots { Glaze, Shape }

// Plays a whole game in which you move at random. Only the rival who is told knows of the orders.
fn load_against(skill: Skill, seed: Int, orders: [Order], told: Potter?) -> Layout {
  var rng = random.new(seed)
  var game = Game.new(edit rng)
  while not game.is_over {
    move = if game.mover() is :you {
      rng.choice(game.legal_moves()) else panic("you have no move")
    } else {
      choose(game, :mixed, if game.mover() == told { orders } else { [] }, skill, edit rng)
    }

    game.play(move)
  }

  game.kiln.layout
}

fn takings_against(skill: Skill, seed: Int) -> List<Int> {
  sold = outcomes(load_against(skill, seed, [], none), :mixed)
  Potter.all.map(potter => takings(sold, potter))
}

test "rivals play whole games by the rules, and the same seed repeats a game" {
  seed = each(0..5)
  expect takings_against(:apprentice, seed) == takings_against(:apprentice, seed)
}

test "both rivals do far better than chance" {
  set_time_limit(120s)
  games = List.filled_by(6, seed => takings_against(:journeyman, seed))
  (you, mei, bruno) =
    (games.sum(sums => sums[0]), games.sum(sums => sums[1]), games.sum(sums => sums[2]))
  expect min(mei, bruno) > you * 5 / 4
}

fn orders_for(glaze: Glaze) -> List<Order> {
  Shape.all.map(shape => Order { glaze, shape, pay: 60 })
}

// If both knew, they'd mostly take the orders from each other.
test "a rival who knows of the orders fills far more than one who doesn't" {
  set_time_limit(120s)
  var knowing = 0, unaware = 0
  for seed in 0..30 {
    (told, untold): (Potter, Potter) = if seed % 2 == 0 { (:mei, :bruno) } else { (:bruno, :mei) }
    orders = orders_for(Glaze.all[seed % 3])
    sale = Sale(outcomes(load_against(:journeyman, seed, orders, told), :mixed), orders)
    knowing += sale.order_pay(told)
    unaware += sale.order_pay(untold)
  }

  expect knowing > unaware * 3 / 2
}

test "with the last piece, a master Mei makes the most that the wood and the orders allow" (
  seed: Int,
  wood: Wood,
  glaze: Glaze,
) {
  set_time_limit(120s)
  var rng = random.new(seed)
  var game = Game.new(edit rng)
  while game.mover() is not :mei or game.hands.sum(hand => hand.size) > 1 or game.is_over {
    if rng.choice(game.legal_moves()) is some(move) {
      game.play(move)
    } else {
      game = Game.new(edit rng)
    }
  }

  orders = orders_for(glaze)
  moves = [choose(game, wood, orders, :master, edit rng)] + game.legal_moves()
  made = moves.map(move => {
    var after = copy game
    after.play(move)
    Sale(outcomes(after.kiln.layout, wood), orders).earnings(:mei)
  })

  expect made[0] == made.max()
}
