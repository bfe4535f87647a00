import random
import ./firing { outcomes }
import ./helpers { loaded, plain_lines }
import ./orders { Order }
import ./pots { Glaze }

test "a pot that was never placed is listed, and earns nothing" {
  var rng = random.new(1), page = Sheet.new()
  draw(edit page, Game.new(edit rng), Sale([], []))
  expect page.frame.text().count("found no place") == 18
  expect page.frame.text().count("$0") == 18 + 3 + 1
}

fn season_takings(sale: Sale, is_last_firing: Bool) -> List<Text> {
  var rng = random.new(1), page = Sheet.new()
  var game = Game.new(edit rng)
  while game.legal_moves().first() is some(move) { game.play(move) }
  draw(edit page, game, sale)
  draw_orders(edit page, sale, is_last_firing)
  plain_lines(page.frame.text())
}

test "orders are given apart from takings, and count toward winning the firing" {
  load = "cup A1, mei celadon cup D1, mei copper urn E1, bruno celadon cup G1, you copper urn H1"
  orders = [
    Order { glaze: :copper, shape: :urn, pay: 40 },
    Order { glaze: :celadon, shape: :cup, pay: 20 },
  ]
  sale = Sale(outcomes(loaded(load).layout, :apple), orders)
  lines = season_takings(sale, false)
  expect lines[1] == "Mei wins the firing with $55, $31 more than you."
  expect lines[2] == "Unfilled, and carried over: copper urn $40"
  expect lines[19] == "Takings $24 Takings $35 Takings $18"
  expect lines[20] == "Orders $0 Orders ○D1 $20 Orders $0"
  expect season_takings(sale, true)[2] == "Unfilled, and lapsed: copper urn $40"
}

test "three of the largest orders fit, whether one potter fills them or nobody does" {
  orders = Glaze.all.map(glaze => Order { glaze, shape: :cup, pay: 60 })
  expect season_takings(Sale([], orders), false)[2]
    == "Unfilled, and carried over: copper cup $60, ash cup $60, celadon cup $60"

  load = "shelf A3, you ash cup A3, cup F1, you copper urn G1, shelf H2, you copper cup I2"
  lines = season_takings(Sale(outcomes(loaded(load).layout, :apple), orders), true)
  expect lines[2] == "Every order was filled."
  expect lines[20] == "Orders ▲I2 ∴A3 ○F1 $180 Orders $0 Orders $0"
}
