// What carries over from one firing of a season to the next: the money, the pay of unfilled orders,
// and which woods are left.
import random { Rng }
import ./firing { Outcome }
import ./flame { Wood }
import ./game { Game, seeds }
import ./orders { Order, Sale, owed_to }
import ./pots { Glaze, Potter, Shape }

pub const firings = 3

// What each firing adds to each glaze's order.
const new_pay = 20

pub type Season {
  pub readonly seed: Int,
  // Who loads first in the first firing.
  pub readonly first: Potter,
  // The firings that are finished, and the wood that each one burned.
  pub readonly sales: List<Sale> = [],
  pub readonly woods: List<Wood> = [],
}
  claim @sales.size == @woods.size and @sales.size <= 3
  claim every wood in Wood.all { @woods.count_of(wood) <= 1 }
  claim every sale in @sales { has_one_order_per_glaze(sale) }
  // All that the finished firings offered was paid, or is left over from the last of them.
  claim every glaze in Glaze.all {
    20 * @sales.size == paid_for(@sales, glaze) + left_over(@sales, glaze)
  }

spec fn has_one_order_per_glaze(sale: Sale) -> Bool {
  sale.settlements.size == 3
    and every at, settled in sale.settlements { Int(settled.order.glaze) == at }
}

// The pay of this glaze's order if it was filled, or was unfilled, as asked. Otherwise it's 0.
spec fn pay_if(sale: Sale, glaze: Glaze, is_filled: Bool) -> Int {
  settled = sale.settlements.get(Int(glaze)) else return 0
  if (settled.filled_by is not none) == is_filled { settled.order.pay } else { 0 }
}

spec fn paid_for(sales: [Sale], glaze: Glaze) -> Int {
  sales.sum(sale => pay_if(sale, glaze, true))
}

spec fn left_over(sales: [Sale], glaze: Glaze) -> Int {
  if sales.last() is some(sale) { pay_if(sale, glaze, false) } else { 0 }
}

type Draw = first_potter | deal | shape | wood | reply | next_season

// Each draw has a generator of its own, so none depends on which draws this run has already made.
// That's why leaving and coming back changes nothing.
fn rng_for(seed: Int, draw: Draw, finished: Size, nth: Size = 0) -> Rng uses nothing {
  random.stream(seed, (nth * (firings + 1) + finished) * Draw.all.size + Int(draw))
}

pub fn Season.new(seed: Int) -> Season {
  claim result.seed == seed and result.sales.is_empty()

  var rng = rng_for(seed, :first_potter, 0)
  Season { seed, first: Potter.all[rng.below(3)] }
}

pub fn Season.next(self) -> Season {
  var rng = rng_for(@seed, :next_season, 0)
  Season.new(rng.below(seeds))
}

pub fn Season.is_last_firing(self) -> Bool { @sales.size == firings - 1 }

pub fn Season.is_over(self) -> Bool { @sales.size == firings }

pub fn Season.turn_order(self) -> List<Potter> {
  claim result.size == 3
  claim every at, potter in result { turn_of(self, potter) == at }

  List.filled_by(3, at => Potter.all[(Int(@first) + @sales.size + at) % 3])
}

// How many potters load before this one. Each firing starts with the next potter round.
spec fn turn_of(season: Season, potter: Potter) -> Int {
  (Int(potter) - Int(season.first) - season.sales.size).floor_mod(3)
}

// The present firing, before anything is loaded.
pub fn Season.deal(self) -> Game {
  claim turn_of(self, result.first) == 0

  var rng = rng_for(@seed, :deal, @sales.size)
  Game.new(edit rng, @turn_order()[0])
}

// The luck that a rival plans with, after this many turns of the present firing.
pub fn Season.reply_rng(self, turns_taken: Size) -> Rng {
  rng_for(@seed, :reply, @sales.size, turns_taken)
}

// The orders that are on offer.
pub fn Season.orders(self) -> List<Order> {
  claim result.size == if @sales.size < 3 { 3 } else { 0 }

  // Every dollar that has been offered for a glaze, and not paid, is still on offer.
  claim every at, order in result {
    Int(order.glaze) == at and order.pay == 20 * (@sales.size + 1) - paid_for(@sales, order.glaze)
  }

  if @is_over() { return [] }
  Glaze.all.map(glaze => Order {
    glaze,
    shape: @shape_ordered(glaze),
    pay: new_pay + @unpaid(glaze),
  })
}

pub fn Season.shapes_dealt(self, glaze: Glaze) -> List<Shape> {
  @deal()
    .hand(:you)
    .filter_map(piece => if piece is :pot(pot) and pot.glaze == glaze { pot.shape } else { none })
}

fn Season.shape_ordered(self, glaze: Glaze) -> Shape {
  var rng = rng_for(@seed, :shape, @sales.size, Int(glaze))
  rng.choice(@shapes_dealt(glaze)) else panic("no pot was dealt with {glaze}")
}

// The pay that this glaze's last order left. It's added to the next, or has lapsed if there's none.
pub fn Season.unpaid(self, glaze: Glaze) -> Size {
  claim result == 20 * @sales.size - paid_for(@sales, glaze)

  sale = @sales.last() else return 0
  settled = sale.settlements[Int(glaze)]
  if settled.filled_by is none { settled.order.pay } else { 0 }
}

pub fn Season.money(self, potter: Potter) -> Int {
  claim result == @sales.sum(sale => owed_to(sale, potter))

  @sales.sum(sale => sale.earnings(potter))
}

pub fn Season.wood_picker(self) -> Potter {
  // The poorest picks, and ties go to the latest in the turn order.
  claim every other: Potter {
    @money(result) < @money(other)
      or (@money(result) == @money(other) and turn_of(self, result) >= turn_of(self, other))
  }

  @turn_order().reversed().min_by(potter => @money(potter)) else panic("there are no potters")
}

pub fn Season.unused_woods(self) -> List<Wood> {
  claim every wood: Wood { result.has(wood) == not @woods.has(wood) }

  Wood.all.filter(wood => not @woods.has(wood))
}

// The wood that a rival picks for the present firing, if it's their pick.
pub fn Season.rivals_wood(self) -> Wood {
  claim not @woods.has(result)

  var rng = rng_for(@seed, :wood, @sales.size)
  rng.choice(@unused_woods()) else panic("every wood has been burned")
}

// Finishes the present firing, which burned this wood and gave these pots.
pub fn Season.finish_firing(edit self, wood: Wood, sold: [Outcome]) {
  require not @is_over() and not @woods.has(wood)
  claim @seed == old @seed and @first == old @first and @woods == old @woods + [wood]
  claim @sales.last() is some(sale)
    and @sales == old @sales + [sale]
    and sale.sold == sold
    and sale.is_for((old self).orders())

  sale = Sale(sold, @orders())
  @sales.push(sale)
  @woods.push(wood)
}
