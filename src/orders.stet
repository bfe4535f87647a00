// The orders of one firing, which pots fill them, and what each potter makes.
import ./firing { Outcome, takings }
import ./layout { Place }
import ./pots { Glaze, Potter, Shape }

pub data Order { glaze: Glaze, shape: Shape, pay: Size }

pub fn Order.title(self) -> Text { "{@glaze.name} {@shape.name} ${@pay}" }

pub data Settlement { order: Order, filled_by: Outcome? }

spec fn qualifies(order: Order, outcome: Outcome) -> Bool {
  outcome.pot.glaze == order.glaze
    and outcome.pot.shape == order.shape
    and outcome.grade is not :spoiled | :plain
}

// Whether one pot has a better right than another to an order for this glaze.
spec fn beats(glaze: Glaze, one: Outcome, other: Outcome) -> Bool {
  if one.amount != other.amount { return (one.amount < other.amount) == (glaze is :celadon) }
  if one.place.bay != other.place.bay { return one.place.bay < other.place.bay }
  one.place.level < other.place.level
}

// Whether the order went to the best pot that qualifies, or is unfilled because none does.
pub spec fn is_fair(sold: [Outcome], settled: Settlement) -> Bool {
  order = settled.order
  match settled.filled_by {
    none => every outcome in sold { not qualifies(order, outcome) }
    some(best) => sold.has(best) and qualifies(order, best) and every other in sold {
      not (qualifies(order, other) and beats(order.glaze, other, best))
    }
  }
}

fn Order.accepts(self, outcome: Outcome) -> Bool {
  outcome.pot.glaze == @glaze and outcome.pot.shape == @shape and outcome.grade is :fine | :prize
}

fn Order.settle(self, sold: [Outcome]) -> Settlement {
  claim result.order == self and is_fair(sold, result)

  filled_by = sold.filter(outcome => @accepts(outcome)).min_by(outcome => {
    amount = Int(outcome.amount)
    (if @glaze is :celadon { amount } else { -amount }, outcome.place.bay, outcome.place.level)
  })

  Settlement { order: self, filled_by }
}

// All the pots of a firing, and what became of each of its orders.
pub type Sale { pub readonly sold: List<Outcome>, pub readonly settlements: List<Settlement> }
  claim every settled in @settlements { is_fair(@sold, settled) }

pub fn Sale.new(take sold: List<Outcome>, orders: [Order]) -> Sale {
  claim result.sold == sold and result.is_for(orders)

  settlements = orders.map(order => order.settle(sold))
  Sale { sold, settlements }
}

pub spec fn Sale.is_for(self, orders: [Order]) -> Bool {
  @settlements.size == orders.size and every at, order in orders { @settlements[at].order == order }
}

// Returns the order that the pot whose foot is here fills.
pub fn Sale.order_filled_at(self, place: Place) -> Order? {
  @settlements.first_where(settled => settled.filled_by?.place == place)?.order
}

pub fn Sale.unfilled(self) -> List<Order> {
  @settlements.filter(settled => settled.filled_by is none).map(settled => settled.order)
}

pub fn Sale.order_pay(self, potter: Potter) -> Int {
  @settlements.sum(settled => if settled.filled_by?.pot.owner == potter {
    settled.order.pay
  } else {
    0
  })
}

// The price of each of a potter's pots, and the pay of each order that one of them fills.
pub spec fn owed_to(sale: Sale, potter: Potter) -> Int {
  sale.sold.filter(outcome => outcome.pot.owner == potter).sum(outcome => outcome.price())
    + sale.settlements
      .filter(settled => settled.filled_by is some(best) and best.pot.owner == potter)
      .sum(settled => settled.order.pay)
}

// All that a potter makes in the firing.
pub fn Sale.earnings(self, potter: Potter) -> Int {
  claim result == owed_to(self, potter)

  takings(@sold, potter) + @order_pay(potter)
}

// No order's pay is lost, or goes to two potters.
pub proof fn every_dollar_is_accounted_for(sale: Sale) {
  claim sale.order_pay(:you)
      + sale.order_pay(:mei)
      + sale.order_pay(:bruno)
      + sale.unfilled().sum(order => order.pay)
    == sale.settlements.sum(settled => settled.order.pay)
}
