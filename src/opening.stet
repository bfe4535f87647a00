// A fired kiln whose door is coming down. It keeps the layout and the results to itself, and gives
// the screen only what has been uncovered.
import ./causes { Credit, credit }
import ./firing { Outcome, are_outcomes, is_outcome, outcomes }
import ./flame { Wood }
import ./layout { Layout, Place, bays, levels }
import ./orders { Order, Sale }
import ./pots { Pot }

pub type Opening { layout: Layout, wood: Wood, sale: Sale, pub readonly rows_down: Size = 0 }
  claim @rows_down <= levels
  claim are_outcomes(@layout, @wood, 0, @sale.sold)

pub spec fn Opening.is_of(self, layout: Layout, wood: Wood, orders: [Order]) -> Bool {
  @layout == layout and @wood == wood and @sale.is_for(orders)
}

pub fn Opening.new(layout: Layout, wood: Wood, orders: [Order]) -> Opening {
  claim result.is_of(layout, wood, orders) and result.rows_down == 0

  Opening { layout, wood, sale: Sale(outcomes(layout, wood), orders) }
}

pub fn Opening.is_done(self) -> Bool { @rows_down == levels }

// The bricks come off from the top.
pub fn Opening.take_down_row(edit self) {
  claim @rows_down == min(old @rows_down + 1, levels)
  claim @layout == old @layout and @wood == old @wood and @sale == old @sale

  if not @is_done() { @rows_down += 1 }
}

// The pots that are in full view.
pub fn Opening.revealed(self) -> List<Outcome> {
  claim are_outcomes(@layout, @wood, levels - @rows_down, result)

  @sale.sold.filter(outcome => outcome.place.level >= levels - @rows_down)
}

// A hidden pot may beat any that's in view, so the orders wait for the last row.
pub fn Opening.settled(self) -> Sale? {
  claim (result is none) == (@rows_down < levels)
  claim if result is some(sale) { sale == @sale and are_outcomes(@layout, @wood, 0, sale.sold) }

  if @is_done() { @sale } else { none }
}

// The shelves, and the pots that show above the bricks. An urn's neck shows a row before its foot.
pub fn Opening.in_sight(self) -> Layout {
  claim result.shelves == @layout.shelves
  claim every bay in 0..bays {
    every level in 0..levels {
      pot = @layout.pots[bay][level]
      top = if pot?.shape == :urn { level + 1 } else { level }
      result.pots[bay][level] == if top + @rows_down >= levels { pot } else { none }
    }
  }

  var seen = copy @layout
  for bay in 0..bays {
    seen.pots[bay] = above(@layout.pots[bay], levels - @rows_down)
  }

  seen
}

fn above(column: [Pot?; levels], covered: Int) -> [Pot?; levels] {
  var seen: [Pot?; levels] = [none; levels]
  for level in 0..levels {
    if column[level] is some(pot) and level + pot.shape.height > covered { seen[level] = pot }
  }

  seen
}

// Returns the result of the pot whose foot is here, and what it owes to the others, if it's in
// view.
pub fn Opening.inspect(self, place: Place) -> (Outcome, Credit)? {
  claim (result is not none)
    == (@layout.pots[place.bay][place.level] is not none and place.level + @rows_down >= levels)
  claim if result is some((outcome, given)) {
    outcome.place == place
      and is_outcome(@layout, @wood, outcome)
      and given == credit(@layout, @wood, outcome)
  }

  outcome = try @revealed().first_where(outcome => outcome.place == place)
  (outcome, credit(@layout, @wood, outcome))
}
