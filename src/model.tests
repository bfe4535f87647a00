// A slow, plain firing, written from NOTES.md. It starts from a list of moves, and shares no
// function, table or number with the code that it checks.
import ./flame { Element, Wood }
import ./game { Move }
import ./layout { Place }
import ./pots { Glaze, Grade, Pot, Shape }

pub type Model {
  wood: Wood,
  // The pot in each bay and level that isn't a gap, and the level of its foot.
  filled: Map<(Int, Int), (Pot, Int)> = Map(),
  // The bays and levels that have a shelf directly under them.
  shelved: Set<(Int, Int)> = Set(),
}

pub fn Model.new(moves: [Move], wood: Wood) -> Model {
  var model = Model { wood }
  for move in moves {
    (bay, level): (Int, Int) = (move.place.bay, move.place.level)
    match move.piece {
      :shelf => model.shelved.extend([(bay, level), (bay + 1, level)])
      :pot(pot) => {
        model.filled[(bay, level)] = (pot, level)
        if pot.shape is :urn { model.filled[(bay, level + 1)] = (pot, level) }
      }
    }
  }

  model
}

pub fn Model.gaps(self, bay: Int) -> List<Int> {
  [0, 1, 2, 3, 4].filter(level => not @filled.has((bay, level)))
}

// Returns what comes into this bay on each level. Bay -1 is the chimney.
pub fn Model.streams(self, element: Element, bay: Int) -> List<Int> {
  (heat, ash): (List<Int>, List<Int>) = match @wood {
    :mixed => ([70, 70, 60, 50, 40], [10, 20, 30, 40, 40])
    :oak => ([85, 85, 80, 60, 40], [10, 10, 20, 30, 40])
    :pine => ([40, 50, 60, 70, 80], [30, 35, 45, 50, 40])
    :apple => ([40, 60, 60, 40, 20], [30, 30, 30, 30, 30])
  }

  var streams = if element is :heat { heat } else { ash }
  for crossed in reverse bay + 1..9 {
    streams = @drifted(element, crossed, @past_pots(element, crossed, streams))
  }

  streams
}

fn Model.past_pots(self, element: Element, bay: Int, arriving: [Int]) -> List<Int> {
  var streams = copy arriving
  for level, amount in arriving {
    (pot, _) = @filled.get((bay, level)) else continue
    kept = amount / if element is :heat { 6 } else { 3 }
    streams[level] -= kept
    turned = match pot.shape {
      :cup => (amount - kept) / 4
      :jar => (amount - kept) / 2
      :urn => (amount - kept) * 3 / 4
    }

    above = @gaps(bay).filter(gap => gap > level).min()
    below = @gaps(bay).filter(gap => gap < level).max()
    for side in [above else below, below else above] {
      gap = side else continue
      streams[level] -= turned / 2
      streams[gap] += turned / 2
    }
  }

  streams
}

fn Model.drifted(self, element: Element, bay: Int, before: [Int]) -> List<Int> {
  var streams = copy before
  for upper in 1..5 {
    if @shelved.has((bay, upper)) { continue }
    rising = if element is :heat { before[upper - 1] / 12 } else { -(before[upper] / 5) }
    streams[upper - 1] -= rising
    streams[upper] += rising
  }

  streams
}

// Every pot and the place of its foot, from the back to the door and upward within a bay.
pub fn Model.pots(self) -> List<(Place, Pot)> {
  @filled
    .filter_map(((bay, level), (pot, foot)) => if level == foot {
      (Place { bay, level }, pot)
    } else {
      none
    })
    .sorted_by(((place, _)) => (place.bay, place.level))
}

pub fn Model.amount(self, place: Place, pot: Pot) -> Int {
  streams = @streams(if pot.glaze is :ash { :ash } else { :heat }, place.bay)
  if pot.shape is :urn {
    max(streams[place.level], streams[place.level + 1])
  } else {
    streams[place.level]
  }
}

pub fn Model.shield(self, place: Place, pot: Pot) -> Place? {
  if pot.glaze is not :celadon { return none }
  bay = try [place.bay + 1, place.bay + 2].first_where(bay => @filled.has((bay, place.level)))
  (next, level) = try @filled.get((bay, place.level))
  if worth(next) > worth(pot) { Place { bay, level } } else { none }
}

// All that a screen may say of what a pot got: the amount, and for celadon whether it's shielded.
pub fn Model.got(self, place: Place, pot: Pot) -> Text {
  amount = @amount(place, pot)
  match (pot.glaze, @shield(place, pot)) {
    (:copper, _) => "{amount} heat"
    (:ash, _) => "{amount} ash"
    (:celadon, some(shield)) => "{amount} heat, shielded by {shield.label()}"
    (:celadon, none) => "{amount} heat, not shielded"
  }
}

fn worth(pot: Pot) -> Int {
  match pot.shape {
    :cup => 3
    :jar => 4
    :urn => 5
  }
}

pub fn Model.grade_and_price(self, place: Place, pot: Pot) -> (Grade, Int) {
  (amount, is_shielded) = (@amount(place, pot), @shield(place, pot) is not none)
  marks_met = match pot.glaze {
    :copper => [amount >= 35, amount >= 60, amount >= 90]
    :ash => [amount >= 12, amount >= 24, amount >= 36]
    :celadon => [amount <= 40, is_shielded and amount <= 20, is_shielded and amount <= 8]
  }

  rank = marks_met.count(is_met => is_met)
  ([Grade.spoiled, :plain, :fine, :prize][rank], worth(pot) * [1, 3, 6, 10][rank])
}

// The same shelves, with only the pots whose feet are in these places.
pub fn Model.keeping(self, kept: [Place]) -> Model {
  var sparse = copy self
  sparse.filled.retain(((bay, _), (_, level)) => kept.has(Place { bay, level }))
  sparse
}

// The pot that fills an order. The first that's met keeps a tie.
pub fn Model.fills(self, glaze: Glaze, shape: Shape) -> (Place, Pot)? {
  var best: (Place, Pot)? = none, to_beat = 0
  for (place, pot) in @pots() {
    if pot.glaze != glaze or pot.shape != shape { continue }
    if @grade_and_price(place, pot).0 is :spoiled | :plain { continue }
    amount = @amount(place, pot)
    is_better = if glaze is :celadon { amount < to_beat } else { amount > to_beat }
    if best is none or is_better { (best, to_beat) = ((place, pot), amount) }
  }

  best
}

// What's written beside an order while the kiln is being loaded.
pub fn Model.leader(self, glaze: Glaze, shape: Shape) -> Text {
  (place, pot) = @fills(glaze, shape) else return "none"
  "{pot.owner.title} {place.label()} {@amount(place, pot)}"
}
