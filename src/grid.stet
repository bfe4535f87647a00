// The terms that claims use for a layout. They're read from its bare grids, and the code never
// calls them, so that a slip in one of Layout's helpers can't be in the claim as well.
import ./layout { Layout, Place, bays, levels }
import ./pots { Pot }

pub spec fn is_inside(bay: Int, level: Int) -> Bool { 0 <= bay < bays and 0 <= level < levels }

// Whether the floor or a shelf is directly under this place.
pub spec fn is_solid(layout: Layout, bay: Int, level: Int) -> Bool {
  is_inside(bay, level)
    and (level == 0 or layout.shelves[bay][level] or (bay > 0 and layout.shelves[bay - 1][level]))
}

// The pot that fills this place, which may be an urn that stands a level below.
pub spec fn pot_occupying(layout: Layout, bay: Int, level: Int) -> Pot? {
  if not is_inside(bay, level) { return none }
  if layout.pots[bay][level] is some(pot) { return pot }
  if level > 0 and layout.pots[bay][level - 1] is some(below) and below.shape is :urn {
    return below
  }

  none
}

pub spec fn is_empty(layout: Layout, bay: Int, level: Int) -> Bool {
  is_inside(bay, level) and pot_occupying(layout, bay, level) is none
}

// Whether something one or two levels tall is clear of the pots, the shelves and the roof here.
pub spec fn fits(layout: Layout, bay: Int, level: Int, height: Int) -> Bool {
  is_empty(layout, bay, level)
    and (height == 1 or (is_empty(layout, bay, level + 1) and not is_solid(layout, bay, level + 1)))
}

pub spec fn without_pot(layout: Layout, place: Place) -> Layout {
  var rest = layout
  rest.pots[place.bay][place.level] = none
  rest
}

// The same shelves, with only the pots in these two places, which may be the same.
pub spec fn only_these(layout: Layout, one: Place, other: Place) -> Layout {
  var pots: [[Pot?; levels]; bays] = [[none; levels]; bays]
  pots[one.bay][one.level] = layout.pots[one.bay][one.level]
  pots[other.bay][other.level] = layout.pots[other.bay][other.level]
  Layout { pots, shelves: layout.shelves }
}
