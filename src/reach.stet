// Where a piece can still be carried from the door. It moves through gaps a bay or a level at a
// time, and never through a pot or a shelf.
part proofs/reach

import ./grid { fits, is_inside, is_solid }
import ./layout { Bay, Layout, Level, Place, bays, levels }
import ./pots { Height }

// For each place, the number of steps in some route from the door, or none if there's no route.
pub data Routes { steps: [[Size?; levels]; bays] = [[none; levels]; bays] }

pub fn Routes.reaches(self, bay: Bay, level: Level) -> Bool { @steps[bay][level] is not none }

spec fn is_under(routes: Routes, bay: Int, level: Int, limit: Int?) -> Bool {
  is_inside(bay, level)
    and routes.steps[bay][level] is some(steps)
    and (limit is not some(most) or steps < most)
}

// Whether this place is by the door, or one step from a place whose route is shorter than `limit`.
spec fn has_way_in(layout: Layout, routes: Routes, bay: Bay, level: Level, limit: Int?) -> Bool {
  bay == bays - 1
    or is_under(routes, bay + 1, level, limit)
    or is_under(routes, bay - 1, level, limit)
    or (is_under(routes, bay, level - 1, limit) and not is_solid(layout, bay, level))
    or (is_under(routes, bay, level + 1, limit) and not is_solid(layout, bay, level + 1))
}

// Each step back leads to a smaller number, so following them has to end at the door.
spec fn is_real(layout: Layout, height: Height, routes: Routes, bay: Bay, level: Level) -> Bool {
  steps = routes.steps[bay][level] else return true
  fits(layout, bay, level, height) and has_way_in(layout, routes, bay, level, steps)
}

spec fn is_missed(layout: Layout, height: Height, routes: Routes, bay: Bay, level: Level) -> Bool {
  routes.steps[bay][level] is none
    and fits(layout, bay, level, height)
    and has_way_in(layout, routes, bay, level, none)
}

spec fn are_real(layout: Layout, height: Height, routes: Routes) -> Bool {
  every bay in 0..bays {
    every level in 0..levels { is_real(layout, height, routes, bay, level) }
  }
}

spec fn none_missed(layout: Layout, height: Height, routes: Routes, first_bay: Size) -> Bool {
  every bay in first_bay..bays {
    every level in 0..levels { not is_missed(layout, height, routes, bay, level) }
  }
}

// Whether a piece can move from one place to the other: a bay sideways, or a level up or down
// where there's no shelf between.
spec fn is_step(layout: Layout, from: Place, to: Place) -> Bool {
  if from.level == to.level { return (from.bay - to.bay).abs() == 1 }
  from.bay == to.bay
    and (from.level - to.level).abs() == 1
    and not is_solid(layout, to.bay, max(from.level, to.level))
}

// Whether a piece of this height can come in at the door, and through these places in turn.
spec fn is_walk(layout: Layout, height: Height, walk: [Place]) -> Bool {
  last = walk.last() else return false
  fits(layout, last.bay, last.level, height)
    and if walk.size == 1 {
      last.bay == bays - 1
    } else {
      is_step(layout, walk[walk.size - 2], last) and is_walk(layout, height, walk[..walk.size - 1])
    }
}

// A list of any length, where one in the code would have a limit.
spec data Walk { places: List<Place> }

// Whether a piece of this height can be carried here from the door.
pub spec fn can_reach(layout: Layout, height: Height, end: Place) -> Bool {
  opaque
  any walk: Walk {
    is_walk(layout, height, walk.places) and walk.places.last() == end
  }
}

pub spec fn are_exact(layout: Layout, height: Height, routes: Routes) -> Bool {
  every end: Place {
    routes.reaches(end.bay, end.level) == can_reach(layout, height, end)
  }
}

// Finds every place that a piece of this height can be carried to, and no other.
pub fn find_routes(layout: Layout, height: Height) -> Routes {
  claim are_exact(layout, height, result)

  var routes = Routes {}
  loop {
    if not extend(layout, height, edit routes) { break }
  }

  prove every end: Place {
    routes.reaches(end.bay, end.level) == can_reach(layout, height, end)
  } by {
    routes_are_walks(layout, height, routes, end)
  }

  routes
}

// Sweeps once from the door to the back, and returns whether that reached anywhere new.
fn extend(layout: Layout, height: Height, edit routes: Routes) -> Bool {
  proved require are_real(layout, height, routes)
  claim are_real(layout, height, routes)
  claim result or none_missed(layout, height, routes, 0)

  var has_grown = false
  for bay in reverse 0..bays {
    invariant has_grown or none_missed(layout, height, routes, bay)

    for level in 0..levels {
      invariant are_real(layout, height, routes)
      invariant has_grown
        or (none_missed(layout, height, routes, bay + 1)
          and every l in 0..level { not is_missed(layout, height, routes, bay, l) })

      if routes.reaches(bay, level) or not layout.has_room(bay, level, height) { continue }
      if steps_to_neighbor(layout, routes, bay, level) is some(steps) {
        routes.steps[bay][level] = steps + 1
        has_grown = true
      }
    }
  }

  has_grown
}

fn steps_to_neighbor(layout: Layout, routes: Routes, bay: Bay, level: Level) -> Size? {
  if bay == bays - 1 { return 0 }
  if routes.steps[bay + 1][level] is some(steps) { return steps }
  if bay > 0 and routes.steps[bay - 1][level] is some(steps) { return steps }
  if not layout.has_footing(bay, level) and routes.steps[bay][level - 1] is some(steps) {
    return steps
  }

  if level + 1 < levels and not layout.has_footing(bay, level + 1) {
    routes.steps[bay][level + 1]
  } else {
    none
  }
}
