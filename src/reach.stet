// Where a piece can still be carried from the door. It moves through gaps a bay or a level at a
// time, and never through a pot or a shelf.
import ./layout { Bay, Layout, Level, bays, levels }
import ./pots { Height }

// For each place, the number of steps in some route from the door, or none if there's no route.
pub data Routes { steps: [[Size?; levels]; bays] = [[none; levels]; bays] }

pub fn Routes.reaches(self, bay: Bay, level: Level) -> Bool { @steps[bay][level] is not none }

spec fn is_under(routes: Routes, bay: Int, level: Int, limit: Int?) -> Bool {
  0 <= bay < bays
    and 0 <= level < levels
    and routes.steps[bay][level] is some(steps)
    and (limit is not some(most) or steps < most)
}

// Whether this place is by the door, or one step from a place whose route is shorter than `limit`.
spec fn has_way_in(layout: Layout, routes: Routes, bay: Bay, level: Level, limit: Int?) -> Bool {
  bay == bays - 1
    or is_under(routes, bay + 1, level, limit)
    or is_under(routes, bay - 1, level, limit)
    or (is_under(routes, bay, level - 1, limit) and not layout.has_footing(bay, level))
    or (is_under(routes, bay, level + 1, limit) and not layout.has_footing(bay, level + 1))
}

// Each step back leads to a smaller number, so following them has to end at the door.
spec fn is_real(layout: Layout, height: Height, routes: Routes, bay: Bay, level: Level) -> Bool {
  steps = routes.steps[bay][level] else return true
  layout.has_room(bay, level, height) and has_way_in(layout, routes, bay, level, steps)
}

spec fn is_missed(layout: Layout, height: Height, routes: Routes, bay: Bay, level: Level) -> Bool {
  routes.steps[bay][level] is none
    and layout.has_room(bay, level, height)
    and has_way_in(layout, routes, bay, level, none)
}

spec fn are_real(layout: Layout, height: Height, routes: Routes) -> Bool {
  every bay in 0..bays {
    every level in 0..levels { is_real(layout, height, routes, bay, level) }
  }
}

spec fn none_missed(layout: Layout, height: Height, routes: Routes, first_bay: Size) -> Bool {
  every bay in first_bay..bays {
    every level in 0..levels { not is_missed(layout, height, routes, bay, level) }
  }
}

// Finds every place that a piece of this height can be carried to, and no other.
pub fn find_routes(layout: Layout, height: Height) -> Routes {
  claim are_real(layout, height, result)
  claim none_missed(layout, height, result, 0)

  var routes = Routes {}
  loop {
    if not extend(layout, height, edit routes) { return routes }
  }
}

// Sweeps once from the door to the back, and returns whether that reached anywhere new.
fn extend(layout: Layout, height: Height, edit routes: Routes) -> Bool {
  proved require are_real(layout, height, routes)
  claim are_real(layout, height, routes)
  claim result or none_missed(layout, height, routes, 0)

  var has_grown = false
  for bay in reverse 0..bays {
    invariant are_real(layout, height, routes)
    invariant has_grown or none_missed(layout, height, routes, bay)

    for level in 0..levels {
      invariant are_real(layout, height, routes)
      invariant has_grown
        or (none_missed(layout, height, routes, bay + 1)
          and every l in 0..level { not is_missed(layout, height, routes, bay, l) })

      if routes.reaches(bay, level) or not layout.has_room(bay, level, height) { continue }
      if steps_to_neighbor(layout, routes, bay, level) is some(steps) {
        routes.steps[bay][level] = steps + 1
        has_grown = true
      }
    }
  }

  has_grown
}

fn steps_to_neighbor(layout: Layout, routes: Routes, bay: Bay, level: Level) -> Size? {
  if bay == bays - 1 { return 0 }
  if routes.steps[bay + 1][level] is some(steps) { return steps }
  if bay > 0 and routes.steps[bay - 1][level] is some(steps) { return steps }
  if not layout.has_footing(bay, level) and routes.steps[bay][level - 1] is some(steps) {
    return steps
  }

  if level + 1 < levels and not layout.has_footing(bay, level + 1) {
    routes.steps[bay][level + 1]
  } else {
    none
  }
}
