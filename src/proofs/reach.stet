// Why the search's table of steps is the same as there being a walk from the door.
part of reach

proof fn routes_are_walks(layout: Layout, height: Height, routes: Routes, end: Place) {
  require are_real(layout, height, routes), none_missed(layout, height, routes, 0)
  claim routes.reaches(end.bay, end.level) == can_reach(layout, height, end)

  if routes.reaches(end.bay, end.level) {
    walk_is_real(layout, height, routes, end)
  } else {
    prove every walk: Walk {
      if is_walk(layout, height, walk.places) { walk.places.last() != end }
    } by {
      walk_is_found(layout, height, routes, walk.places)
    }
  }
}

proof fn walk_is_found(layout: Layout, height: Height, routes: Routes, walk: [Place]) {
  require none_missed(layout, height, routes, 0), is_walk(layout, height, walk)
  claim walk.last() is some(end) and routes.reaches(end.bay, end.level)

  if walk.size > 1 { walk_is_found(layout, height, routes, walk[..walk.size - 1]) }
}

// A neighbor that's fewer steps from the door, or none for a place by the door.
spec fn step_back(layout: Layout, routes: Routes, place: Place) -> Place? {
  (bay, level) = (place.bay, place.level)
  steps = try routes.steps[bay][level]
  if bay == bays - 1 { return none }
  if is_under(routes, bay + 1, level, steps) { return Place { bay: bay + 1, level } }
  if is_under(routes, bay - 1, level, steps) { return Place { bay: bay - 1, level } }
  if is_under(routes, bay, level - 1, steps) and not is_solid(layout, bay, level) {
    return Place { bay, level: level - 1 }
  }

  if is_under(routes, bay, level + 1, steps) { Place { bay, level: level + 1 } } else { none }
}

spec fn walk_to(layout: Layout, routes: Routes, end: Place) -> [Place] {
  decreases routes.steps[end.bay][end.level] else 0

  before = step_back(layout, routes, end) else return [end]
  walk_to(layout, routes, before) + [end]
}

proof fn walk_is_real(layout: Layout, height: Height, routes: Routes, end: Place) {
  require are_real(layout, height, routes), routes.reaches(end.bay, end.level)
  claim is_walk(layout, height, walk_to(layout, routes, end))
  claim walk_to(layout, routes, end).last() == end
  decreases routes.steps[end.bay][end.level] else 0

  if step_back(layout, routes, end) is some(before) { walk_is_real(layout, height, routes, before) }
}
