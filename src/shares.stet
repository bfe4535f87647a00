// Exactly how heat and ash divide, as NOTES.md words it. Only claims use this. It asks what each
// level receives, where flame.stet sends each stream on, and it has its own copy of every number.
import ./flame { Element, Wood }
import ./grid { pot_occupying, is_empty, is_solid }
import ./layout { Layout, bays, levels }

// What the pot in this place keeps, of the amount that meets it.
pub spec fn kept_of(layout: Layout, element: Element, bay: Int, level: Int, amount: Int) -> Int {
  if pot_occupying(layout, bay, level) is none { return 0 }
  if element is :heat { amount / 6 } else { amount / 3 }
}

// One of the two equal halves that it turns, if the bay has a gap to take them.
pub spec fn half_turned(
  layout: Layout,
  element: Element,
  bay: Int,
  level: Int,
  amount: Int,
) -> Int {
  pot = pot_occupying(layout, bay, level) else return 0
  if not has_gap(layout, bay, 0, levels) { return 0 }
  rest = amount - kept_of(layout, element, bay, level, amount)
  match pot.shape {
    :cup => rest / 4 / 2
    :jar => rest / 2 / 2
    :urn => rest * 3 / 4 / 2
  }
}

pub spec fn has_gap(layout: Layout, bay: Int, low: Int, high: Int) -> Bool {
  [0, 1, 2, 3, 4].any(level => low <= level < high and is_empty(layout, bay, level))
}

// How many of the two halves that are turned on one level go to another. The nearest gap on each
// side gets one, or both if the other side has no gap.
pub spec fn halves_sent(layout: Layout, bay: Int, from: Int, to: Int) -> Int {
  is_nearest = to != from
    and is_empty(layout, bay, to)
    and not has_gap(layout, bay, min(from, to) + 1, max(from, to))
  if not is_nearest { return 0 }
  is_shared = if to > from {
    has_gap(layout, bay, 0, from)
  } else {
    has_gap(layout, bay, from + 1, levels)
  }

  if is_shared { 1 } else { 2 }
}

// What goes on from the pots on level `to`, of the amount that came in on level `from`.
pub spec fn sent(
  layout: Layout,
  element: Element,
  bay: Int,
  from: Int,
  to: Int,
  amount: Int,
) -> Int {
  opaque
  half = half_turned(layout, element, bay, from, amount)
  if to == from {
    return amount - kept_of(layout, element, bay, from, amount) - 2 * half
  }

  halves_sent(layout, bay, from, to) * half
}

pub spec fn past_pots(layout: Layout, element: Element, bay: Int, streams: [Int]) -> [Int] {
  opaque

  require streams.size == levels
  claim result.size == levels

  range_list(0, levels).map(
    to => range_list(0, levels).sum(from => sent(layout, element, bay, from, to, streams[from]))
  )
}

// What rises, less what sinks, from the level below to this one.
pub spec fn rising(layout: Layout, element: Element, bay: Int, streams: [Int], level: Int) -> Int {
  require streams.size == levels

  if not 0 < level < levels or is_solid(layout, bay, level) { return 0 }
  if element is :heat { streams[level - 1] / 12 } else { -(streams[level] / 5) }
}

pub spec fn after_drift(layout: Layout, element: Element, bay: Int, streams: [Int]) -> [Int] {
  opaque

  require streams.size == levels
  claim result.size == levels

  range_list(0, levels).map(
    level => streams[level]
      + rising(layout, element, bay, streams, level)
      - rising(layout, element, bay, streams, level + 1)
  )
}

pub spec fn at_the_door(wood: Wood, element: Element) -> [Int] {
  match (wood, element) {
    (:mixed, :heat) => [70, 70, 60, 50, 40]
    (:mixed, :ash) => [10, 20, 30, 40, 40]
    (:oak, :heat) => [85, 85, 80, 60, 40]
    (:oak, :ash) => [10, 10, 20, 30, 40]
    (:pine, :heat) => [40, 50, 60, 70, 80]
    (:pine, :ash) => [30, 35, 45, 50, 40]
    (:apple, :heat) => [40, 60, 60, 40, 20]
    (:apple, :ash) => [30, 30, 30, 30, 30]
  }
}

// What comes into this bay on each level. Bay -1 is the chimney.
pub spec fn streams_into(layout: Layout, wood: Wood, element: Element, bay: Int) -> [Int] {
  claim result.size == levels
  decreases bays - bay

  if bay >= bays - 1 { return at_the_door(wood, element) }

  arriving = streams_into(layout, wood, element, bay + 1)
  after_drift(layout, element, bay + 1, past_pots(layout, element, bay + 1, arriving))
}

// Whether these layouts have the same shelves, and pots of the same shapes in this bay.
pub spec fn looks_alike(one: Layout, other: Layout, bay: Int) -> Bool {
  one.shelves == other.shelves
    and (not 0 <= bay < bays
      or every level in 0..levels { one.pots[bay][level]?.shape == other.pots[bay][level]?.shape })
}

// What comes into a bay depends only on the wood, the shelves, and the shapes nearer the door.
// Owners and glazes play no part, and nor does any pot beside or behind.
pub proof fn only_shapes_ahead_matter(
  one: Layout,
  other: Layout,
  wood: Wood,
  element: Element,
  bay: Int,
) {
  require every ahead in bay + 1..bays { looks_alike(one, other, ahead) }
  claim streams_into(one, wood, element, bay) == streams_into(other, wood, element, bay)
  decreases bays - bay

  if bay < bays - 1 {
    only_shapes_ahead_matter(one, other, wood, element, bay + 1)
    arriving = streams_into(one, wood, element, bay + 1)
    prove looks_alike(one, other, bay + 1)
    prove every from in 0..levels {
      every to in 0..levels {
        sent(one, element, bay + 1, from, to, arriving[from])
          == sent(other, element, bay + 1, from, to, arriving[from])
      }
    }

    passed = past_pots(one, element, bay + 1, arriving)
    prove passed == past_pots(other, element, bay + 1, arriving)
    prove after_drift(one, element, bay + 1, passed) == after_drift(other, element, bay + 1, passed)
  }
}
