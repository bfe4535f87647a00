// How heat and ash travel from the firebox at the door to the chimney at the back. In each bay they
// first meet the pots, and then drift. Every division is in whole units, and a remainder stays in
// the stream that it came from.
import ./layout { Bay, Layout, Level, bays, levels }
import ./shares { after_drift, halves_sent, has_gap, past_pots, rising, sent, streams_into }

// The units of heat or ash on each level, from the floor up.
pub type Streams = [Size; levels]

// A pot keeps one part in `kept_one_in` of what meets it, and one part in `drifts_one_in` moves a
// level in each bay. Heat drifts up, and ash drifts down.
pub table Element | kept_one_in: Int | drifts_one_in: Int | drift: Int {
  heat            | 6                | 12                 | 1
  ash             | 3                | 5                  | -1
}

// What enters at the door.
pub table Wood | heat: Streams        | ash: Streams {
  mixed        | [70, 70, 60, 50, 40] | [10, 20, 30, 40, 40]
  oak          | [85, 85, 80, 60, 40] | [10, 10, 20, 30, 40]
  pine         | [40, 50, 60, 70, 80] | [30, 35, 45, 50, 40]
  apple        | [40, 60, 60, 40, 20] | [30, 30, 30, 30, 30]
}

pub fn Wood.gives(self, element: Element) -> Streams {
  if element is :heat { @heat } else { @ash }
}

pub data Flow {
  // What comes into each bay, and so what meets its pots.
  arriving: [Streams; bays] = [[0; levels]; bays],
  // What each bay's pots keep.
  kept: [Size; bays] = [0; bays],
  chimney: Streams = [0; levels],
}

spec fn total(streams: Streams) -> Int {
  streams[0] + streams[1] + streams[2] + streams[3] + streams[4]
}

spec fn leaving(flow: Flow, bay: Bay) -> Streams {
  if bay == 0 { flow.chimney } else { flow.arriving[bay - 1] }
}

spec fn has_a_pot(layout: Layout, bay: Bay) -> Bool {
  any level in 0..levels { layout.pots[bay][level] is not none }
}

// Follows the heat or the ash through the kiln.
pub fn follow(layout: Layout, wood: Wood, element: Element) -> Flow uses nothing {
  // Nothing is made or lost: what comes into a bay is kept by its pots or goes on.
  claim result.arriving[bays - 1] == wood.gives(element)
  claim every bay in 0..bays {
    total(result.arriving[bay]) == result.kept[bay] + total(leaving(result, bay))
  }

  claim every bay in 0..bays { result.kept[bay] == 0 or has_a_pot(layout, bay) }

  // Each stream is exactly what the rules give it.
  claim every bay in 0..bays {
    result.arriving[bay][..] == streams_into(layout, wood, element, bay)
  }

  claim result.chimney[..] == streams_into(layout, wood, element, -1)

  var flow = Flow {}, streams = wood.gives(element)
  for bay in reverse 0..bays {
    invariant every done in bay..bays {
      total(flow.arriving[done])
        == flow.kept[done] + total(if done == bay { streams } else { flow.arriving[done - 1] })
    }

    invariant streams[..] == streams_into(layout, wood, element, bay - 1)

    flow.arriving[bay] = streams
    (passed, kept) = meet_pots(layout, element, bay, streams)
    flow.kept[bay] = kept
    streams = drift(layout, element, bay, passed)
  }

  flow.chimney = streams
  flow
}

// Returns what goes on past a bay's pots, and what they keep. Of what a pot doesn't keep, it turns
// a quarter for each unit of its bulk into the nearest gaps above and below, and the rest slips by.
// Turned flame curls round a shelf's edge. If the bay has no gap, it all has to slip by.
fn meet_pots(layout: Layout, element: Element, bay: Bay, arriving: Streams) -> (Streams, Size) {
  claim total(result.0) + result.1 == total(arriving)
  claim result.1 == 0 or has_a_pot(layout, bay)
  claim result.0[..] == past_pots(layout, element, bay, arriving)

  var passed: Streams = [0; levels], kept: Size = 0
  for level in 0..levels {
    invariant total(passed) + kept == arriving[..level].sum()
    invariant kept == 0 or has_a_pot(layout, bay)
    invariant every to in 0..levels {
      passed[to]
        == range_list(0, level).sum(from => sent(layout, element, bay, from, to, arriving[from]))
    }

    spec before = passed

    var left = arriving[level]
    if layout.occupant(bay, level) is some(pot) {
      share = left / element.kept_one_in
      kept += share
      left -= share
      if nearest_gaps(layout, bay, level) is some((first, second)) {
        half = left * pot.shape.bulk / 8
        passed[first] += half
        passed[second] += half
        left -= 2 * half
      }
    }

    passed[level] += left
    prove every to in 0..levels {
      passed[to] == before[to] + sent(layout, element, bay, level, to, arriving[level])
    } by {
      cases to
    }
  }

  (passed, kept)
}

// Returns the nearest gaps above and below a level. If only one side has any, it's returned twice.
fn nearest_gaps(layout: Layout, bay: Bay, level: Level) -> (Level, Level)? {
  claim if result is some((first, second)) {
    layout.is_gap(bay, first) and layout.is_gap(bay, second)
  }

  claim (result is none)
    == not (has_gap(layout, bay, 0, level) or has_gap(layout, bay, level + 1, levels))
  claim if result is some((first, second)) {
    every to in 0..levels {
      halves_sent(layout, bay, level, to)
        == (if to == first { 1 } else { 0 }) + (if to == second { 1 } else { 0 })
    }
  }

  var above: Level? = none, below: Level? = none
  for other in 0..level {
    if layout.is_gap(bay, other) { below = other }
  }

  for other in reverse level + 1..levels {
    if layout.is_gap(bay, other) { above = other }
  }

  (try (above else below), try (below else above))
}

// Lets heat rise or ash sink by a level, wherever no shelf is in the way.
fn drift(layout: Layout, element: Element, bay: Bay, streams: Streams) -> Streams {
  claim total(result) == total(streams)
  claim result[..] == after_drift(layout, element, bay, streams)

  var drifted: Streams = [0; levels]
  for level in 0..levels {
    invariant total(drifted) == streams[..level].sum()
    invariant every to in 0..levels {
      (below, above) =
        (rising(layout, element, bay, streams, to), rising(layout, element, bay, streams, to + 1))
      drifted[to]
        == if element is :heat {
          (if to < level { streams[to] - above } else { 0 }) + (if to <= level { below } else { 0 })
        } else {
          (if to < level { streams[to] + below } else { 0 })
            - (if to + 1 < level { above } else { 0 })
        }
    }

    var left = streams[level]
    if Level.of(level + element.drift) is some(next)
        and not layout.has_footing(bay, max(level, next)) {
      share = left / element.drifts_one_in
      drifted[next] += share
      left -= share
    }

    drifted[level] += left
  }

  drifted
}
