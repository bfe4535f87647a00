// Which other pots a result names, singly or together.
import ./firing { Outcome, amount_at, exposure, is_outcome, recipe }
import ./flame { Element, Wood, follow }
import ./grid { only_these, without_pot }
import ./layout { Layout, Place, every_place_is_listed, places }
import ./pots { Pot }
import ./shares { only_shapes_ahead_matter }

// A result says nothing of a change in heat or ash that's less than this.
const noticeable = 2

// Another pot's part in a result. `change` is how much more heat or ash came because it was there,
// so it's negative for a pot that gave shelter. It's measured in one of the two ways below, by
// which list the cause is in.
pub data Cause { place: Place, pot: Pot, change: Int }

type Measure =
  // The whole kiln is compared with the kiln without that one pot.
  | singly
  // A kiln in which that's the only other pot is compared with `alone`, the amount with none.
  | together(alone: Size)

// The change that came of all the other pots, and those that are named for it.
pub data Together { change: Int, named: List<Cause> }

// What a result says of the other pots.
pub data Credit { together: Together? = none, singly: List<Cause> = [] }

// How much more the outcome's pot gets than it would if the pot in this place were left out.
spec fn change_by(layout: Layout, wood: Wood, outcome: Outcome, other: Place) -> Int {
  amount_at(layout, wood, outcome.pot, outcome.place)
    - amount_at(without_pot(layout, other), wood, outcome.pot, outcome.place)
}

// What the outcome's pot would get with the same shelves, and only the pot in this place for
// company. Given its own place, that's what it would get alone.
spec fn amount_with(layout: Layout, wood: Wood, outcome: Outcome, other: Place) -> Int {
  amount_at(only_these(layout, outcome.place, other), wood, outcome.pot, outcome.place)
}

// How much more it would get with the pot in this place than it would alone.
spec fn change_as_only_other(layout: Layout, wood: Wood, outcome: Outcome, other: Place) -> Int {
  amount_with(layout, wood, outcome, other) - amount_with(layout, wood, outcome, outcome.place)
}

spec fn is_another_pot(layout: Layout, outcome: Outcome, place: Place) -> Bool {
  place != outcome.place and layout.pots[place.bay][place.level] is not none
}

spec fn is_single_cause(layout: Layout, wood: Wood, outcome: Outcome, place: Place) -> Bool {
  is_another_pot(layout, outcome, place) and change_by(layout, wood, outcome, place).abs() >= 2
}

// Whether this pot, as the only other one, would move the amount by 2 or more the way `change`
// goes.
spec fn is_cause_together(
  layout: Layout,
  wood: Wood,
  outcome: Outcome,
  change: Int,
  place: Place,
) -> Bool {
  own = change_as_only_other(layout, wood, outcome, place)
  is_another_pot(layout, outcome, place) and if change < 0 { own <= -2 } else { own >= 2 }
}

spec fn names_singly(layout: Layout, wood: Wood, outcome: Outcome, named: [Cause]) -> Bool {
  (every cause in named {
    is_single_cause(layout, wood, outcome, cause.place)
      and layout.pots[cause.place.bay][cause.place.level] == cause.pot
      and cause.change == change_by(layout, wood, outcome, cause.place)
  })
    and every place: Place {
      if is_single_cause(layout, wood, outcome, place) {
        any cause in named { cause.place == place }
      }
    }
}

spec fn names_together(
  layout: Layout,
  wood: Wood,
  outcome: Outcome,
  change: Int,
  named: [Cause],
) -> Bool {
  (every cause in named {
    is_cause_together(layout, wood, outcome, change, cause.place)
      and not is_single_cause(layout, wood, outcome, cause.place)
      and layout.pots[cause.place.bay][cause.place.level] == cause.pot
  })
    and every place: Place {
      if is_cause_together(layout, wood, outcome, change, place)
          and not is_single_cause(layout, wood, outcome, place) {
        any cause in named { cause.place == place }
      }
    }
}

spec fn times_named(named: [Cause], place: Place) -> Int {
  named.count(cause => cause.place == place)
}

// No pot is thanked or blamed for what happened beside it, or before the flame got to it.
pub proof fn causes_are_nearer_the_fire(
  layout: Layout,
  wood: Wood,
  outcome: Outcome,
  change: Int,
  place: Place,
) {
  require place.bay <= outcome.place.bay
  claim not is_single_cause(layout, wood, outcome, place)
  claim not is_cause_together(layout, wood, outcome, change, place)

  here = outcome.place
  element: Element = if outcome.pot.glaze is :ash { :ash } else { :heat }
  only_shapes_ahead_matter(layout, without_pot(layout, place), wood, element, here.bay)
  only_shapes_ahead_matter(
    only_these(layout, here, here),
    only_these(layout, here, place),
    wood,
    element,
    here.bay,
  )
}

// Whether this tells of a change with this sign, by one pot or by them all.
spec fn tells_of(given: Credit, sign: Int) -> Bool {
  (given.together is some(together) and together.change.sign() == sign)
    or any cause in given.singly { cause.change.sign() == sign }
}

// Pots in a row cover for each other, so leaving out one at a time can miss a great deal of
// shelter. So the pot is also compared with itself alone in the kiln, and that change is given if
// no single cause goes the same way.
pub fn credit(layout: Layout, wood: Wood, outcome: Outcome) -> Credit uses nothing {
  proved require is_outcome(layout, wood, outcome)
  spec by_all = outcome.amount - amount_with(layout, wood, outcome, outcome.place)

  claim names_singly(layout, wood, outcome, result.singly)
  claim if result.together is some(together) {
    together.change == by_all
      and by_all.abs() >= 2
      and names_together(layout, wood, outcome, by_all, together.named)
      and every cause in result.singly { cause.change.sign() != by_all.sign() }
  }

  // The other pots are never denied a change that they made.
  claim if by_all <= -2 { tells_of(result, -1) }
  claim if by_all >= 2 { tells_of(result, 1) }

  // No pot is listed twice.
  claim every place: Place {
    as_together = if result.together is some(told) { times_named(told.named, place) } else { 0 }
    as_together + times_named(result.singly, place) <= 1
  }

  singly = causes(layout, wood, outcome, :singly)
  alone = amount_in(keeping_only(layout, outcome.place, outcome.place), wood, outcome)
  change = outcome.amount - alone
  if change.abs() < noticeable or singly.any(cause => cause.change.sign() == change.sign()) {
    return Credit { singly }
  }

  named = causes(layout, wood, outcome, :together(alone), except: singly)
    .filter(cause => cause.change.sign() == change.sign())
  Credit { together: Together { change, named }, singly }
}

spec fn measured(
  layout: Layout,
  wood: Wood,
  outcome: Outcome,
  measure: Measure,
  other: Place,
) -> Int {
  match measure {
    :singly => change_by(layout, wood, outcome, other)
    :together(alone) => amount_with(layout, wood, outcome, other) - alone
  }
}

spec fn is_noticed(
  layout: Layout,
  wood: Wood,
  outcome: Outcome,
  measure: Measure,
  other: Place,
) -> Bool {
  is_another_pot(layout, outcome, other)
    and measured(layout, wood, outcome, measure, other).abs() >= 2
}

// Finds each other pot that makes a noticeable change by this measure. The strongest comes first.
fn causes(
  layout: Layout,
  wood: Wood,
  outcome: Outcome,
  measure: Measure,
  except: [Cause] = [],
) -> List<Cause> uses nothing {
  proved require is_outcome(layout, wood, outcome)
  claim every cause in result {
    layout.pots[cause.place.bay][cause.place.level] == cause.pot
      and cause.change == measured(layout, wood, outcome, measure, cause.place)
  }

  claim every place: Place {
    is_named = is_noticed(layout, wood, outcome, measure, place) and times_named(except, place) == 0
    times_named(result, place) == if is_named { 1 } else { 0 }
  }

  proof every_place_is_listed()
  var found = List<Cause>()
  for done, place in places {
    invariant every other: Place {
      is_named =
        is_noticed(layout, wood, outcome, measure, other) and times_named(except, other) == 0
      times_named(found, other) == if is_named { places[..done].count_of(other) } else { 0 }
    }

    if except.any(cause => cause.place == place) { continue }
    if cause_at(layout, wood, outcome, measure, place) is some(cause) { found.push(cause) }
  }

  // The sort is stable, so ties stay in the order of `places`.
  found.sorted_by(cause => -cause.change.abs())
}

fn cause_at(
  layout: Layout,
  wood: Wood,
  outcome: Outcome,
  measure: Measure,
  place: Place,
) -> Cause? {
  proved require is_outcome(layout, wood, outcome)
  claim (result is not none) == is_noticed(layout, wood, outcome, measure, place)
  claim if result is some(cause) {
    cause.place == place
      and layout.pots[place.bay][place.level] == cause.pot
      and cause.change == measured(layout, wood, outcome, measure, place)
  }

  if place == outcome.place { return none }
  pot = try layout.pot_at(place)
  change = match measure {
    :singly => outcome.amount - amount_in(leaving_out(layout, place), wood, outcome)
    :together(alone) => amount_in(keeping_only(layout, outcome.place, place), wood, outcome) - alone
  }

  if change.abs() >= noticeable { Cause { place, pot, change } } else { none }
}

// Returns the heat or ash that this outcome's pot would get in another layout.
fn amount_in(layout: Layout, wood: Wood, outcome: Outcome) -> Size {
  claim result == amount_at(layout, wood, outcome.pot, outcome.place)

  exposure(follow(layout, wood, recipe(outcome.pot.glaze).element), outcome.pot, outcome.place)
}

fn leaving_out(take layout: Layout, place: Place) -> Layout {
  layout.pots[place.bay][place.level] = none
  layout
}

// Returns the same shelves, with only the pots in these two places, which may be the same.
fn keeping_only(layout: Layout, one: Place, other: Place) -> Layout {
  claim result == only_these(layout, one, other)

  var sparse = Layout { shelves: layout.shelves }
  sparse.pots[one.bay][one.level] = layout.pot_at(one)
  sparse.pots[other.bay][other.level] = layout.pot_at(other)
  sparse
}
