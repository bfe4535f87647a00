// Which other pots a result names, singly or together.
import ./firing { Outcome, amount_at, exposure, is_outcome, recipe }
import ./flame { Element, Wood, follow }
import ./grid { only_these, without_pot }
import ./layout { Layout, Place, every_place_is_listed, places }
import ./pots { Pot }
import ./shares { only_shapes_ahead_matter }

// A result says nothing of a change in heat or ash that's less than this.
const noticeable = 2

// Another pot's part in a result. `change` is how much more heat or ash came because it was there,
// so it's negative for a pot that gave shelter.
pub data Cause { place: Place, pot: Pot, change: Int }

// How much more the outcome's pot gets than it would if the pot in this place were left out.
spec fn change_by(layout: Layout, wood: Wood, outcome: Outcome, other: Place) -> Int {
  amount_at(layout, wood, outcome.pot, outcome.place)
    - amount_at(without_pot(layout, other), wood, outcome.pot, outcome.place)
}

// What the outcome's pot would get with the same shelves, and only the pot in this place for
// company. Given its own place, that's what it would get alone.
spec fn amount_with(layout: Layout, wood: Wood, outcome: Outcome, other: Place) -> Int {
  amount_at(only_these(layout, outcome.place, other), wood, outcome.pot, outcome.place)
}

// How much more it would get with the pot in this place than it would alone.
spec fn paired_change(layout: Layout, wood: Wood, outcome: Outcome, other: Place) -> Int {
  amount_with(layout, wood, outcome, other) - amount_with(layout, wood, outcome, outcome.place)
}

spec fn is_another_pot(layout: Layout, outcome: Outcome, place: Place) -> Bool {
  place != outcome.place and layout.pots[place.bay][place.level] is not none
}

spec fn is_single_cause(layout: Layout, wood: Wood, outcome: Outcome, place: Place) -> Bool {
  is_another_pot(layout, outcome, place) and change_by(layout, wood, outcome, place).abs() >= 2
}

// Whether this pot, as the only other one, would move the amount by 2 or more the way `change`
// goes.
spec fn is_joint_cause(
  layout: Layout,
  wood: Wood,
  outcome: Outcome,
  change: Int,
  place: Place,
) -> Bool {
  paired = paired_change(layout, wood, outcome, place)
  is_another_pot(layout, outcome, place) and if change < 0 { paired <= -2 } else { paired >= 2 }
}

spec fn names_singly(layout: Layout, wood: Wood, outcome: Outcome, named: [Cause]) -> Bool {
  (every cause in named {
    is_single_cause(layout, wood, outcome, cause.place)
      and layout.pots[cause.place.bay][cause.place.level] == cause.pot
      and cause.change == change_by(layout, wood, outcome, cause.place)
  })
    and every place: Place {
      if is_single_cause(layout, wood, outcome, place) {
        any cause in named { cause.place == place }
      }
    }
}

spec fn names_together(
  layout: Layout,
  wood: Wood,
  outcome: Outcome,
  change: Int,
  named: [Cause],
) -> Bool {
  (every cause in named {
    is_joint_cause(layout, wood, outcome, change, cause.place)
      and not is_single_cause(layout, wood, outcome, cause.place)
      and layout.pots[cause.place.bay][cause.place.level] == cause.pot
  })
    and every place: Place {
      if is_joint_cause(layout, wood, outcome, change, place)
          and not is_single_cause(layout, wood, outcome, place) {
        any cause in named { cause.place == place }
      }
    }
}

spec fn times_named(named: [Cause], place: Place) -> Int {
  named.count(cause => cause.place == place)
}

// No pot is thanked or blamed for what happened beside it, or before the flame got to it.
pub proof fn causes_are_nearer_the_fire(
  layout: Layout,
  wood: Wood,
  outcome: Outcome,
  change: Int,
  place: Place,
) {
  require place.bay <= outcome.place.bay
  claim not is_single_cause(layout, wood, outcome, place)
  claim not is_joint_cause(layout, wood, outcome, change, place)

  here = outcome.place
  element: Element = if outcome.pot.glaze is :ash { :ash } else { :heat }
  only_shapes_ahead_matter(layout, without_pot(layout, place), wood, element, here.bay)
  only_shapes_ahead_matter(
    only_these(layout, here, here),
    only_these(layout, here, place),
    wood,
    element,
    here.bay,
  )
}

// The change that came of all the other pots. Each cause is measured as the only other pot.
pub data Together { change: Int, named: List<Cause> }

// What a result says of the other pots. Each that's named singly would be missed if it were the
// only one left out.
pub data Credit { together: Together? = none, singly: List<Cause> = [] }

// Whether this tells of a change with this sign, by one pot or by them all.
spec fn tells_of(given: Credit, sign: Int) -> Bool {
  (given.together is some(together) and together.change.sign() == sign)
    or any cause in given.singly { cause.change.sign() == sign }
}

// Pots in a row cover for each other, so leaving out one at a time can miss a great deal of
// shelter. So the pot is also compared with itself alone in the kiln, and that change is given if
// no single cause goes the same way.
pub fn credit(layout: Layout, wood: Wood, outcome: Outcome) -> Credit uses nothing {
  proved require is_outcome(layout, wood, outcome)
  spec by_all = outcome.amount - amount_with(layout, wood, outcome, outcome.place)

  claim names_singly(layout, wood, outcome, result.singly)
  claim if result.together is some(together) {
    together.change == by_all
      and by_all.abs() >= 2
      and names_together(layout, wood, outcome, by_all, together.named)
      and every cause in result.singly { cause.change.sign() != by_all.sign() }
  }

  // The other pots are never denied a change that they made.
  claim if by_all <= -2 { tells_of(result, -1) }
  claim if by_all >= 2 { tells_of(result, 1) }

  // No pot is listed twice.
  claim every place: Place {
    jointly = if result.together is some(together) { times_named(together.named, place) } else { 0 }
    jointly + times_named(result.singly, place) <= 1
  }

  singly = causes(layout, wood, outcome)
  alone = amount_in(keeping_only(layout, outcome.place, outcome.place), wood, outcome)
  change = outcome.amount - alone
  if change.abs() < noticeable or singly.any(cause => cause.change.sign() == change.sign()) {
    return Credit { singly }
  }

  Credit {
    together: Together { change, named: joint_causes(layout, wood, outcome, alone, singly) },
    singly,
  }
}

// Finds the pots that would each move the amount the way that they all did, as the only other pot,
// and leaves out those that are named singly. The strongest comes first.
fn joint_causes(
  layout: Layout,
  wood: Wood,
  outcome: Outcome,
  alone: Size,
  singly: [Cause],
) -> List<Cause> {
  proved require alone == amount_with(layout, wood, outcome, outcome.place)
    and alone != outcome.amount
  proved require names_singly(layout, wood, outcome, singly)
  claim names_together(layout, wood, outcome, outcome.amount - alone, result)
  claim every place: Place { times_named(result, place) <= 1 }

  proof every_place_is_listed()
  change = outcome.amount - alone
  var joint = List<Cause>()
  for done, place in places {
    invariant every other: Place {
      is_named = is_joint_cause(layout, wood, outcome, change, other)
        and not is_single_cause(layout, wood, outcome, other)
      times_named(joint, other) == if is_named { places[..done].count_of(other) } else { 0 }
    }

    if singly.any(single => single.place == place) { continue }
    cause = paired_cause_at(layout, wood, outcome, alone, place) else continue
    if cause.change.sign() == change.sign() { joint.push(cause) }
  }

  // The sort is stable, so ties stay in the order of `places`.
  joint.sorted_by(cause => -cause.change.abs())
}

// Finds the causes by firing the kiln again without each other pot. The strongest comes first.
fn causes(layout: Layout, wood: Wood, outcome: Outcome) -> List<Cause> uses nothing {
  proved require is_outcome(layout, wood, outcome)
  claim names_singly(layout, wood, outcome, result)
  claim every place: Place { times_named(result, place) <= 1 }

  proof every_place_is_listed()
  var found = List<Cause>()
  for done, place in places {
    invariant every other: Place {
      times_named(found, other)
        == if is_single_cause(layout, wood, outcome, other) {
          places[..done].count_of(other)
        } else {
          0
        }
    }

    if cause_at(layout, wood, outcome, place) is some(cause) { found.push(cause) }
  }

  found.sorted_by(cause => -cause.change.abs())
}

fn cause_at(layout: Layout, wood: Wood, outcome: Outcome, place: Place) -> Cause? {
  claim if is_outcome(layout, wood, outcome) {
    match result {
      none => not is_single_cause(layout, wood, outcome, place)
      some(cause) => is_single_cause(layout, wood, outcome, place)
        and cause.place == place
        and layout.pots[place.bay][place.level] == cause.pot
        and cause.change == change_by(layout, wood, outcome, place)
    }
  }

  if place == outcome.place { return none }
  pot = try layout.pot_at(place)
  var without = copy layout
  without.pots[place.bay][place.level] = none
  change = outcome.amount - amount_in(without, wood, outcome)
  if change.abs() >= noticeable { Cause { place, pot, change } } else { none }
}

// Returns what the pot in this place would do as the only other pot.
fn paired_cause_at(
  layout: Layout,
  wood: Wood,
  outcome: Outcome,
  alone: Size,
  place: Place,
) -> Cause? {
  spec paired = amount_with(layout, wood, outcome, place) - alone
  claim (result is not none) == (is_another_pot(layout, outcome, place) and paired.abs() >= 2)
  claim if result is some(cause) {
    cause.place == place
      and layout.pots[place.bay][place.level] == cause.pot
      and cause.change == paired
  }

  if place == outcome.place { return none }
  pot = try layout.pot_at(place)
  change = amount_in(keeping_only(layout, outcome.place, place), wood, outcome) - alone
  if change.abs() >= noticeable { Cause { place, pot, change } } else { none }
}

// Returns the heat or ash that this outcome's pot would get in another layout.
fn amount_in(layout: Layout, wood: Wood, outcome: Outcome) -> Size {
  claim result == amount_at(layout, wood, outcome.pot, outcome.place)

  exposure(follow(layout, wood, recipe(outcome.pot.glaze).element), outcome.pot, outcome.place)
}

// Returns the same shelves, with only the pots in these two places, which may be the same.
fn keeping_only(layout: Layout, one: Place, other: Place) -> Layout {
  claim result == only_these(layout, one, other)
  claim result.shelves == layout.shelves
  claim every place: Place {
    result.pot_at(place) == if place == one or place == other { layout.pot_at(place) } else { none }
  }

  var sparse = Layout { shelves: layout.shelves }
  sparse.pots[one.bay][one.level] = layout.pot_at(one)
  sparse.pots[other.bay][other.level] = layout.pot_at(other)
  sparse
}
