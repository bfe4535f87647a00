// What a firing does to each pot: its grade, its price, and which other pots are the cause.
import ./flame { Element, Flow, Wood, follow }
import ./grid { pot_occupying, only_these, without_pot }
import ./layout { Bay, Layout, Place, bays, every_place_is_listed, levels, places }
import ./pots { Glaze, Grade, Pot, Potter }
import ./shares { only_shapes_ahead_matter, streams_into }

// How many bays ahead of a celadon pot its bigger pot may stand.
pub const shield_range = 2

// A result says nothing of a change in heat or ash that's less than this.
const noticeable = 2

pub data Firing { wood: Wood, heat: Flow, ash: Flow }

spec fn is_firing_of(layout: Layout, wood: Wood, firing: Firing) -> Bool {
  every bay in 0..bays {
    firing.heat.arriving[bay][..] == streams_into(layout, wood, :heat, bay)
      and firing.ash.arriving[bay][..] == streams_into(layout, wood, :ash, bay)
  }
}

pub fn fire(layout: Layout, wood: Wood) -> Firing uses nothing {
  claim result.wood == wood and is_firing_of(layout, wood, result)

  Firing { wood, heat: follow(layout, wood, :heat), ash: follow(layout, wood, :ash) }
}

pub fn Firing.flow(self, element: Element) -> read Flow {
  if element is :heat { @heat } else { @ash }
}

// The element that grades a glaze, and the amounts that earn each grade. Celadon has to stay at or
// under its amounts, and the others have to reach theirs.
pub data Recipe { element: Element, plain: Int, fine: Int, prize: Int }

pub table recipe(glaze: Glaze) -> Recipe {
  :copper  => Recipe { element: :heat, plain: 35, fine: 60, prize: 90 }
  :ash     => Recipe { element: :ash, plain: 12, fine: 24, prize: 36 }
  :celadon => Recipe { element: :heat, plain: 40, fine: 20, prize: 8 }
}

pub fn grade_for(glaze: Glaze, amount: Int, has_shield: Bool) -> Grade {
  marks = recipe(glaze)
  if glaze is :celadon {
    if has_shield and amount <= marks.prize { return :prize }
    if has_shield and amount <= marks.fine { return :fine }
    return if amount <= marks.plain { :plain } else { :spoiled }
  }

  if amount >= marks.prize { return :prize }
  if amount >= marks.fine { return :fine }
  if amount >= marks.plain { :plain } else { :spoiled }
}

// Getting more of what its glaze wants never lowers a pot's price.
pub proof fn more_never_hurts(pot: Pot, less: Size, more: Size, has_shield: Bool) {
  require less <= more
  claim if pot.glaze is :celadon {
    pot.price(grade_for(pot.glaze, less, has_shield))
      >= pot.price(grade_for(pot.glaze, more, has_shield))
  } else {
    pot.price(grade_for(pot.glaze, more, has_shield))
      >= pot.price(grade_for(pot.glaze, less, has_shield))
  }

  // Nor does a shield.
  claim pot.price(grade_for(pot.glaze, more, true)) >= pot.price(grade_for(pot.glaze, more, false))
}

// Returns what meets a pot. For an urn, that's the stronger of its two levels.
pub fn exposure(flow: Flow, pot: Pot, place: Place) -> Size {
  streams = flow.arriving[place.bay]
  max(streams[place.level], streams[place.level + pot.shape.height - 1])
}

// Returns the place of the next pot toward the door on this level, if it's near and bigger.
fn find_shield(layout: Layout, pot: Pot, place: Place) -> Place? {
  for distance in 1..=shield_range {
    bay = try Bay.of(place.bay + distance)
    if layout.occupant(bay, place.level) is some(other) {
      if other.shape.bulk <= pot.shape.bulk { return none }
      return Place { bay, level: try layout.foot_level(bay, place.level) }
    }
  }

  none
}

pub data Outcome { place: Place, pot: Pot, amount: Size, shield: Place?, grade: Grade }

// The heat that this pot gets here, or the ash for an ash glaze. An urn gets its stronger level's.
spec fn amount_at(layout: Layout, wood: Wood, pot: Pot, place: Place) -> Int {
  opaque
  streams = streams_into(layout, wood, if pot.glaze is :ash { :ash } else { :heat }, place.bay)
  neck = if pot.shape is :urn { streams.get(place.level + 1) else 0 } else { 0 }
  max(streams[place.level], neck)
}

// Whether this is celadon, and the very next pot toward the door is bigger and within two bays.
spec fn is_shielded(layout: Layout, pot: Pot, place: Place) -> Bool {
  next = pot_occupying(layout, place.bay + 1, place.level)
    else pot_occupying(layout, place.bay + 2, place.level)
  pot.glaze is :celadon
    and next is some(other)
    and (pot.shape, other.shape) is (:cup, :jar) | (:cup, :urn) | (:jar, :urn)
}

// Whether this is how a pot in this layout comes out, with this wood.
pub spec fn is_outcome(layout: Layout, wood: Wood, outcome: Outcome) -> Bool {
  opaque
  (pot, place) = (outcome.pot, outcome.place)
  layout.pots[place.bay][place.level] == pot
    and outcome.amount == amount_at(layout, wood, pot, place)
    and (outcome.shield is not none) == is_shielded(layout, pot, place)
    and outcome.grade == grade_for(pot.glaze, outcome.amount, outcome.shield is not none)
}

// Whether these are true outcomes, with one for each pot whose foot is on this level or higher.
pub spec fn are_outcomes(layout: Layout, wood: Wood, lowest: Int, listed: [Outcome]) -> Bool {
  (every outcome in listed {
    is_outcome(layout, wood, outcome) and outcome.place.level >= lowest
  })
    and every place: Place {
      has_pot = layout.pots[place.bay][place.level] is not none and place.level >= lowest
      listed.count(outcome => outcome.place == place) == if has_pot { 1 } else { 0 }
    }
}

pub fn Outcome.price(self) -> Int { @pot.price(@grade) }

// What decided the grade, as in "14 heat, shielded by I1".
pub fn Outcome.conditions(self) -> Text {
  shelter = match @shield {
    some(shield) => ", shielded by {shield.label()}"
    none if @pot.glaze is :celadon => ", not shielded"
    none => ""
  }

  "{@amount} {recipe(@pot.glaze).element.name}{shelter}"
}

// Returns how the pot whose foot is here comes out, or none if there isn't one.
pub fn Firing.outcome(self, layout: Layout, place: Place) -> Outcome? {
  proved require is_firing_of(layout, @wood, self)
  claim (result is none) == (layout.pots[place.bay][place.level] is none)
  claim if result is some(outcome) {
    outcome.place == place and is_outcome(layout, @wood, outcome)
  }

  pot = try layout.pot_at(place)
  amount = exposure(@flow(recipe(pot.glaze).element), pot, place)
  shield = if pot.glaze is :celadon { find_shield(layout, pot, place) } else { none }
  Outcome { place, pot, amount, shield, grade: grade_for(pot.glaze, amount, shield is not none) }
}

// Fires the kiln, and returns how each pot comes out, from the back to the door.
pub fn outcomes(layout: Layout, wood: Wood) -> List<Outcome> uses nothing {
  claim are_outcomes(layout, wood, 0, result)

  proof every_place_is_listed()
  firing = fire(layout, wood)
  var found = List<Outcome>()
  for done, place in places {
    invariant every other: Place {
      found.count(outcome => outcome.place == other)
        == if layout.pots[other.bay][other.level] is none {
          0
        } else {
          places[..done].count_of(other)
        }
    }

    if firing.outcome(layout, place) is some(outcome) { found.push(outcome) }
  }

  found
}

pub fn takings(sold: [Outcome], potter: Potter) -> Int {
  sold.sum(outcome => if outcome.pot.owner == potter { outcome.price() } else { 0 })
}

// Another pot's part in a result. `change` is how much more heat or ash came because it was there,
// so it's negative for a pot that gave shelter.
pub data Cause { place: Place, pot: Pot, change: Int }

// How much more the outcome's pot gets than it would if the pot in this place were left out.
spec fn change_by(layout: Layout, wood: Wood, outcome: Outcome, other: Place) -> Int {
  amount_at(layout, wood, outcome.pot, outcome.place)
    - amount_at(without_pot(layout, other), wood, outcome.pot, outcome.place)
}

// What the outcome's pot would get with the same shelves, and only the pot in this place for
// company. Given its own place, that's what it would get alone.
spec fn amount_with(layout: Layout, wood: Wood, outcome: Outcome, other: Place) -> Int {
  amount_at(only_these(layout, outcome.place, other), wood, outcome.pot, outcome.place)
}

// How much more it would get with the pot in this place than it would alone.
spec fn paired_change(layout: Layout, wood: Wood, outcome: Outcome, other: Place) -> Int {
  amount_with(layout, wood, outcome, other) - amount_with(layout, wood, outcome, outcome.place)
}

spec fn is_another_pot(layout: Layout, outcome: Outcome, place: Place) -> Bool {
  place != outcome.place and layout.pots[place.bay][place.level] is not none
}

spec fn is_single_cause(layout: Layout, wood: Wood, outcome: Outcome, place: Place) -> Bool {
  is_another_pot(layout, outcome, place) and change_by(layout, wood, outcome, place).abs() >= 2
}

// Whether this pot, as the only other one, would move the amount by 2 or more the way `change`
// goes.
spec fn is_joint_cause(
  layout: Layout,
  wood: Wood,
  outcome: Outcome,
  change: Int,
  place: Place,
) -> Bool {
  paired = paired_change(layout, wood, outcome, place)
  is_another_pot(layout, outcome, place) and if change < 0 { paired <= -2 } else { paired >= 2 }
}

spec fn names_singly(layout: Layout, wood: Wood, outcome: Outcome, named: [Cause]) -> Bool {
  (every cause in named {
    is_single_cause(layout, wood, outcome, cause.place)
      and layout.pots[cause.place.bay][cause.place.level] == cause.pot
      and cause.change == change_by(layout, wood, outcome, cause.place)
  })
    and every place: Place {
      if is_single_cause(layout, wood, outcome, place) {
        any cause in named { cause.place == place }
      }
    }
}

spec fn names_together(
  layout: Layout,
  wood: Wood,
  outcome: Outcome,
  change: Int,
  named: [Cause],
) -> Bool {
  (every cause in named {
    is_joint_cause(layout, wood, outcome, change, cause.place)
      and not is_single_cause(layout, wood, outcome, cause.place)
      and layout.pots[cause.place.bay][cause.place.level] == cause.pot
  })
    and every place: Place {
      if is_joint_cause(layout, wood, outcome, change, place)
          and not is_single_cause(layout, wood, outcome, place) {
        any cause in named { cause.place == place }
      }
    }
}

spec fn times_named(named: [Cause], place: Place) -> Int {
  named.count(cause => cause.place == place)
}

// No pot is thanked or blamed for what happened beside it, or before the flame got to it.
pub proof fn causes_are_nearer_the_fire(
  layout: Layout,
  wood: Wood,
  outcome: Outcome,
  change: Int,
  place: Place,
) {
  require place.bay <= outcome.place.bay
  claim not is_single_cause(layout, wood, outcome, place)
  claim not is_joint_cause(layout, wood, outcome, change, place)

  here = outcome.place
  element: Element = if outcome.pot.glaze is :ash { :ash } else { :heat }
  only_shapes_ahead_matter(layout, without_pot(layout, place), wood, element, here.bay)
  only_shapes_ahead_matter(
    only_these(layout, here, here),
    only_these(layout, here, place),
    wood,
    element,
    here.bay,
  )
}

// The change that came of all the other pots. Each cause is measured as the only other pot.
pub data Together { change: Int, named: List<Cause> }

// What a result says of the other pots. Each that's named singly would be missed if it were the
// only one left out.
pub data Credit { together: Together? = none, singly: List<Cause> = [] }

// Whether this tells of a change with this sign, by one pot or by them all.
spec fn tells_of(given: Credit, sign: Int) -> Bool {
  (given.together is some(together) and together.change.sign() == sign)
    or any cause in given.singly { cause.change.sign() == sign }
}

// Pots in a row cover for each other, so leaving out one at a time can miss a great deal of
// shelter. So the pot is also compared with itself alone in the kiln, and that change is given if
// no single cause goes the same way.
pub fn credit(layout: Layout, wood: Wood, outcome: Outcome) -> Credit uses nothing {
  proved require is_outcome(layout, wood, outcome)
  spec by_all = outcome.amount - amount_with(layout, wood, outcome, outcome.place)

  claim names_singly(layout, wood, outcome, result.singly)
  claim if result.together is some(together) {
    together.change == by_all
      and by_all.abs() >= 2
      and names_together(layout, wood, outcome, by_all, together.named)
      and every cause in result.singly { cause.change.sign() != by_all.sign() }
  }

  // The other pots are never denied a change that they made.
  claim if by_all <= -2 { tells_of(result, -1) }
  claim if by_all >= 2 { tells_of(result, 1) }

  // No pot is listed twice.
  claim every place: Place {
    jointly = if result.together is some(together) { times_named(together.named, place) } else { 0 }
    jointly + times_named(result.singly, place) <= 1
  }

  singly = causes(layout, wood, outcome)
  alone = amount_in(keeping_only(layout, outcome.place, outcome.place), wood, outcome)
  change = outcome.amount - alone
  if change.abs() < noticeable or singly.any(cause => cause.change.sign() == change.sign()) {
    return Credit { singly }
  }

  Credit {
    together: Together { change, named: joint_causes(layout, wood, outcome, alone, singly) },
    singly,
  }
}

// Finds the pots that would each move the amount the way that they all did, as the only other pot,
// and leaves out those that are named singly. The strongest comes first.
fn joint_causes(
  layout: Layout,
  wood: Wood,
  outcome: Outcome,
  alone: Size,
  singly: [Cause],
) -> List<Cause> {
  proved require alone == amount_with(layout, wood, outcome, outcome.place)
    and alone != outcome.amount
  proved require names_singly(layout, wood, outcome, singly)
  claim names_together(layout, wood, outcome, outcome.amount - alone, result)
  claim every place: Place { times_named(result, place) <= 1 }

  proof every_place_is_listed()
  change = outcome.amount - alone
  var joint = List<Cause>()
  for done, place in places {
    invariant every other: Place {
      is_named = is_joint_cause(layout, wood, outcome, change, other)
        and not is_single_cause(layout, wood, outcome, other)
      times_named(joint, other) == if is_named { places[..done].count_of(other) } else { 0 }
    }

    if singly.any(single => single.place == place) { continue }
    cause = paired_cause_at(layout, wood, outcome, alone, place) else continue
    if cause.change.sign() == change.sign() { joint.push(cause) }
  }

  // The sort is stable, so ties stay in the order of `places`.
  joint.sorted_by(cause => -cause.change.abs())
}

// Finds the causes by firing the kiln again without each other pot. The strongest comes first.
pub fn causes(layout: Layout, wood: Wood, outcome: Outcome) -> List<Cause> uses nothing {
  proved require is_outcome(layout, wood, outcome)
  claim names_singly(layout, wood, outcome, result)
  claim every place: Place { times_named(result, place) <= 1 }

  proof every_place_is_listed()
  var found = List<Cause>()
  for done, place in places {
    invariant every other: Place {
      times_named(found, other)
        == if is_single_cause(layout, wood, outcome, other) {
          places[..done].count_of(other)
        } else {
          0
        }
    }

    if cause_at(layout, wood, outcome, place) is some(cause) { found.push(cause) }
  }

  found.sorted_by(cause => -cause.change.abs())
}

fn cause_at(layout: Layout, wood: Wood, outcome: Outcome, place: Place) -> Cause? {
  claim if is_outcome(layout, wood, outcome) {
    match result {
      none => not is_single_cause(layout, wood, outcome, place)
      some(cause) => is_single_cause(layout, wood, outcome, place)
        and cause.place == place
        and layout.pots[place.bay][place.level] == cause.pot
        and cause.change == change_by(layout, wood, outcome, place)
    }
  }

  if place == outcome.place { return none }
  pot = try layout.pot_at(place)
  var without = copy layout
  without.pots[place.bay][place.level] = none
  change = outcome.amount - amount_in(without, wood, outcome)
  if change.abs() >= noticeable { Cause { place, pot, change } } else { none }
}

// Returns what the pot in this place would do as the only other pot.
fn paired_cause_at(
  layout: Layout,
  wood: Wood,
  outcome: Outcome,
  alone: Size,
  place: Place,
) -> Cause? {
  spec paired = amount_with(layout, wood, outcome, place) - alone
  claim (result is not none) == (is_another_pot(layout, outcome, place) and paired.abs() >= 2)
  claim if result is some(cause) {
    cause.place == place
      and layout.pots[place.bay][place.level] == cause.pot
      and cause.change == paired
  }

  if place == outcome.place { return none }
  pot = try layout.pot_at(place)
  change = amount_in(keeping_only(layout, outcome.place, place), wood, outcome) - alone
  if change.abs() >= noticeable { Cause { place, pot, change } } else { none }
}

// Returns the heat or ash that this outcome's pot would get in another layout.
fn amount_in(layout: Layout, wood: Wood, outcome: Outcome) -> Size {
  claim result == amount_at(layout, wood, outcome.pot, outcome.place)

  exposure(follow(layout, wood, recipe(outcome.pot.glaze).element), outcome.pot, outcome.place)
}

// Returns the same shelves, with only the pots in these two places, which may be the same.
fn keeping_only(layout: Layout, one: Place, other: Place) -> Layout {
  claim result == only_these(layout, one, other)
  claim result.shelves == layout.shelves
  claim every place: Place {
    result.pot_at(place) == if place == one or place == other { layout.pot_at(place) } else { none }
  }

  var sparse = Layout { shelves: layout.shelves }
  sparse.pots[one.bay][one.level] = layout.pot_at(one)
  sparse.pots[other.bay][other.level] = layout.pot_at(other)
  sparse
}
