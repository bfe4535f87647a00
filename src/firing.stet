// What a firing does to each pot: its grade and its price.
import ./flame { Element, Flow, Wood, follow }
import ./grid { pot_occupying }
import ./layout { Bay, Layout, Place, bays, every_place_is_listed, levels, places }
import ./pots { Glaze, Grade, Pot, Potter }
import ./shares { streams_into }

// How many bays ahead of a celadon pot its bigger pot may stand.
pub const shield_range = 2

pub data Firing { wood: Wood, heat: Flow, ash: Flow }

spec fn is_firing_of(layout: Layout, wood: Wood, firing: Firing) -> Bool {
  every bay in 0..bays {
    firing.heat.arriving[bay][..] == streams_into(layout, wood, :heat, bay)
      and firing.ash.arriving[bay][..] == streams_into(layout, wood, :ash, bay)
  }
}

pub fn fire(layout: Layout, wood: Wood) -> Firing uses nothing {
  claim result.wood == wood and is_firing_of(layout, wood, result)

  Firing { wood, heat: follow(layout, wood, :heat), ash: follow(layout, wood, :ash) }
}

pub fn Firing.flow(self, element: Element) -> read Flow {
  if element is :heat { @heat } else { @ash }
}

// The element that grades a glaze, and the amounts that earn each grade. Celadon has to stay at or
// under its amounts, and the others have to reach theirs.
pub data Recipe { element: Element, plain: Int, fine: Int, prize: Int }

pub table recipe(glaze: Glaze) -> Recipe {
  :copper  => Recipe { element: :heat, plain: 35, fine: 60, prize: 90 }
  :ash     => Recipe { element: :ash, plain: 12, fine: 24, prize: 36 }
  :celadon => Recipe { element: :heat, plain: 40, fine: 20, prize: 8 }
}

pub fn grade_for(glaze: Glaze, amount: Int, has_shield: Bool) -> Grade {
  marks = recipe(glaze)
  if glaze is :celadon {
    if has_shield and amount <= marks.prize { return :prize }
    if has_shield and amount <= marks.fine { return :fine }
    return if amount <= marks.plain { :plain } else { :spoiled }
  }

  if amount >= marks.prize { return :prize }
  if amount >= marks.fine { return :fine }
  if amount >= marks.plain { :plain } else { :spoiled }
}

// Getting more of what its glaze wants never lowers a pot's price.
pub proof fn more_never_hurts(pot: Pot, less: Size, more: Size, has_shield: Bool) {
  require less <= more
  claim if pot.glaze is :celadon {
    pot.price(grade_for(pot.glaze, less, has_shield))
      >= pot.price(grade_for(pot.glaze, more, has_shield))
  } else {
    pot.price(grade_for(pot.glaze, more, has_shield))
      >= pot.price(grade_for(pot.glaze, less, has_shield))
  }

  // Nor does a shield.
  claim pot.price(grade_for(pot.glaze, more, true)) >= pot.price(grade_for(pot.glaze, more, false))
}

// Returns what meets a pot. For an urn, that's the stronger of its two levels.
pub fn exposure(flow: Flow, pot: Pot, place: Place) -> Size {
  streams = flow.arriving[place.bay]
  max(streams[place.level], streams[place.level + pot.shape.height - 1])
}

// Returns the place of the next pot toward the door on this level, if it's near and bigger.
fn find_shield(layout: Layout, pot: Pot, place: Place) -> Place? {
  for distance in 1..=shield_range {
    bay = try Bay.of(place.bay + distance)
    if layout.occupant(bay, place.level) is some(other) {
      if other.shape.bulk <= pot.shape.bulk { return none }
      return Place { bay, level: try layout.foot_level(bay, place.level) }
    }
  }

  none
}

pub data Outcome { place: Place, pot: Pot, amount: Size, shield: Place?, grade: Grade }

// The heat that this pot gets here, or the ash for an ash glaze. An urn gets its stronger level's.
pub spec fn amount_at(layout: Layout, wood: Wood, pot: Pot, place: Place) -> Int {
  opaque
  streams = streams_into(layout, wood, if pot.glaze is :ash { :ash } else { :heat }, place.bay)
  neck = if pot.shape is :urn { streams.get(place.level + 1) else 0 } else { 0 }
  max(streams[place.level], neck)
}

// Whether this is celadon, and the very next pot toward the door is bigger and within two bays.
spec fn is_shielded(layout: Layout, pot: Pot, place: Place) -> Bool {
  next = pot_occupying(layout, place.bay + 1, place.level)
    else pot_occupying(layout, place.bay + 2, place.level)
  pot.glaze is :celadon
    and next is some(other)
    and (pot.shape, other.shape) is (:cup, :jar) | (:cup, :urn) | (:jar, :urn)
}

// Whether this is how a pot in this layout comes out, with this wood.
pub spec fn is_outcome(layout: Layout, wood: Wood, outcome: Outcome) -> Bool {
  opaque
  (pot, place) = (outcome.pot, outcome.place)
  layout.pots[place.bay][place.level] == pot
    and outcome.amount == amount_at(layout, wood, pot, place)
    and (outcome.shield is not none) == is_shielded(layout, pot, place)
    and outcome.grade == grade_for(pot.glaze, outcome.amount, outcome.shield is not none)
}

// Whether these are true outcomes, with one for each pot whose foot is on this level or higher.
pub spec fn are_outcomes(layout: Layout, wood: Wood, lowest: Int, listed: [Outcome]) -> Bool {
  (every outcome in listed {
    is_outcome(layout, wood, outcome) and outcome.place.level >= lowest
  })
    and every place: Place {
      has_pot = layout.pots[place.bay][place.level] is not none and place.level >= lowest
      listed.count(outcome => outcome.place == place) == if has_pot { 1 } else { 0 }
    }
}

pub fn Outcome.price(self) -> Int { @pot.price(@grade) }

// What decided the grade, as in "14 heat, shielded by I1".
pub fn Outcome.conditions(self) -> Text {
  shelter = match @shield {
    some(shield) => ", shielded by {shield.label()}"
    none if @pot.glaze is :celadon => ", not shielded"
    none => ""
  }

  "{@amount} {recipe(@pot.glaze).element.name}{shelter}"
}

// Returns how the pot whose foot is here comes out, or none if there isn't one.
pub fn Firing.outcome(self, layout: Layout, place: Place) -> Outcome? {
  proved require is_firing_of(layout, @wood, self)
  claim (result is none) == (layout.pots[place.bay][place.level] is none)
  claim if result is some(outcome) {
    outcome.place == place and is_outcome(layout, @wood, outcome)
  }

  pot = try layout.pot_at(place)
  amount = exposure(@flow(recipe(pot.glaze).element), pot, place)
  shield = if pot.glaze is :celadon { find_shield(layout, pot, place) } else { none }
  Outcome { place, pot, amount, shield, grade: grade_for(pot.glaze, amount, shield is not none) }
}

// Fires the kiln, and returns how each pot comes out, from the back to the door.
pub fn outcomes(layout: Layout, wood: Wood) -> List<Outcome> uses nothing {
  claim are_outcomes(layout, wood, 0, result)

  proof every_place_is_listed()
  firing = fire(layout, wood)
  var found = List<Outcome>()
  for done, place in places {
    invariant every other: Place {
      found.count(outcome => outcome.place == other)
        == if layout.pots[other.bay][other.level] is none {
          0
        } else {
          places[..done].count_of(other)
        }
    }

    if firing.outcome(layout, place) is some(outcome) { found.push(outcome) }
  }

  found
}

pub fn takings(sold: [Outcome], potter: Potter) -> Int {
  sold.sum(outcome => if outcome.pot.owner == potter { outcome.price() } else { 0 })
}
