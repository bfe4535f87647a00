// A kiln that's being loaded, and the rules for where a piece may go.
import ./grid { fits, is_empty, is_solid }
import ./layout { Bay, Layout, Level, Place, bay_letter, bays, levels }
import ./pots { Pot }
import ./reach { Routes, are_exact, can_reach, find_routes }

pub type Piece = pot(Pot) | shelf

pub type Refusal =
  | no_room
  | unsupported
  | no_posts
  | out_of_reach
  | not_open
  // A shelf's back end is in an open bay, but its front end is in this closed one.
  | front_not_open(Bay)
  | not_in_hand

pub fn Refusal.message(self) -> Text {
  match self {
    :no_room => "There's no room for it here."
    :unsupported => "A pot needs the floor or a shelf under it."
    :no_posts => "Each end needs the floor or a shelf one or two levels below."
    :out_of_reach => "It can't be carried here from the door any more."
    :not_open => "That bay isn't open yet. One more opens each round."
    :front_not_open(bay) =>
      "The shelf would reach into bay {bay_letter(bay)}, which isn't open yet."
    :not_in_hand => "That piece isn't in your hand."
  }
}

spec fn pot_stands(layout: Layout, bay: Bay, level: Level) -> Bool {
  pot = layout.pots[bay][level] else return true
  is_solid(layout, bay, level)
    and (pot.shape is not :urn
      or (level + 1 < levels
        and layout.pots[bay][level + 1] is none
        and not is_solid(layout, bay, level + 1)))
}

spec fn shelf_stands(layout: Layout, bay: Bay, level: Level) -> Bool {
  if not layout.shelves[bay][level] { return true }
  bay + 1 < bays
    and not layout.shelves[bay + 1][level]
    and (is_solid(layout, bay, level - 1) or is_solid(layout, bay, level - 2))
    and (is_solid(layout, bay + 1, level - 1) or is_solid(layout, bay + 1, level - 2))
}

pub type Kiln { pub readonly layout: Layout, short_routes: Routes, tall_routes: Routes }
  // The routes are kept because each turn asks about every place. They're never stale.
  claim are_exact(@layout, 1, @short_routes) and are_exact(@layout, 2, @tall_routes)
  // Nothing floats, and nothing passes through a pot, a shelf, the roof or the door.
  claim every bay in 0..bays {
    every level in 0..levels { pot_stands(@layout, bay, level) }
  }
  claim every bay in 0..bays {
    every level in 0..levels { shelf_stands(@layout, bay, level) }
  }

// A shelf is carried in like a cup, and both its ends have to be within reach.
spec fn can_be_carried(layout: Layout, piece: Piece, place: Place) -> Bool {
  match piece {
    :pot(pot) => can_reach(layout, if pot.shape is :urn { 2 } else { 1 }, place)
    :shelf => place.bay + 1 < bays
      and can_reach(layout, 1, place)
      and can_reach(layout, 1, Place { ..place, bay: place.bay + 1 })
  }
}

spec fn has_room_for(layout: Layout, piece: Piece, place: Place) -> Bool {
  (bay, level) = (place.bay, place.level)
  match piece {
    :pot(pot) => fits(layout, bay, level, if pot.shape is :urn { 2 } else { 1 })
    :shelf => every end in bay..=bay + 1 {
      is_empty(layout, end, level) and not is_solid(layout, end, level)
    }
  }
}

spec fn is_held_up(layout: Layout, piece: Piece, place: Place) -> Bool {
  (bay, level) = (place.bay, place.level)
  match piece {
    :pot(_) => is_solid(layout, bay, level)
    :shelf => every end in bay..=bay + 1 {
      is_solid(layout, end, level - 1) or is_solid(layout, end, level - 2)
    }
  }
}

pub spec fn may_go(layout: Layout, piece: Piece, place: Place) -> Bool {
  has_room_for(layout, piece, place)
    and is_held_up(layout, piece, place)
    and can_be_carried(layout, piece, place)
}

// Whether this is a true reason why the kiln can't take the piece there.
pub spec fn is_kept_out_by(layout: Layout, piece: Piece, place: Place, reason: Refusal) -> Bool {
  match reason {
    :no_room => not has_room_for(layout, piece, place)
    :unsupported => piece is :pot(_) and not is_held_up(layout, piece, place)
    :no_posts => piece is :shelf and not is_held_up(layout, piece, place)
    :out_of_reach => not can_be_carried(layout, piece, place)
    :not_open | :front_not_open(_) | :not_in_hand => false
  }
}

// Whether the only difference is this piece, in a place that had none.
pub spec fn is_added(before: Layout, after: Layout, piece: Piece, place: Place) -> Bool {
  every bay in 0..bays {
    every level in 0..levels {
      is_here = bay == place.bay and level == place.level
      had_pot = before.pots[bay][level]
      had_shelf = before.shelves[bay][level]
      (has_pot, has_shelf) = (after.pots[bay][level], after.shelves[bay][level])
      match piece {
        _ if not is_here => has_pot == had_pot and has_shelf == had_shelf
        :pot(pot) => had_pot is none and has_pot == pot and has_shelf == had_shelf
        :shelf => not had_shelf and has_shelf and has_pot == had_pot
      }
    }
  }
}

pub spec fn is_bare(layout: Layout) -> Bool {
  every bay in 0..bays {
    every level in 0..levels {
      layout.pots[bay][level] is none and not layout.shelves[bay][level]
    }
  }
}

pub fn Kiln.new() -> Kiln {
  claim is_bare(result.layout)

  layout = Layout {}
  Kiln { layout, short_routes: find_routes(layout, 1), tall_routes: find_routes(layout, 2) }
}

// Returns why this piece can't go here, or none if it can. A shelf's place is its back end.
pub fn Kiln.refusal(self, piece: Piece, place: Place) -> Refusal? {
  claim (result is none) == may_go(@layout, piece, place)
  claim if result is some(reason) { is_kept_out_by(@layout, piece, place, reason) }

  match piece {
    :pot(pot) => pot_refusal(
      @layout,
      if pot.shape.height == 2 { @tall_routes } else { @short_routes },
      pot,
      place,
    )
    :shelf => shelf_refusal(@layout, @short_routes, place)
  }
}

fn pot_refusal(layout: Layout, routes: Routes, pot: Pot, place: Place) -> Refusal? {
  if not layout.has_room(place.bay, place.level, pot.shape.height) { return :no_room }
  if not layout.has_footing(place.bay, place.level) { return :unsupported }
  if not routes.reaches(place.bay, place.level) { return :out_of_reach }
  none
}

fn shelf_refusal(layout: Layout, routes: Routes, place: Place) -> Refusal? {
  (back, level) = (place.bay, place.level)
  front = Bay.of(back + 1) else return :no_room
  if layout.has_footing(back, level) or layout.has_footing(front, level) { return :no_room }
  if not layout.is_gap(back, level) or not layout.is_gap(front, level) { return :no_room }
  if not layout.can_stand_post(back, level) or not layout.can_stand_post(front, level) {
    return :no_posts
  }

  if not routes.reaches(back, level) or not routes.reaches(front, level) { return :out_of_reach }
  none
}

pub fn Kiln.place(edit self, piece: Piece, place: Place) {
  claim succeeds == may_go(old @layout, piece, place)
  claim if fails { self == old self }
  claim if succeeds { is_added(old @layout, @layout, piece, place) }

  if @refusal(piece, place) is some(reason) { fail reason }
  match piece {
    :pot(pot) => @layout.pots[place.bay][place.level] = pot
    :shelf => @layout.shelves[place.bay][place.level] = true
  }

  @short_routes = find_routes(@layout, 1)
  @tall_routes = find_routes(@layout, 2)
}
