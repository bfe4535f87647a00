// What stands where in the kiln, which is seen from the side. A Layout can hold any arrangement.
// The rules for building one are in kiln.stet.
import ./pots { Height, Pot }

pub const bays = 9
pub const levels = 5

// Bay 0 is against the back wall, and the last bay is by the door. Level 0 is the floor.
pub type Bay = Int where 0 <= it < bays
pub type Level = Int where 0 <= it < levels
pub data Place { bay: Bay, level: Level }

// Every place, from the back to the door, and upward within a bay.
pub const places: List<Place> =
  List.filled_by(bays * levels, i => Place { bay: i / levels, level: i % levels })

pub proof fn every_place_is_listed() {
  claim every place: Place { places.has(place) }
  claim every place: Place { places.count_of(place) == 1 }
}

pub fn bay_letter(bay: Bay) -> Char { Char(u8(65 + bay)) }

// The name that a player sees, from A1 to I5.
pub fn Place.label(self) -> Text { "{bay_letter(@bay)}{@level + 1}" }

pub data Layout {
  // Each pot is recorded at its foot.
  pots: [[Pot?; levels]; bays] = [[none; levels]; bays],
  // A shelf is two bays long, and is recorded at its back end, on the level that stands on it.
  shelves: [[Bool; levels]; bays] = [[false; levels]; bays],
}

pub fn Layout.pot_at(self, place: Place) -> Pot? { @pots[place.bay][place.level] }

// Returns whether the floor or a shelf is directly under this place.
pub fn Layout.has_footing(self, bay: Bay, level: Level) -> Bool {
  level == 0 or @shelves[bay][level] or (bay > 0 and @shelves[bay - 1][level])
}

// Returns the level of the foot of the pot that fills this place, or none if it's a gap.
pub fn Layout.foot_level(self, bay: Bay, level: Level) -> Level? {
  if @pots[bay][level] is not none { return level }
  if level > 0 and @pots[bay][level - 1] is some(below) and below.shape.height == 2 {
    return level - 1
  }

  none
}

pub fn Layout.occupant(self, bay: Bay, level: Level) -> Pot? {
  @pots[bay][try @foot_level(bay, level)]
}

pub fn Layout.is_gap(self, bay: Bay, level: Level) -> Bool { @foot_level(bay, level) is none }

// Returns whether something this tall would clear the pots, the shelves and the roof.
pub fn Layout.has_room(self, bay: Bay, level: Level, height: Height) -> Bool {
  if not @is_gap(bay, level) { return false }
  height == 1
    or (level + 1 < levels and @is_gap(bay, level + 1) and not @has_footing(bay, level + 1))
}

// Returns whether a post can hold up a shelf here. Posts are one or two levels tall.
pub fn Layout.can_stand_post(self, bay: Bay, level: Level) -> Bool {
  (level >= 1 and @has_footing(bay, level - 1)) or (level >= 2 and @has_footing(bay, level - 2))
}
