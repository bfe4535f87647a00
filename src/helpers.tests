// Short ways to write places, pots and kilns in tests.
import ./kiln { Kiln, Piece }
import ./layout { Place, places }
import ./pots { Pot }

pub const cup = Pot { owner: :you, shape: :cup, glaze: :celadon }
pub const jar = Pot { owner: :mei, shape: :jar, glaze: :ash }
pub const urn = Pot { owner: :bruno, shape: :urn, glaze: :copper }

pub fn at(label: Str) -> Place {
  places.first_where(place => place.label() == label) else panic("there's no place {label}")
}

// Loads a kiln from a list such as "cup A1, shelf A2".
pub fn loaded(steps: Str) -> Kiln {
  var kiln = Kiln.new()
  for step in steps.split(',') {
    (name, some(label)) = step.trim().cut_last(' ') else panic("{step} has no place")
    piece: Piece = match name {
      "cup" => :pot(cup)
      "jar" => :pot(jar)
      "copper jar" => :pot(Pot { ..jar, glaze: :copper })
      "urn" => :pot(urn)
      "shelf" => :shelf
      else => panic("{name} isn't a piece")
    }

    kiln.place(piece, at(label)) catch reason { panic("{step} was refused: {reason}") }
  }

  kiln
}

// Loads a kiln from generated attempts, and leaves out those that are refused.
pub fn loaded_by(attempts: [(Piece, Place)]) -> Kiln {
  var kiln = Kiln.new()
  for (piece, place) in attempts {
    kiln.place(piece, place) catch _ {}
  }

  kiln
}
