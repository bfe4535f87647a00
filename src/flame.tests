import ./game { Move }
import ./helpers { crammed_moves, full_kilns, loaded, loaded_by }
import ./layout { places }
import ./model { Model }
import ./pots { Pot }

const by_door = bays - 1

test "heat rises and ash sinks" {
  expect follow(Layout {}, :mixed, :heat).arriving[by_door - 1] == [65, 70, 60, 51, 44]
  expect follow(Layout {}, :mixed, :ash).arriving[by_door - 1] == [14, 22, 32, 40, 32]
}

test "a shelf stops the drift across it" {
  layout = loaded("shelf H3").layout
  expect follow(layout, :mixed, :heat).arriving[by_door - 1] == [65, 75, 55, 51, 44]
  expect follow(layout, :mixed, :ash).arriving[by_door - 1] == [14, 16, 38, 40, 32]
}

test "a bigger pot turns more of the flame" {
  streams: Streams = [96, 0, 0, 0, 0]
  expect meet_pots(loaded("cup A1").layout, :heat, 0, streams) == ([60, 20, 0, 0, 0], 16)
  expect meet_pots(loaded("jar A1").layout, :heat, 0, streams) == ([40, 40, 0, 0, 0], 16)
  expect meet_pots(loaded("urn A1").layout, :heat, 0, streams) == ([20, 0, 60, 0, 0], 16)
}

test "turned flame divides between the nearest gaps, and the remainder slips by" {
  layout = loaded("shelf A2, cup A2, shelf A3, jar A3").layout
  expect meet_pots(layout, :heat, 0, [0, 0, 50, 0, 0]) == ([10, 0, 22, 10, 0], 8)
}

test "flame squeezes through a bay that has no gap" {
  layout = loaded("urn A1, shelf A3, urn A3, shelf A5, cup A5").layout
  expect meet_pots(layout, :ash, 0, [9, 9, 9, 9, 2]) == ([6, 6, 6, 6, 2], 12)
}

test "the order of loading plays no part" (element: Element, wood: Wood) {
  first = loaded("urn A1, shelf C2, cup C2, jar D1, jar E1")
  second = loaded("jar E1, jar D1, shelf C2, urn A1, cup C2")
  expect follow(first.layout, wood, element) == follow(second.layout, wood, element)
}

test "owners and glazes play no part" (attempts: List<Move>, element: Element, wood: Wood) {
  layout = loaded_by(attempts).layout
  var plain = copy layout
  for place in places {
    plain.pots[place.bay][place.level] =
      layout.pot_at(place).map(pot => Pot { ..pot, owner: :you, glaze: :ash })
  }

  expect follow(plain, wood, element) == follow(layout, wood, element)
}

test "every stream in a full kiln is the plain model's" (seed: Int, element: Element, wood: Wood) {
  for moves in full_kilns(seed) {
    (flow, model) = (follow(loaded_by(moves).layout, wood, element), Model(moves, wood))
    for bay in 0..bays { expect flow.arriving[bay][..] == model.streams(element, bay) }
    expect flow.chimney[..] == model.streams(element, -1)
  }
}

test "crammed kilns have bays with each number of gaps that a pot can leave" {
  models = List.filled_by(20, seed => Model(crammed_moves(seed), :mixed))
  count = each(0..levels)
  expect models.any(model => places.any(place => model.gaps(place.bay).size == count))
}
