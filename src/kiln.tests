import ./helpers { at, cup, jar, loaded, urn }

test "a pot stands on the floor, or on either half of a shelf" {
  kiln = loaded("shelf A2")
  expect kiln.refusal(:pot(cup), at(each("C1", "A2", "B2"))) is none
  expect kiln.refusal(:pot(cup), at(each("C2", "A3"))) == :unsupported
}

test "a pot doesn't stand on another, or take its place" {
  kiln = loaded("jar A1, urn B1")
  expect kiln.refusal(:pot(cup), at("A2")) == :unsupported
  expect kiln.refusal(:pot(cup), at(each("A1", "B1", "B2"))) == :no_room
}

test "an urn needs two levels" {
  expect loaded("shelf A2").refusal(:pot(urn), at("B1")) == :no_room
  expect loaded("shelf A3").refusal(:pot(urn), at("B1")) is none
  expect loaded("shelf A3, shelf A5").refusal(:pot(urn), at("A5")) == :no_room
}

test "a shelf needs a post at each end" {
  expect Kiln.new().refusal(:shelf, at(each("A2", "A3"))) is none
  expect Kiln.new().refusal(:shelf, at("A4")) == :no_posts
  expect loaded("shelf A3").refusal(:shelf, at("B4")) == :no_posts
  expect loaded("shelf A3, shelf C2").refusal(:shelf, at("B4")) is none
}

test "a shelf doesn't cut through an urn, a shelf, the floor or the door" {
  kiln = loaded("urn B1, shelf D2")
  expect kiln.refusal(:shelf, at(each("A2", "B2", "C2", "D2", "E2", "G1", "I2"))) == :no_room
  expect kiln.refusal(:shelf, at("A3")) is none
}

test "a piece that's refused changes nothing" {
  var kiln = loaded("cup A1")
  expect kiln.place(:pot(jar), at("A1")) fails :no_room
  expect kiln.layout == loaded("cup A1").layout
}

test "a piece can be lifted over a pot, into the gap behind it" {
  expect loaded("urn B1").refusal(each(:pot(cup), :pot(urn)), at("A1")) is none
}

test "a gap that's walled in is lost" {
  kiln = loaded("shelf A3, urn B1")
  expect kiln.refusal(:pot(cup), at("A1")) == :out_of_reach
  expect kiln.refusal(:pot(cup), at("A3")) is none
  expect loaded("shelf A3, shelf C3, urn C1").refusal(:shelf, at("A2")) == :out_of_reach
}

test "a cup passes through a gap that's too low for an urn" {
  kiln = loaded("shelf A3, jar B1")
  expect kiln.refusal(:pot(cup), at("A1")) is none
  expect kiln.refusal(:pot(urn), at("A1")) == :out_of_reach
}

test "a route may double back toward the door" {
  kiln = loaded("shelf B2, jar C1")
  expect kiln.refusal(:pot(cup), at("B1")) is none
  expect loaded("shelf B2, jar C1, jar A1").refusal(:pot(cup), at("B1")) == :out_of_reach
}
