// The potters, and the pots that they bring to the kiln.

pub table Potter | title: Str | possessive: Str {
  you            | "You"      | "your"
  mei            | "Mei"      | "Mei's"
  bruno          | "Bruno"    | "Bruno's"
}

// How many levels of the kiln a piece takes up.
pub type Height = Int where 1 <= it <= 2

// A pot with more bulk is bigger, and turns more of the flame aside.
pub table Shape | bulk: Int | height: Height | worth: Int {
  cup           | 1         | 1              | 3
  jar           | 2         | 1              | 4
  urn           | 3         | 2              | 5
}

pub table Glaze | wants: Str {
  copper        | "fierce heat"
  ash           | "drifting ash"
  celadon       | "shelter"
}

pub data Pot { owner: Potter, shape: Shape, glaze: Glaze }

pub fn Pot.title(self) -> Text { "{@owner.possessive} {@shape.name}" }

pub table Grade | price_factor: Int {
  spoiled       | 1
  plain         | 3
  fine          | 6
  prize         | 10
}

pub fn Pot.price(self, grade: Grade) -> Int { @shape.worth * grade.price_factor }

pub table color_name(glaze: Glaze, grade: Grade) -> Str {
  :copper  | :spoiled => "muddy gray"
  :copper  | :plain   => "liver brown"
  :copper  | :fine    => "peach bloom"
  :copper  | :prize   => "oxblood red"
  :ash     | :spoiled => "bare clay"
  :ash     | :plain   => "toasted straw"
  :ash     | :fine    => "running olive"
  :ash     | :prize   => "jade glass"
  :celadon | :spoiled => "scorched black"
  :celadon | :plain   => "smoky gray"
  :celadon | :fine    => "moon white"
  :celadon | :prize   => "sky after rain"
}
