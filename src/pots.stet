// The potters, and the pots that they bring to the kiln.

pub table Potter | title: Str | possessive: Str {
  you            | "You"      | "your"
  mei            | "Mei"      | "Mei's"
  bruno          | "Bruno"    | "Bruno's"
}

// How many levels of the kiln a piece takes up.
pub type Height = Int where 1 <= it <= 2

// A pot with more bulk is bigger, and turns more of the flame aside.
pub table Shape | bulk: Int | height: Height {
  cup           | 1         | 1
  jar           | 2         | 1
  urn           | 3         | 2
}

pub table Glaze | wants: Str {
  copper        | "fierce heat"
  ash           | "drifting ash"
  celadon       | "shelter"
}

pub data Pot { owner: Potter, shape: Shape, glaze: Glaze }
