import ./helpers { at, full_kilns, loaded, loaded_by }
import ./model { Model }

pub fn outcome_in(load: Str, label: Str) -> Outcome {
  layout = loaded(load).layout
  fire(layout, :mixed).outcome(layout, at(label)) else panic("there's no pot on {label}")
}

test "each grade begins exactly at its mark" {
  expect [34, 35, 59, 60, 89, 90].map(heat => grade_for(:copper, heat, false))
    == [:spoiled, :plain, :plain, :fine, :fine, :prize]
  expect [11, 12, 23, 24, 35, 36].map(ash => grade_for(:ash, ash, false))
    == [:spoiled, :plain, :plain, :fine, :fine, :prize]
  expect [41, 40, 21, 20, 9, 8].map(heat => grade_for(:celadon, heat, true))
    == [:spoiled, :plain, :plain, :fine, :fine, :prize]
}

test "celadon is no better than plain unless it's behind a bigger pot" {
  expect grade_for(:celadon, 0, false) == :plain
  expect outcome_in("cup A1, jar B1", "A1").shield == at("B1")
  expect outcome_in("cup A1, urn C1", "A1").shield == at("C1")
  expect outcome_in("shelf A2, cup A2, urn C1", "A2").shield == at("C1")
  expect outcome_in(each("cup A1, urn D1", "cup A1, cup B1, urn C1"), "A1").shield is none
  expect outcome_in("urn H1, cup I1", "I1").shield is none
}

test "an urn is graded by the stronger of its two levels" {
  expect outcome_in("urn H1", "H1").amount == 70
}

test "takings add up each potter's own pots" {
  sold = outcomes(loaded("cup H1, urn I1").layout, :mixed)
  expect Potter.all.map(potter => takings(sold, potter)) == [18, 0, 30]
  expect takings(outcomes(Layout {}, :mixed), :you) == 0
}

test "a full kiln's results and takings are the plain model's" (seed: Int, wood: Wood) {
  for moves in full_kilns(seed) {
    (sold, model) = (outcomes(loaded_by(moves).layout, wood), Model(moves, wood))
    expect sold.map(outcome => (outcome.place, outcome.pot)) == model.pots()

    var earned = [0, 0, 0]
    for outcome in sold {
      (place, pot) = (outcome.place, outcome.pot)
      (grade, price) = model.grade_and_price(place, pot)
      expect outcome.amount == model.amount(place, pot)
        and outcome.shield == model.shield(place, pot)
      expect outcome.grade == grade and outcome.price() == price
      earned[Int(pot.owner)] += price
    }

    for potter in Potter.all { expect takings(sold, potter) == earned[Int(potter)] }
  }
}
