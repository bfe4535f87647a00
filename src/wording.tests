import ./firing { Outcome, takings }
import ./helpers { at }
import ./pots { Grade, Pot }

// One cup each for you, Mei and Bruno.
fn verdict_for(grades: [Grade]) -> Text {
  sold = Potter.all.map(owner => Outcome {
    place: at("A1"),
    pot: Pot { owner, shape: :cup, glaze: :ash },
    amount: 0,
    shield: none,
    grade: grades[Int(owner)],
  })

  verdict("firing", potter => takings(sold, potter))
}

test "the largest takings win, and a tie is shared" {
  expect verdict_for([:prize, :fine, :fine]) == "You win the firing with $30!"
  expect verdict_for([:plain, :spoiled, :fine])
    == "Bruno wins the firing with $18, $9 more than you."
  expect verdict_for([:fine, :fine, :plain]) == "You and Mei share the firing, with $18 each."
  expect verdict_for([:fine, :fine, :fine]) == "All three share the firing, with $18 each."
}
