import ./firing { outcomes }
import ./flame { Wood }
import ./helpers { full_kilns, loaded, loaded_by }
import ./model { Model }

fn sale_of(load: Str, wood: Wood, wanted: [(Glaze, Shape)]) -> Sale {
  Sale(
    outcomes(loaded(load).layout, wood),
    wanted.map(((glaze, shape)) => Order { glaze, shape, pay: 20 }),
  )
}

fn Sale.results(self) -> List<Text> {
  @sold.map(outcome => "{outcome.place.label()} {outcome.amount} {outcome.grade.name}")
}

fn Sale.fillers(self) -> List<Text> {
  @settlements.map(settled => settled.filled_by?.place.label() else "unfilled")
}

test "an urn by the door fills its order with every wood but pine" {
  wood = each(Wood.all)
  expect sale_of("cup F1, jar G1, urn I1", wood, [(:copper, :urn)]).fillers()
    == if wood is :pine { ["unfilled"] } else { ["I1"] }
}

test "the coolest celadon that's fine or prize fills the order, and a plain pot never does" {
  load = "cup A1, mei celadon cup D1, mei copper urn E1, bruno celadon cup G1, you copper urn H1"
  sale = sale_of(load, :apple, [(:celadon, :cup), (:copper, :urn)])
  expect sale.results() == ["A1 3 plain", "D1 3 prize", "E1 12 spoiled", "G1 9 fine", "H1 58 plain"]
  expect sale.fillers() == ["D1", "unfilled"]
  expect sale.unfilled() == [Order { glaze: :copper, shape: :urn, pay: 20 }]
  expect Potter.all.map(potter => (takings(sale.sold, potter), sale.order_pay(potter)))
    == [(24, 0), (35, 20), (18, 0)]
  expect Potter.all.map(potter => sale.earnings(potter)) == [24, 55, 18]
}

test "a tie in one bay goes to the lower pot, and another shape won't do" {
  sale =
    sale_of("you copper jar I1, shelf H2, copper jar I2", :oak, [(:copper, :jar), (:copper, :cup)])
  expect sale.sold.map(outcome => (outcome.amount, outcome.price())) == [(85, 24), (85, 24)]
  expect sale.fillers() == ["I1", "unfilled"]
}

test "a tie goes to the pot nearer the back before the lower, however the pots are listed" {
  sale = sale_of("shelf H2, shelf H3, copper jar H3, copper jar I2", :apple, [])
  tied = sale.sold.map(outcome => Outcome { ..outcome, amount: 60, grade: :fine })
  order = Order { glaze: :copper, shape: :jar, pay: 20 }
  expect Sale(each(copy tied, tied.reversed()), [order]).fillers() == ["H3"]
}

test "any order in a full kiln pays the owner of the plain model's pot" (seed: Int, wood: Wood) {
  for moves in full_kilns(seed) {
    (sold, model) = (outcomes(loaded_by(moves).layout, wood), Model(moves, wood))
    for glaze in Glaze.all {
      for shape in Shape.all {
        sale = Sale(sold, [Order { glaze, shape, pay: 40 }])
        best = model.fills(glaze, shape)
        expect sale.settlements[0].filled_by.map(outcome => (outcome.place, outcome.pot)) == best
        for potter in Potter.all {
          is_paid = best is some((_, pot)) and pot.owner == potter
          expect sale.order_pay(potter) == if is_paid { 40 } else { 0 }
        }
      }
    }
  }
}
