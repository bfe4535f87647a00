import ./helpers { sell }
import ./pots { Pot }

fn Season.pays(self) -> List<Int> { @orders().map(order => Int(order.pay)) }

fn Season.purses(self) -> List<Int> { Potter.all.map(potter => @money(potter)) }

test "a whole season, in which you load first" {
  var season = Season { seed: each(0..5), first: :you }
  expect season.purses() == [0, 0, 0] and season.pays() == [20, 20, 20]
  expect season.turn_order() == [:you, :mei, :bruno]
  expect season.wood_picker() == :bruno and season.unused_woods().size == 4

  sell(edit season, [100, 90, 110], [:you, none, :mei])
  expect season.purses() == [120, 110, 110] and season.pays() == [20, 40, 20]
  expect season.turn_order() == [:mei, :bruno, :you]
  expect season.wood_picker() == :bruno and season.unused_woods().size == 3

  sell(edit season, [80, 100, 120], [:mei, none, :mei])
  expect season.purses() == [200, 250, 230] and season.pays() == [20, 60, 20]
  expect season.turn_order() == [:bruno, :you, :mei]
  expect season.wood_picker() == :you and season.unused_woods().size == 2

  sell(edit season, [110, 100, 90], [:mei, :you, none])
  expect season.is_over() and season.purses() == [370, 370, 320] and season.pays() == []
  expect Glaze.all.map(glaze => season.unpaid(glaze)) == [0, 0, 20]
}

test "an order that's never filled grows to $60, and lapses" {
  var season = Season.new(1)
  for pay in [20, 40, 60] {
    expect season.pays() == [pay, pay, pay] and season.wood_picker() == season.turn_order()[2]
    season.finish_firing(season.rivals_wood(), [])
  }

  expect season.purses() == [0, 0, 0] and Glaze.all.all(glaze => season.unpaid(glaze) == 60)
  expect season.next().pays() == [20, 20, 20]
}

test "each firing starts with the next potter, and its orders are for pots that were dealt" (
  seed: Int,
) {
  var season = Season.new(seed)
  for finished in 0..3 {
    dealt = season.deal()
    expect Int(dealt.first) == (Int(season.first) + finished) % 3
    expect season.orders().map(order => order.glaze) == [:copper, :ash, :celadon]
    for order in season.orders() {
      expect dealt.hand(:mei).has(:pot(Pot { owner: :mei, glaze: order.glaze, shape: order.shape }))
    }

    season.finish_firing(season.rivals_wood(), [])
  }
}

test "the seed varies who starts, the wood and the orders, and each firing has a fresh deal" {
  seasons = List.filled_by(40, seed => Season.new(seed))
  expect Potter.all.all(potter => seasons.any(season => season.first == potter))
  expect Wood.all.all(wood => seasons.any(season => season.rivals_wood() == wood))
  expect Shape.all.all(shape => seasons.any(season => season.orders()[0].shape == shape))

  var fresh = 0
  for season in seasons {
    var later = copy season
    later.finish_firing(:oak, [])
    if later.deal().hands != season.deal().hands { fresh += 1 }
  }

  expect fresh >= 35
}
