import ./samples { SmallBins, Wetness, load, percent, stock_of }

fn weights(stock: [List<Layer>], kg: Kg, moisture: Percent) -> List<(Int, Int)> {
  draws = List.filled_by(stock.size, i => Draw { bin: i + 1, layers: stock[i] })
  plan(draws, Order { crop: "corn", kg, moisture })
    .map(draw => (Int(draw.bin), weight(draw.layers)))
}

test "wet and dry grain are mixed to the ordered moisture" {
  stock: List<List<Layer>> = [[load("dry", 30_000, 12)], [load("wet", 30_000, 20)]]
  expect weights(stock, 20_000, 14) == [(1, 15_000), (2, 5_000)]
  expect weights(stock, 20_000, 12) == [(1, 20_000)]
  expect weights(stock, 20_000, 25) == [(2, 20_000)]
  expect weights(stock, 20_000, 11.99) fails TooWet { driest: 12 }
  expect weights(stock, 60_000, 16) == [(1, 30_000), (2, 30_000)]
  expect weights(stock, 60_001, 25) fails Refusal.short
  expect weights([], 1, 25) fails Refusal.short
}

test "dry grain that the load wouldn't reach doesn't count" {
  stock: List<List<Layer>> = [[load("wet", 1_000, 20), load("dry", 90_000, 10)]]
  expect weights(stock, 1_000, 14) fails TooWet { driest: 20 }
  expect weights(stock, 2_499, 14) fails TooWet { driest: 14.01 }
  expect weights(stock, 2_500, 14) == [(1, 2_500)]
}

test "the wettest layer in sight is drawn, if that uncovers enough dry grain" {
  stock: List<List<Layer>> = [[load("a", 9_000, 16)], [load("b", 1_000, 22), load("c", 4_000, 12)]]
  expect weights(stock, 5_000, 14) == [(2, 5_000)]
}

// The weight and the water of every load that could be drawn.
fn every_load(bins: SmallBins) -> Set<(Int, Int)> {
  var loads = Set.of([(0, 0)])
  for bin in bins {
    earlier = loads.keys()
    var drawn_kg = 0, drawn_water = 0
    for (thickness, wetness) in bin {
      for _ in 0..thickness {
        drawn_kg += 1
        drawn_water += 100 * wetness
        for other in earlier { loads.add((other.0 + drawn_kg, other.1 + drawn_water)) }
      }
    }
  }

  loads
}

test "a plan agrees with trying every load" (bins: SmallBins, limit: Wetness) {
  stock = stock_of(bins)
  loads = every_load(bins).keys()
  for kg in 1..=weight(all_layers(stock)) {
    waters = loads.filter(it => it.0 == kg).map(it => it.1).sorted()
    allowed = 100 * limit * kg
    draws = plan(stock, Order {
      crop: "corn",
      kg,
      moisture: percent(limit),
    }) catch TooWet(refusal) {
      expect waters[0] > allowed and refusal.driest.units == waters[0].ceil_div(kg)
      continue
    }

    planned = all_layers(draws)
    expect weight(planned) == kg and waters.has(water(planned))
    if waters.last() is some(most) and most <= allowed {
      expect water(planned) == most
    } else {
      // It's short by less than swapping a kilogram at 10% for one at 20%.
      expect allowed - 1_000 < water(planned) <= allowed
    }
  }
}
