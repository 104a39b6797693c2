import random
import ./grain { Hundredths }
import ./samples { SmallBins, Wetness, every_recipe, load, percent, stock_of, uneven_stock }

fn weights(stock: [List<Layer>], kg: Kg, moisture: Percent) -> List<(Int, Int)> {
  draws = List.filled_by(stock.size, i => Draw { bin: i + 1, layers: stock[i] })
  plan(draws, Order { crop: "corn", kg, moisture })
    .map(draw => (Int(draw.bin), weight(draw.layers)))
}

test "wet and dry grain are mixed to the ordered moisture" {
  stock: List<List<Layer>> = [[load("dry", 30_000, 12)], [load("wet", 30_000, 20)]]
  expect weights(stock, 20_000, 14) == [(1, 15_000), (2, 5_000)]
  expect weights(stock, 20_000, 12) == [(1, 20_000)]
  expect weights(stock, 20_000, 25) == [(2, 20_000)]
  expect weights(stock, 20_000, 11.99) fails TooWet { driest: 12 }
  expect weights(stock, 60_000, 16) == [(1, 30_000), (2, 30_000)]
  expect weights(stock, 60_001, 25) fails Refusal.short
  expect weights([], 1, 25) fails Refusal.short
}

test "dry grain that the recipe wouldn't reach doesn't count" {
  stock: List<List<Layer>> = [[load("wet", 1_000, 20), load("dry", 90_000, 10)]]
  expect weights(stock, 1_000, 14) fails TooWet { driest: 20 }
  expect weights(stock, 2_499, 14) fails TooWet { driest: 14.01 }
  expect weights(stock, 2_500, 14) == [(1, 2_500)]
}

test "the wettest layer in sight is drawn, if that uncovers enough dry grain" {
  stock: List<List<Layer>> = [[load("a", 9_000, 16)], [load("b", 1_000, 22), load("c", 4_000, 12)]]
  expect weights(stock, 5_000, 14) == [(2, 5_000)]
}

test "a plan agrees with trying every recipe" (bins: SmallBins, limit: Wetness) {
  stock = stock_of(bins)
  recipes = every_recipe(bins).keys()
  for kg in 1..=weight(all_layers(stock)) {
    waters = recipes.filter(it => it.0 == kg).map(it => it.1).sorted()
    allowed = 100 * limit * kg
    draws = plan(stock, Order {
      crop: "corn",
      kg,
      moisture: percent(limit),
    }) catch TooWet(refusal) {
      expect waters[0] > allowed and refusal.driest.units == waters[0].ceil_div(kg)
      continue
    }

    planned = all_layers(draws)
    expect weight(planned) == kg and waters.has(water(planned))
    if waters.last() is some(most) and most <= allowed {
      expect water(planned) == most
    } else {
      // It's short by less than swapping a kilogram at 10% for one at 20%.
      expect allowed - 1_000 < water(planned) <= allowed
    }
  }
}

// The water in a bin's lowest 0, 1, 2… kilograms.
fn running_water(layers: [Layer]) -> List<Int> {
  var totals: List<Int> = [0]
  for layer in layers {
    for _ in 0..layer.kg {
      totals.push(totals[totals.size - 1] + layer.grain.moisture.units)
    }
  }

  totals
}

// The least and the most water that `kg` could hold, found by trying every share of each bin.
fn water_range(stock: [Draw], kg: Int) -> (Int, Int) {
  var ranges = Map.of_pairs([(0, (0, 0))])
  for n, draw in stock {
    totals = running_water(draw.layers)
    kg_to_come = weight(all_layers(stock[n + 1..]))
    for earlier_kg, (least, most) in replace(edit ranges, Map()) {
      for share in max(kg - earlier_kg - kg_to_come, 0)..min(kg - earlier_kg + 1, totals.size) {
        (low, high) = (least + totals[share], most + totals[share])
        edit range = ranges.get_or_insert(earlier_kg + share, (low, high))
        range = (min(range.0, low), max(range.1, high))
      }
    }
  }

  ranges[kg]
}

// Orders `kg` at limits on both sides of the driest and the wettest recipes, and between them.
fn expect_exact_limits(stock: [Draw], kg: Kg) {
  (least, most) = water_range(stock, kg)
  (driest, wettest) = (least.ceil_div(kg), most.ceil_div(kg))
  moistures = all_layers(stock).map(layer => layer.grain.moisture.units).sorted()
  widest_swap = moistures[moistures.size - 1] - moistures[0]
  for limit in [driest - 1, driest, (driest + wettest) / 2, wettest - 1, wettest] {
    if limit < 0 { continue }
    order = Order { crop: "corn", kg, moisture: Hundredths.units(limit) }
    if limit < driest {
      expect plan(stock, order) fails TooWet(refusal) and refusal.driest.units == driest
      continue
    }

    planned = all_layers(plan(stock, order))
    expect weight(planned) == kg
    if limit == wettest {
      expect water(planned) == most
    } else {
      expect limit * kg - widest_swap < water(planned) <= limit * kg
    }
  }
}

test "among many bins, the limit is exact to 0.01" (seed: u32) {
  var rng = random.new(seed)
  expect_exact_limits(uneven_stock(edit rng, 200), 1 + rng.below(200))
}

test "one wet kilogram in the way decides the largest order" {
  stock: List<Draw> = [
    Draw { bin: 1, layers: [load("a", 1, 14.01), load("b", 99_999, 14)] },
    Draw {
      bin: 2,
      layers: [load("c", 99_998, 14), load("d", 1, 14.01), load("e", 1, each(13.99, 14))],
    },
  ]
  expect_exact_limits(stock, 100_000)
}
