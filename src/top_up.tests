import random
import ./samples { SmallBins, Wetness, every_recipe, load, percent, stock_of }

fn layers_taken(rest: [Draw], recipe: [Int]) -> List<Layer> {
  expect recipe.size == rest.size
  layers =
    List.filled_by(rest.size, i => grain.bottom(rest[i].layers, recipe[i])).flat_map(it => it)
  expect weight(layers) == recipe.sum()
  layers
}

test "a top-up goes through a wet layer only if that's the lightest way" {
  rest: List<Draw> = [
    Draw { bin: 1, layers: [load("fair", 90_000, 13)] },
    Draw { bin: 2, layers: [load("wet", 100, 20), load("dry", 900, 8)] },
  ]
  expect lightest_top_up(rest, 14, each(-1, 0), 100_000) == [0, 0]
  expect lightest_top_up(rest, 14, 1, 100_000) == [1, 0]
  expect lightest_top_up(rest, 14, 20_000, 100_000) == [200, 0]
  expect lightest_top_up(rest, 14, 30_000, 100_000) == [0, 250]
  expect lightest_top_up(rest, 14, 9_480_000, 100_000) == [90_000, 1_000]
  expect lightest_top_up(rest, 14, 30_000, 249) is none
}

test "a top-up agrees with trying every recipe" (bins: SmallBins, limit: Wetness) {
  rest = stock_of(bins)
  (layers, recipes) = (blend.all_layers(rest), every_recipe(bins).keys())
  for excess in 0..=100 * limit * weight(layers) - grain.water(layers) by 50 {
    shares = lightest_top_up(rest, percent(limit), excess, 100) else panic("all of it is enough")
    top_up = layers_taken(rest, shares)
    enough = recipes.filter(it => excess + it.1 <= 100 * limit * it.0)
    expect enough.has((weight(top_up), grain.water(top_up)))
    expect enough.all(it => it.0 >= weight(top_up))
  }
}

// Bins with `count` layers of `kg` between them, all at 10%.
fn thin_layers(count: Int, kg: Kg) -> List<Draw> {
  stacks = List.filled_by(count, i => load("d{i}", kg, 10))
  List.filled_by(count.ceil_div(1_000), b => {
    Draw { bin: b + 1, layers: stacks[1_000 * b..].first_items(1_000) }
  })
}

test "a top-up is rounded up to a step only if its kilograms times the layers is over 100,000,000" {
  set_time_limit(120s)
  (layer_count, layer_kg, needed, taken) = each(
    (1_000, 3, 1_001, 1_001),
    (1_001, 3, 999, 999),
    (1_001, 3, 1_001, 1_001),
    (1_001, 3, 3_000, 3_000),
    (1_001, 3, 3_001, 3_001),
    (12_800, 1, 7_812, 7_812),
    (12_800, 1, 7_813, 7_820),
    (10_003, 1, 10_001, 10_003),  // No number of whole steps is enough.
  )
  expect choose(thin_layers(layer_count, layer_kg), 14, 400 * needed).sum() == taken
}

// The weight and the water of every recipe of whole steps.
fn every_recipe_in_steps(rest: [Draw]) -> List<(Int, Int)> {
  var found = Set.of([(0, 0)])
  for draw in rest {
    earlier = found.keys()
    for kg in 0..=weight(draw.layers) by 20 {
      water = grain.water(grain.bottom(draw.layers, kg))
      for other in earlier { found.add((other.0 + kg, other.1 + water)) }
    }
  }

  found.keys()
}

test "a search by steps agrees with trying every recipe, even one with no water to spare" (
  seed: u32,
) {
  var rng = random.new(seed)
  rest = samples.uneven_stock(edit rng, 300)
  stepped = every_recipe_in_steps(rest)
  for (kg, water) in stepped {
    for excess in [1_401 * kg - water, 1_401 * kg - water + 1] {
      enough = stepped.filter(it => excess + it.1 <= 1_401 * it.0)
      expect search_by_steps(rest, 14.01, excess)?.sum() == enough.map(it => it.0).min()
    }
  }
}

test "among thin wet layers under thin dry ones, a search by steps is close to the exact one" (
  seed: u32,
) {
  var rng = random.new(seed), rest = List<Draw>()
  for bin in 1..=4 {
    layers = List.filled_by(100, i => {
      units = rng.below(200) + (if i < 20 { 1_600 } else { 900 })
      load("d{bin}-{i}", 1 + rng.below(7), grain.Hundredths.units(units))
    })

    rest.push(Draw { bin, layers })
  }

  excess = 50_000 + rng.below(10_000)
  stepped = search_by_steps(rest, 14, excess) else panic("the bins have enough dry grain")
  taken = layers_taken(rest, stepped)
  expect excess + grain.water(taken) <= 1_400 * weight(taken)

  // A step that's lost from the top of each bin leaves no more than this to make up.
  exact = lightest_top_up(rest, 14, excess + 4 * 20 * 500, max_truckload)
  expect exact is some(shares) and stepped.sum() <= shares.sum()
}
