// Why a top-up that wasn't found by the exact search is dry enough, and that no steps are lighter.
part of top_up

proof fn whole_recipe_has_all_water(rest: [Draw], recipe: [Int], n: Int) {
  require 0 <= n <= rest.size == recipe.size, every i in 0..n { recipe[i] == kg_in(rest[i].layers) }
  claim water_from(rest, recipe, 0, n) == water_drawn(rest[..n])

  if n > 0 {
    whole_recipe_has_all_water(rest, recipe, n - 1)
    recipes.water_of_bottom(rest[n - 1].layers, rest[n - 1].layers, recipe[n - 1])
  }
}

// ## The search by steps

// `waters` has the water below each whole step of the layers' lowest `kg`.
spec fn are_steps_of(waters: [Int], layers: [Layer], kg: Int) -> Bool {
  waters.size == kg / kg_per_step + 1
    and every steps, water in waters { water == water_below(layers, steps * kg_per_step) }
}

// No step holds more than its weight in water, so sums can't overflow.
spec fn is_in_range(mixes: [Mix]) -> Bool {
  mixes.size >= 1 and every steps, mix in mixes { 0 <= mix.water <= 10_000 * kg_per_step * steps }
}

spec fn can_be_added(earlier: [Mix], waters: [Int]) -> Bool {
  is_in_range(earlier)
    and 1 <= waters.size <= max_truckload - earlier.size
    and every steps, water in waters { 0 <= water <= 10_000 * kg_per_step * steps }
}

// No split of the steps has less water, among those that take fewer than `end` from this bin.
spec fn is_least(water: Int, earlier: [Mix], waters: [Int], steps: Int, end: Int) -> Bool {
  every share in 0..min(end, waters.size) {
    if 0 <= steps - share < earlier.size { water <= earlier[steps - share].water + waters[share] }
  }
}

spec fn is_best_mix(mix: Mix, earlier: [Mix], waters: [Int], steps: Int) -> Bool {
  is_least(mix.water, earlier, waters, steps, waters.size) and any share in 0..waters.size {
    0 <= steps - share < earlier.size
      and mix.recipe == earlier[steps - share].recipe + [share * kg_per_step]
      and mix.water == earlier[steps - share].water + waters[share]
  }
}

spec fn is_next_row(mixes: [Mix], earlier: [Mix], waters: [Int]) -> Bool {
  mixes.size == earlier.size + waters.size - 1
    and every steps, mix in mixes { is_best_mix(mix, earlier, waters, steps) }
}

spec fn is_mix_of(mix: Mix, stock: [Draw], steps: Int) -> Bool {
  is_recipe(stock, mix.recipe, steps * kg_per_step) and mix.water == water_of(stock, mix.recipe)
}

spec fn are_mixes_of(mixes: [Mix], stock: [Draw]) -> Bool {
  every steps, mix in mixes { is_mix_of(mix, stock, steps) }
}

// There's a mix of the recipe's weight, which has no more water.
spec fn has_as_dry(mixes: [Mix], stock: [Draw], recipe: [Int]) -> Bool {
  recipe.sum() % kg_per_step == 0
    and mixes.get(recipe.sum() / kg_per_step) is some(mix)
    and mix.water <= water_of(stock, recipe)
}

spec fn are_driest(mixes: [Mix], stock: [Draw]) -> Bool {
  every recipe: List<Int> {
    if fits(stock, recipe) and is_in_steps(recipe) { has_as_dry(mixes, stock, recipe) }
  }
}

proof fn last_bin_adds_its_water(stock: [Draw], recipe: [Int], n: Int) {
  require n >= 0, stock.size == recipe.size == n + 1
  claim water_of(stock, recipe)
    == water_of(stock[..n], recipe[..n]) + water_below(stock[n].layers, recipe[n])

  sum_same(
    range_list(0, n),
    i => recipes.water_from_bin(stock, recipe, i),
    i => recipes.water_from_bin(stock[..n], recipe[..n], i),
  )
}

proof fn mixes_gain_a_bin(earlier: [Mix], mixes: [Mix], waters: [Int], stock: [Draw]) {
  require stock.size > 0, is_next_row(mixes, earlier, waters), can_be_added(earlier, waters)
  require are_steps_of(waters, stock[stock.size - 1].layers, kg_in(stock[stock.size - 1].layers))
  require are_mixes_of(earlier, stock[..stock.size - 1])
  claim are_mixes_of(mixes, stock) and is_in_range(mixes)

  prove every steps in 0..mixes.size { is_mix_of(mixes[steps], stock, steps) } by {
    last_bin_adds_its_water(stock, mixes[steps].recipe, stock.size - 1)
  }
}

proof fn no_recipe_is_drier(
  earlier: [Mix],
  mixes: [Mix],
  waters: [Int],
  stock: [Draw],
  recipe: [Int],
) {
  require stock.size > 0, is_next_row(mixes, earlier, waters)
  require are_steps_of(waters, stock[stock.size - 1].layers, kg_in(stock[stock.size - 1].layers))
  require are_driest(earlier, stock[..stock.size - 1]), fits(stock, recipe), is_in_steps(recipe)
  claim has_as_dry(mixes, stock, recipe)

  n = stock.size - 1
  last_bin_adds_its_water(stock, recipe, n)
}
