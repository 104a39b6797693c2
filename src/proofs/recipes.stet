// For proofs: every way of drawing from some bins. A recipe is a list of how many kilograms to take
// from the bottom of each of a stock's bins.
import ../blend { Draw }
import ../grain { Layer, is_bottom_of, kg_in, water_in }

// Some way of drawing `kg` has an average moisture of at most `limit`, in hundredths of a percent.
pub spec fn has_recipe(stock: [Draw], kg: Int, limit: Int) -> Bool {
  any recipe: List<Int> {
    is_recipe(stock, recipe, kg) and water_of(stock, recipe) <= kg * limit
  }
}

pub spec fn is_recipe(stock: [Draw], recipe: [Int], kg: Int) -> Bool {
  fits(stock, recipe) and recipe.sum() == kg
}

// The recipe is enough drier than `limit` to make up for `excess_water`.
pub spec fn makes_up(stock: [Draw], recipe: [Int], limit: Int, excess_water: Int) -> Bool {
  fits(stock, recipe) and excess_water + water_of(stock, recipe) <= recipe.sum() * limit
}

pub spec fn fits(stock: [Draw], recipe: [Int]) -> Bool {
  recipe.size == stock.size
    and every i in 0..recipe.size { 0 <= recipe[i] <= kg_in(stock[i].layers) }
}

pub spec fn water_of(stock: [Draw], recipe: [Int]) -> Int {
  water_from(stock, recipe, 0, stock.size)
}

// The water that a recipe takes from the stock's bins in `start..end`.
pub spec fn water_from(stock: [Draw], recipe: [Int], start: Int, end: Int) -> Int {
  range_list(start, end).sum(i => water_from_bin(stock, recipe, i))
}

pub spec fn water_from_bin(stock: [Draw], recipe: [Int], i: Int) -> Int {
  if 0 <= i < min(stock.size, recipe.size) { water_below(stock[i].layers, recipe[i]) } else { 0 }
}

// The water in a stack's lowest `kg`.
pub spec fn water_below(layers: [Layer], kg: Int) -> Int {
  claim 0 <= result <= 10_000 * max(kg, 0)

  if layers.size == 0 or kg <= 0 { return 0 }
  min(kg, layers[0].kg) * layers[0].grain.moisture.units
    + water_below(layers[1..], kg - layers[0].kg)
}

// Within one layer, each kilogram adds the same water.
pub proof fn water_within(layers: [Layer], at: Int, kg: Int) {
  require 0 <= at < layers.size, 0 <= kg <= layers[at].kg
  claim water_below(layers, kg_in(layers[..at]) + kg)
    == water_in(layers[..at]) + kg * layers[at].grain.moisture.units

  if at > 0 { water_within(layers[1..], at - 1, kg) }
}

pub proof fn water_of_bottom(part: [Layer], stack: [Layer], kg: Int) {
  require is_bottom_of(part, stack), kg <= kg_in(part)
  claim water_below(part, kg) == water_below(stack, kg)
  claim if kg == kg_in(part) { water_in(part) == water_below(stack, kg) }

  if part.size > 1 { water_of_bottom(part[1..], stack[1..], kg - part[0].kg) }
}

pub proof fn water_is_bounded(stock: [Draw], recipe: [Int], n: Int) {
  require fits(stock, recipe), 0 <= n <= recipe.size
  claim 0 <= water_from(stock, recipe, 0, n) <= 10_000 * recipe[..n].sum()

  if n > 0 { water_is_bounded(stock, recipe, n - 1) }
}

pub proof fn changing_one_share(stock: [Draw], recipe: [Int], goal: [Int], at: Int, kg: Int) {
  require recipe.size == stock.size == goal.size, 0 <= at < recipe.size
  claim water_of(stock, recipe.with_item_at(at, kg))
    == water_of(stock, recipe)
      + water_below(stock[at].layers, kg)
      - water_below(stock[at].layers, recipe[at])
  claim surplus(recipe.with_item_at(at, kg), goal)
    == surplus(recipe, goal) + max(kg - goal[at], 0) - max(recipe[at] - goal[at], 0)

  sum_differs_at(
    range_list(0, recipe.size),
    at,
    i => surplus_at(recipe, goal, i),
    i => surplus_at(recipe.with_item_at(at, kg), goal, i),
  )
}

// How many kilograms have to move to other bins to turn `recipe` into `goal`.
pub spec fn surplus(recipe: [Int], goal: [Int]) -> Int {
  claim result >= 0

  range_list(0, recipe.size).sum(i => surplus_at(recipe, goal, i))
}

spec fn surplus_at(recipe: [Int], goal: [Int], i: Int) -> Int {
  max((recipe.get(i) else 0) - (goal.get(i) else 0), 0)
}

pub proof fn some_share_is_larger(recipe: [Int], other: [Int]) {
  require recipe.size == other.size
  claim recipe == other
    or recipe.sum() < other.sum()
    or any i in 0..recipe.size { recipe[i] > other[i] }

  if recipe.size > 0 {
    some_share_is_larger(recipe[..recipe.size - 1], other[..recipe.size - 1])
  }
}
