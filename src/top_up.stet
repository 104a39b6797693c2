// Chooses what a truck that's over its limit has to take before it can leave early.
//
// The whole plant waits for this, since the answer holds only until the belt next moves. An exact
// search of many tonnes in thousands of layers would take many seconds, so that one goes by steps.
part proofs/top_up

import ./bins { max_capacity }
import ./blend { Draw, kg_drawn, water_drawn }
import ./grain { Kg, Layer, Percent, kg_in, max_truckload, weight }
import ./proofs/recipes { fits, is_recipe, makes_up, water_below, water_from, water_of }

const max_exact_work = 100_000_000  // Kilograms times layers, which takes about a second.
const kg_per_step = 20

// Returns how many kilograms to take of each draw. The truck has `excess_water` more than the limit
// allows, and all of `rest` together has to make up for that.
pub fn choose(rest: [Draw], limit: Percent, excess_water: Int) -> List<Int> {
  proved require kg_drawn(rest) <= max_truckload and excess_water > 0
  proved require excess_water + water_drawn(rest) <= kg_drawn(rest) * limit.units
  claim never panics
  claim makes_up(rest, result, limit.units, excess_water)
  claim every other: List<Int> {
    if makes_up(rest, other, limit.units, excess_water) and is_searched(rest, other) {
      result.sum() <= other.sum()
    }
  }

  prove rest.sum(draw => draw.layers.size) <= kg_drawn(rest)
  max_exact_kg = min(max_exact_work / rest.sum(draw => draw.layers.size), max_truckload)

  // Most trucks need little, and a short search takes less time and memory.
  for max_kg in [max_exact_kg / 100, max_exact_kg / 10, max_exact_kg] {
    if lightest_top_up(rest, limit, excess_water, max_kg) is some(recipe) { return recipe }
  }

  search_by_steps(rest, limit, excess_water) else whole_recipe(rest)
}

// The recipes that a top-up may be no heavier than, if they would do.
pub spec fn is_searched(rest: [Draw], recipe: [Int]) -> Bool {
  recipe.sum() * rest.sum(draw => draw.layers.size) <= 100_000_000 or is_in_steps(recipe)
}

spec fn is_in_steps(recipe: [Int]) -> Bool {
  every kg in recipe { kg % 20 == 0 }
}

fn whole_recipe(rest: [Draw]) -> List<Int> {
  proved require kg_drawn(rest) <= max_truckload
  claim never panics
  claim is_recipe(rest, result, kg_drawn(rest))
  claim water_of(rest, result) == water_drawn(rest)

  recipe = rest.map(draw => weight(draw.layers))
  proof whole_recipe_has_all_water(rest, recipe, rest.size)
  recipe
}

// ## The exact search

// Returns the lightest recipe of up to `max_kg` that brings a truck within its limit, if there is
// one. The truck has `excess_water` more than the limit allows.
fn lightest_top_up(rest: [Draw], limit: Percent, excess_water: Int, max_kg: Kg) -> List<Int>? {
  proved require every draw in rest { kg_in(draw.layers) <= max_capacity }
  claim never panics
  claim if result is some(recipe) {
    makes_up(rest, recipe, limit.units, excess_water) and recipe.sum() <= max_kg
  }

  claim every other: List<Int> {
    if makes_up(rest, other, limit.units, excess_water) and other.sum() <= max_kg {
      result is some(recipe) and recipe.sum() <= other.sum()
    }
  }

  driest = blend.least_costs(rest, max_kg, :driest)
  for kg, least_water in driest[rest.size] {
    if excess_water <= kg * limit.units - least_water {
      return blend.cheapest_recipe(driest, rest, kg, :driest)
    }
  }

  none
}

// ## The search by steps

// Returns the lightest recipe of whole steps that will do. A step's water isn't rounded to a
// moisture, since a recipe that missed by a gram might not be matched for many tonnes.
fn search_by_steps(rest: [Draw], limit: Percent, excess_water: Int) -> List<Int>? {
  proved require kg_drawn(rest) <= max_truckload
  claim never panics
  claim if result is some(recipe) { makes_up(rest, recipe, limit.units, excess_water) }
  claim every other: List<Int> {
    if makes_up(rest, other, limit.units, excess_water) and is_in_steps(other) {
      result is some(recipe) and recipe.sum() <= other.sum()
    }
  }

  // The driest recipe of each number of steps, from the bins so far.
  var driest: List<Mix> = [Mix { recipe: [], water: 0 }]
  for n, draw in rest {
    // Each mix can be drawn from those bins, and no other steps of its weight are drier.
    invariant are_mixes_of(driest, rest[..n]) and are_driest(driest, rest[..n])
    invariant is_in_range(driest) and (driest.size - 1) * kg_per_step <= kg_drawn(rest[..n])

    spec earlier = driest
    waters = water_by_step(draw.layers)
    driest = add_bin(driest, waters)
    proof mixes_gain_a_bin(earlier, driest, waters, rest[..n + 1])
    prove every recipe: List<Int> {
      if fits(rest[..n + 1], recipe) and is_in_steps(recipe) {
        has_as_dry(driest, rest[..n + 1], recipe)
      }
    } by {
      no_recipe_is_drier(earlier, driest, waters, rest[..n + 1], recipe)
    }
  }

  for steps, mix in driest {
    if excess_water <= steps * kg_per_step * limit.units - mix.water { return mix.recipe }
  }

  none
}

data Mix { recipe: List<Int>, water: Int }

fn add_bin(earlier: [Mix], waters: [Int]) -> List<Mix> {
  proved require can_be_added(earlier, waters)
  claim never panics
  claim is_next_row(result, earlier, waters)

  var mixes = List<Mix>()
  for steps in 0..earlier.size + waters.size - 1 {
    share = driest_share(earlier, waters, steps)
    mix = earlier[steps - share]
    mixes.push(Mix { recipe: mix.recipe + [share * kg_per_step], water: mix.water + waters[share] })
  }

  mixes
}

// How many of the steps should come from this bin, and not from the earlier ones.
fn driest_share(earlier: [Mix], waters: [Int], steps: Int) -> Int {
  proved require can_be_added(earlier, waters) and 0 <= steps < earlier.size + waters.size - 1
  claim never panics
  claim 0 <= result < waters.size and 0 <= steps - result < earlier.size
  claim is_least(
    earlier[steps - result].water + waters[result],
    earlier,
    waters,
    steps,
    waters.size,
  )

  var best = max(steps + 1 - earlier.size, 0)
  var least = earlier[steps - best].water + waters[best]
  for share in best + 1..min(steps + 1, waters.size) {
    invariant least == earlier[steps - best].water + waters[best]

    water = earlier[steps - share].water + waters[share]
    if water < least { (best, least) = (share, water) }
  }

  best
}

// The water in a stack's lowest 0, 1, 2… whole steps.
fn water_by_step(layers: [Layer]) -> List<Int> {
  proved require kg_in(layers) <= max_truckload
  claim never panics
  claim are_steps_of(result, layers, kg_in(layers))

  var waters: List<Int> = [0], kg = 0, water = 0
  for at, layer in layers {
    invariant kg == kg_in(layers[..at]) and water == water_below(layers, kg)
    invariant are_steps_of(waters, layers, kg)

    for taken in 0..layer.kg {
      invariant kg == kg_in(layers[..at]) + taken and water == water_below(layers, kg)

      proof recipes.water_within(layers, at, taken)
      proof recipes.water_within(layers, at, taken + 1)
      kg += 1
      water += layer.grain.moisture.units
      if kg % kg_per_step == 0 { waters.push(water) }
    }
  }

  waters
}
