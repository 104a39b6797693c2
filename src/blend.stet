// Decides how much to draw from each bin. A recipe says that, as a list of how many kilograms to
// take from the bottom of each of the stock's bins.
//
// A layer can be reached only by drawing all that's below it, so taking the driest grain in sight
// can miss a blend that works. The search here is exact instead. It finds the driest and the
// wettest recipes that the bins could give, and then a recipe between them at the ordered moisture.
part proofs/blend

import ./bins { BinId, max_capacity }
import ./grain { Crop, Kg, Layer, Percent, bottom, kg_in, max_truckload, water, water_in, weight }
import ./proofs/recipes { fits, has_recipe, is_recipe, water_below, water_from, water_of }
import ./refusal { Refusal }

// `moisture` is both what to aim for and the limit.
pub data Order { crop: Crop, kg: Kg, moisture: Percent }

pub fn Order.max_water(self) -> Int { @kg * @moisture.units }

// The lowest layers of a bin, from the bottom up.
pub data Draw { bin: BinId, layers: List<Layer> }

pub data TooWet { driest: Percent }

// `stock` is the most that may be drawn from each bin.
pub fn plan(stock: [Draw], order: Order) -> List<Draw> {
  proved require is_stock_for(stock, order)
  claim never panics
  claim terminates
  claim (fails Refusal) == (kg_drawn(stock) < order.kg)

  // It's refused as too wet only if every recipe is over the limit, and it names the least limit
  // that some recipe would meet.
  claim if fails TooWet(refusal) {
    refusal.driest > order.moisture
      and has_recipe(stock, order.kg, refusal.driest.units)
      and not has_recipe(stock, order.kg, refusal.driest.units - 1)
  }

  claim if has_recipe(stock, order.kg, order.moisture.units) { succeeds }

  // It's within a kilogram of water of the limit, unless no recipe is wetter.
  claim if succeeds and water_drawn(result) <= order.kg * order.moisture.units - 10_000 {
    every recipe: List<Int> {
      if is_recipe(stock, recipe, order.kg) { water_of(stock, recipe) <= water_drawn(result) }
    }
  }

  // A blend passes the checks before loading.
  claim if succeeds { fills(result, order) and are_drawn_from(result, stock) }

  proof pigeonhole_in_range(stock, draw => draw.bin, 1, bins.outlet_count + 1)
  prove kg_drawn(stock) <= bins.outlet_count * max_capacity
  if stock.sum(draw => weight(draw.layers)) < order.kg { fail Refusal.short }

  driest = extreme_recipe(stock, order.kg, :driest)
  driest_layers = all_layers(draws_for(stock, driest))
  prove kg_in(driest_layers) == order.kg
  if water(driest_layers) > order.max_water() {
    fail TooWet { driest: grain.moisture(driest_layers) }
  }

  wettest = extreme_recipe(stock, order.kg, :wettest)
  wettest_draws = draws_for(stock, wettest)
  if water(all_layers(wettest_draws)) <= order.max_water() { return wettest_draws }

  draws_for(stock, move_toward(stock, driest, wettest, order.max_water() - water(driest_layers)))
}

pub fn all_layers(draws: [Draw]) -> List<Layer> {
  claim kg_in(result) == kg_drawn(draws) and water_in(result) == water_drawn(draws)

  draws.flat_map(draw => draw.layers)
}

pub spec fn kg_drawn(draws: [Draw]) -> Int { draws.sum(draw => kg_in(draw.layers)) }

pub spec fn water_drawn(draws: [Draw]) -> Int { draws.sum(draw => water_in(draw.layers)) }

// What the draws take from one bin.
pub spec fn layers_from(draws: [Draw], bin: BinId) -> [Layer] {
  at = draws.find_where(draw => draw.bin == bin) else return []
  draws[at].layers
}

// The draws have the ordered weight and crop, and are within the moisture limit.
pub spec fn fills(draws: [Draw], order: Order) -> Bool {
  kg_drawn(draws) == order.kg
    and water_drawn(draws) <= order.kg * order.moisture.units
    and is_stock_of(draws, order.crop)
}

// The stock is of the ordered crop, and has no more from each bin than a bin can hold.
pub spec fn is_stock_for(stock: [Draw], order: Order) -> Bool {
  is_stock_of(stock, order.crop) and every draw in stock { kg_in(draw.layers) <= max_capacity }
}

// The draws are all of that crop, and each is from a different bin.
pub spec fn is_stock_of(draws: [Draw], crop: Crop) -> Bool {
  (every draw in draws {
    every layer in draw.layers { layer.grain.crop == crop }
  })
    and every j in 0..draws.size {
      every i in 0..j { draws[i].bin != draws[j].bin }
    }
}

// Each draw is the bottom of one of the stock's bins.
pub spec fn are_drawn_from(draws: [Draw], stock: [Draw]) -> Bool {
  every draw in draws {
    any source in stock {
      source.bin == draw.bin and grain.is_bottom_of(draw.layers, source.layers)
    }
  }
}

fn draws_for(stock: [Draw], recipe: [Int]) -> List<Draw> {
  proved require fits(stock, recipe) and recipe.sum() <= max_truckload
  claim never panics
  claim kg_drawn(result) == recipe.sum() and water_drawn(result) == water_of(stock, recipe)
  claim are_drawn_from(result, stock)
  claim every crop: Crop {
    if is_stock_of(stock, crop) { is_stock_of(result, crop) }
  }

  var draws = List<Draw>()
  for i, kg in recipe {
    invariant kg_drawn(draws) == recipe[..i].sum()
      and water_drawn(draws) == water_from(stock, recipe, 0, i)
    invariant are_drawn_from(draws, stock[..i])

    if kg > 0 {
      layers = bottom(stock[i].layers, kg)
      proof recipes.water_of_bottom(layers, stock[i].layers, kg)
      draws.push(Draw { bin: stock[i].bin, layers })
    }
  }

  draws
}

// ## The driest and wettest recipes

// The search finds the cheapest recipe, so the wettest is found by giving water a negative cost.
pub table Extreme | cost_of_water: Int {
  driest          | 1
  wettest         | -1
}

fn Extreme.cost_per_kg(self, layer: Layer) -> Int { @cost_of_water * layer.grain.moisture.units }

// The time that this takes is proportional to `kg` times the number of layers.
fn extreme_recipe(stock: [Draw], kg: Kg, extreme: Extreme) -> List<Int> {
  proved require kg <= kg_drawn(stock)
    and every draw in stock { kg_in(draw.layers) <= max_capacity }
  claim never panics
  claim is_recipe(stock, result, kg)
  claim every other: List<Int> {
    if is_recipe(stock, other, kg) {
      extreme.cost_of(water_of(stock, result)) <= extreme.cost_of(water_of(stock, other))
    }
  }

  cheapest_recipe(least_costs(stock, kg, extreme), stock, kg, extreme)
}

// result[n][k] is the least that k kilograms from the first n bins can cost, for k up to `max_kg`.
pub fn least_costs(stock: [Draw], max_kg: Kg, extreme: Extreme) -> List<List<Int>> {
  proved require every draw in stock { kg_in(draw.layers) <= max_capacity }
  claim never panics
  claim is_full_table(result, stock, max_kg, extreme)
  claim every recipe: List<Int> {
    if fits(stock, recipe) and recipe.sum() <= max_kg {
      result[stock.size].get(recipe.sum()) is some(least)
        and least <= extreme.cost_of(water_of(stock, recipe))
    }
  } by {
    no_recipe_is_cheaper(result, stock, max_kg, extreme, recipe, stock.size)
  }

  var cheapest: List<List<Int>> = [[0]]
  for n, draw in stock {
    // Each bin adds a row, from the one before it.
    invariant cheapest.size == n + 1 and is_table(cheapest, stock, max_kg, extreme)

    cheapest.push(add_bin(cheapest[n], draw.layers, max_kg, extreme))
  }

  cheapest
}

// Works back through the table of least costs, to the recipe that has the cost it gives for `kg`.
pub fn cheapest_recipe(
  cheapest: [List<Int>],
  stock: [Draw],
  kg: Int,
  extreme: Extreme,
) -> List<Int> {
  proved require cheapest.size == stock.size + 1 and 0 <= kg < cheapest[stock.size].size
  proved require is_full_table(cheapest, stock, cheapest[stock.size].size - 1, extreme)
  proved require every draw in stock { kg_in(draw.layers) <= max_capacity }
  claim never panics
  claim is_recipe(stock, result, kg)
  claim extreme.cost_of(water_of(stock, result)) == cheapest[stock.size][kg]

  var recipe = List.filled(stock.size, 0), kg_left = kg
  for n, draw in reverse stock {
    invariant fits(stock, recipe)
      and 0 <= kg_left < cheapest[n].size
      and kg_left + recipe[n..].sum() == kg
    invariant cheapest[n][kg_left] + extreme.cost_of(water_from(stock, recipe, n, stock.size))
      == cheapest[stock.size][kg]

    spec later_water = water_from(stock, recipe, n + 1, stock.size)
    recipe[n] = find_share(cheapest[n], draw.layers, kg_left, cheapest[n + 1][kg_left], extreme)
    prove water_from(stock, recipe, n + 1, stock.size) == later_water
    kg_left -= recipe[n]
  }

  recipe
}

// Given the least cost of each weight from the earlier bins, returns the same with one more bin.
fn add_bin(earlier: [Int], layers: [Layer], kg: Kg, extreme: Extreme) -> List<Int> {
  proved require 1 <= earlier.size <= kg + 1
    and is_in_range(earlier)
    and kg_in(layers) <= max_capacity
  claim never panics
  claim is_in_range(result)
  claim result.size == min(earlier.size + kg_in(layers), kg + 1)
  claim is_next_row(result, earlier, layers, kg, extreme)

  // A row that grew to its size could take twice the memory.
  size = min(earlier.size + weight(layers), kg + 1)
  var costs = List.filled_by(size, k => earlier.get(k) else Int.max_value())

  reachable = bottom(layers, kg)
  var kg_below = 0, cost_below = 0
  for at, layer in reachable {
    invariant kg_below == kg_in(reachable[..at])
      and cost_below == extreme.cost_of(water_in(reachable[..at]))
    invariant costs.size == min(earlier.size + kg_in(layers), kg + 1)
    invariant is_partial_row(costs, earlier, layers, kg_below, extreme)

    price = extreme.cost_per_kg(layer)
    prove every share in kg_below..kg_below + layer.kg + 1 {
      extreme.cost_below(layers, share) == cost_below + (share - kg_below) * price
    } by {
      prove kg_below + layer.kg <= kg_in(reachable)
      recipes.water_within(reachable, at, share - kg_below)
      recipes.water_of_bottom(reachable, layers, share)
      cases extreme
    }

    spec before = costs
    try_stopping_in_layer(edit costs[kg_below..], earlier, cost_below, layer.kg, price)
    proof one_more_layer(
      before, costs, earlier, layers, extreme, kg_below, cost_below, layer.kg, price,
    )
    kg_below += layer.kg
    cost_below += layer.kg * price
  }

  prove kg_below == min(kg, kg_in(layers))
  prove every k in 0..costs.size {
    is_least(costs[k], earlier, layers, k, kg_in(layers), extreme)
  } by {
    prove is_least(costs[k], earlier, layers, k, kg_below, extreme)
  }

  proof next_row_is_in_range(costs, earlier, layers, kg, extreme)
  costs
}

// Lowers each costs[k] to the best that can be done with j kilograms from the earlier bins, and the
// other k - j from this layer. The best j has the lowest `earlier[j] - j * price` in a window that
// slides along with k, so the candidates are kept in a queue with the best one at its front.
fn try_stopping_in_layer(
  edit costs: [Int],
  earlier: [Int],
  cost_below: Int,
  thickness: Kg,
  price: Int,
) {
  proved require earlier.size >= 1 and is_in_range(earlier)
  proved require -10_000 <= price <= 10_000 and -1_000_000_000 <= cost_below <= 1_000_000_000
  claim never panics
  claim are_lowered(old costs, costs, earlier, cost_below, thickness, price)

  var window = Deque<Candidate>()
  for k in 0..min(costs.size, earlier.size + thickness) {
    invariant is_window(
      window.items(),
      earlier,
      price,
      max(k - 1 - thickness, 0),
      min(k, earlier.size),
    )
    invariant every i in 0..k {
      is_lowered((old costs)[i], costs[i], earlier, i, cost_below, thickness, price)
    }

    if k < earlier.size {
      add_candidate(edit window, earlier, price, k, proof_only(max(k - 1 - thickness, 0)))
    }

    spec widened = window.items()
    if window[0].kg < k - thickness { _ = window.pop_front() }
    proof window_slides(
      widened,
      window.items(),
      earlier,
      price,
      k - thickness,
      min(k + 1, earlier.size),
    )
    costs[k] = min(costs[k], cost_below + k * price + window[0].extra_cost)
  }
}

// A weight to take from the earlier bins, and how much more it costs there than in this layer.
data Candidate { kg: Int, extra_cost: Int }

// A weight displaces the earlier ones that are no better, since it will outlast them in the window.
inline fn add_candidate(
  edit window: Deque<Candidate>,
  earlier: [Int],
  price: Int,
  kg: Int,
  start: ProofOnly<Int>,
) {
  proved require 0 <= kg < earlier.size and is_window(window.items(), earlier, price, start, kg)
  proved require is_in_range(earlier) and -10_000 <= price <= 10_000
  claim never panics
  claim is_window(window.items(), earlier, price, start, kg + 1)

  extra_cost = earlier[kg] - kg * price
  while window.last() is some(last) and last.extra_cost >= extra_cost {
    invariant are_best(window.items(), earlier, price, start, kg)
    invariant every j in start..kg {
      if window.items().size == 0 or window.items()[window.items().size - 1].kg < j {
        extra_cost <= extra_cost_at(earlier, price, j)
      }
    }

    _ = window.pop_back()
  }

  window.push_back(Candidate { kg, extra_cost })
}

// Returns how many of `kg` have to come from these layers for the whole to cost `total`.
fn find_share(earlier: [Int], layers: [Layer], kg: Int, total: Int, extreme: Extreme) -> Int {
  proved require is_least(total, earlier, layers, kg, kg_in(layers), extreme)
  proved require 0 <= kg <= max_truckload
    and kg_in(layers) <= max_capacity
    and -1_000_000_000 <= total <= 1_000_000_000
  claim never panics
  claim 0 <= result <= kg_in(layers)
  claim earlier.get(kg - result) is some(rest)
    and rest + extreme.cost_below(layers, result) == total

  var share = 0, cost = 0
  for at, layer in layers {
    invariant share == kg_in(layers[..at]) and cost == extreme.cost_below(layers, share)
    invariant every j in max(kg - share + 1, 0)..min(kg + 1, earlier.size) {
      total != earlier[j] + extreme.cost_below(layers, kg - j)
    }

    for taken in 0..layer.kg {
      invariant share == kg_in(layers[..at]) + taken and cost == extreme.cost_below(layers, share)

      if earlier.get(kg - share) == total - cost { return share }
      proof recipes.water_within(layers, at, taken)
      proof recipes.water_within(layers, at, taken + 1)
      share += 1
      cost += extreme.cost_per_kg(layer)
    }
  }

  share
}

// ## A recipe in between

// Turns `recipe` into `goal` a kilogram at a time, and stops just before it has gained more than
// `spare_water`. The goal has to be wetter than that.
fn move_toward(stock: [Draw], take recipe: List<Int>, goal: [Int], spare_water: Int) -> List<Int> {
  proved require fits(stock, recipe) and is_recipe(stock, goal, recipe.sum())
  proved require 0 <= spare_water < water_of(stock, goal) - water_of(stock, recipe)
  proved require recipe.sum() <= max_truckload
  claim never panics
  claim terminates
  claim is_recipe(stock, result, (old recipe).sum())
  claim spare_water - 10_000 < water_of(stock, result) - water_of(stock, old recipe) <= spare_water

  var from = 0, to = 0, gained = 0
  loop {
    invariant is_recipe(stock, recipe, goal.sum())
    invariant gained == water_of(stock, recipe) - water_of(stock, old recipe)
      and gained <= spare_water
    invariant 0 <= from <= recipe.size and every i in 0..from { recipe[i] <= goal[i] }
    invariant 0 <= to <= recipe.size and every i in 0..to { recipe[i] >= goal[i] }
    decreases recipes.surplus(recipe, goal)

    prove recipe != goal
    proof recipes.water_is_bounded(stock, old recipe, stock.size)
    proof recipes.water_is_bounded(stock, recipe, stock.size)
    proof recipes.water_is_bounded(stock, goal, stock.size)
    prove -1_000_000_000 <= gained <= 1_000_000_000
    proof recipes.some_share_is_larger(recipe, goal)
    proof recipes.some_share_is_larger(goal, recipe)
    from = next_larger_share(recipe, goal, from)
    to = next_larger_share(goal, recipe, to)

    gained += water_at(stock[to].layers, recipe[to])
      - water_at(stock[from].layers, recipe[from] - 1)
    if gained > spare_water { return recipe }
    proof recipes.changing_one_share(stock, recipe, goal, from, recipe[from] - 1)
    recipe[from] -= 1
    proof recipes.changing_one_share(stock, recipe, goal, to, recipe[to] + 1)
    recipe[to] += 1
  }
}

// The first bin that gives more to `recipe` than to `other`. There's none before `start`.
fn next_larger_share(recipe: [Int], other: [Int], start: Int) -> Int {
  proved require recipe.size == other.size and any i in 0..recipe.size { recipe[i] > other[i] }
  proved require 0 <= start <= recipe.size and every i in 0..start { recipe[i] <= other[i] }
  claim never panics
  claim 0 <= result < recipe.size and recipe[result] > other[result]
  claim every i in 0..result { recipe[i] <= other[i] }

  var at = start
  while recipe[at] <= other[at] { at += 1 }

  at
}

// The water in the kilogram that has `kg_below` under it.
fn water_at(layers: [Layer], kg_below: Int) -> Int {
  proved require 0 <= kg_below < min(kg_in(layers), max_truckload)
  claim never panics
  claim 0 <= result <= 10_000
  claim result == water_below(layers, kg_below + 1) - water_below(layers, kg_below)

  var top = 0
  for at, layer in layers {
    invariant top == kg_in(layers[..at]) and top <= kg_below

    if kg_below < top + layer.kg {
      proof recipes.water_within(layers, at, kg_below - top)
      proof recipes.water_within(layers, at, kg_below - top + 1)
      return layer.grain.moisture.units
    }

    top += layer.kg
  }

  panic("a recipe takes no more than a bin holds")
}
