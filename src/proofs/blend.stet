// Why the search finds the cheapest recipe: what its table and its queue hold at each stage.
part of blend

spec fn Extreme.cost_of(self, water: Int) -> Int {
  if self is :driest { water } else { -water }
}

spec fn Extreme.cost_below(self, layers: [Layer], kg: Int) -> Int {
  @cost_of(water_below(layers, kg))
}

// ## The table, a bin at a time

spec fn is_table(cheapest: [List<Int>], stock: [Draw], kg: Int, extreme: Extreme) -> Bool {
  1 <= cheapest.size <= stock.size + 1 and cheapest[0] == [0] and every n in 0..cheapest.size - 1 {
    is_next_row(cheapest[n + 1], cheapest[n], stock[n].layers, kg, extreme)
  }
}

// The table has a row for every bin, and its last reaches as far toward `kg` as the stock does.
spec fn is_full_table(cheapest: [List<Int>], stock: [Draw], kg: Int, extreme: Extreme) -> Bool {
  cheapest.size == stock.size + 1
    and is_table(cheapest, stock, kg, extreme)
    and cheapest[stock.size].size == min(kg_drawn(stock), kg) + 1
    and every row in cheapest { is_in_range(row) }
}

// Each cost is the least among the ways to split its weight between the earlier bins and this one.
spec fn is_next_row(
  costs: [Int],
  earlier: [Int],
  layers: [Layer],
  kg: Int,
  extreme: Extreme,
) -> Bool {
  opaque
  costs.size == min(earlier.size + kg_in(layers), kg + 1) and every k in 0..costs.size {
    is_least(costs[k], earlier, layers, k, kg_in(layers), extreme)
  }
}

// `cost` is the least that `kg` can cost, if at most `max_share` of it comes from the layers.
spec fn is_least(
  cost: Int,
  earlier: [Int],
  layers: [Layer],
  kg: Int,
  max_share: Int,
  extreme: Extreme,
) -> Bool {
  opaque
  (start, end) = (max(kg - max_share, 0), min(kg + 1, earlier.size))
  (every j in start..end { cost <= earlier[j] + extreme.cost_below(layers, kg - j) })
    and any j in start..end { cost == earlier[j] + extreme.cost_below(layers, kg - j) }
}

proof fn no_recipe_is_cheaper(
  cheapest: [List<Int>],
  stock: [Draw],
  kg: Int,
  extreme: Extreme,
  recipe: [Int],
  n: Int,
) {
  require is_table(cheapest, stock, kg, extreme),
    0 <= n < cheapest.size,
    fits(stock, recipe),
    recipe[..n].sum() <= kg
  claim 0 <= recipe[..n].sum() < cheapest[n].size
    and cheapest[n][recipe[..n].sum()] <= extreme.cost_of(water_from(stock, recipe, 0, n))

  if n > 0 {
    no_recipe_is_cheaper(cheapest, stock, kg, extreme, recipe, n - 1)
    (layers, j, k) = (stock[n - 1].layers, recipe[..n - 1].sum(), recipe[..n].sum())
    prove is_next_row(cheapest[n], cheapest[n - 1], layers, kg, extreme)
    prove cheapest[n][k] <= cheapest[n - 1][j] + extreme.cost_below(layers, k - j)
  }
}

// No kilogram costs more than its weight in water, so sums of costs can't overflow.
spec fn is_in_range(costs: [Int]) -> Bool {
  costs.size <= max_truckload + 1
    and every k in 0..costs.size { -10_000 * k <= costs[k] <= 10_000 * k }
}

proof fn next_row_is_in_range(
  costs: [Int],
  earlier: [Int],
  layers: [Layer],
  kg: Kg,
  extreme: Extreme,
) {
  require is_in_range(earlier), is_next_row(costs, earlier, layers, kg, extreme)
  claim is_in_range(costs)
}

// ## One row, a layer at a time

// The row as it stands once shares of up to `max_share` have been tried.
spec fn is_partial_row(
  costs: [Int],
  earlier: [Int],
  layers: [Layer],
  max_share: Int,
  extreme: Extreme,
) -> Bool {
  every k in 0..costs.size {
    if k < earlier.size + max_share {
      is_least(costs[k], earlier, layers, k, max_share, extreme)
    } else {
      costs[k] == Int.max_value()
    }
  }
}

proof fn one_more_layer(
  before: [Int],
  after: [Int],
  earlier: [Int],
  layers: [Layer],
  extreme: Extreme,
  kg_below: Int,
  cost_below: Int,
  thickness: Int,
  price: Int,
) {
  require 0 <= kg_below <= before.size, after.size == before.size, thickness >= 1, earlier.size >= 1
  require is_partial_row(before, earlier, layers, kg_below, extreme)
  require every share in kg_below..kg_below + thickness + 1 {
    extreme.cost_below(layers, share) == cost_below + (share - kg_below) * price
  }

  require after[..kg_below] == before[..kg_below]
  require are_lowered(before[kg_below..], after[kg_below..], earlier, cost_below, thickness, price)
  claim is_partial_row(after, earlier, layers, kg_below + thickness, extreme)
}

spec fn extra_cost_at(earlier: [Int], price: Int, kg: Int) -> Int {
  (earlier.get(kg) else 0) - kg * price
}

spec fn are_lowered(
  before: [Int],
  after: [Int],
  earlier: [Int],
  cost_below: Int,
  thickness: Int,
  price: Int,
) -> Bool {
  after.size == before.size and every k in 0..after.size {
    if k < earlier.size + thickness {
      is_lowered(before[k], after[k], earlier, k, cost_below, thickness, price)
    } else {
      after[k] == before[k]
    }
  }
}

// `after` is the least of `before` and the costs of the recipes that stop in this layer.
spec fn is_lowered(
  before: Int,
  after: Int,
  earlier: [Int],
  k: Int,
  cost_below: Int,
  thickness: Int,
  price: Int,
) -> Bool {
  opaque
  (start, end) = (max(k - thickness, 0), min(k + 1, earlier.size))
  after <= before
    and (every j in start..end {
      after <= cost_below + k * price + extra_cost_at(earlier, price, j)
    })
    and (after == before < Int.max_value() or any j in start..end {
      after == cost_below + k * price + extra_cost_at(earlier, price, j)
    })
}

// ## The sliding window

// The queue stands for the weights in `start..end`, and ends with the last of them.
spec fn is_window(window: [Candidate], earlier: [Int], price: Int, start: Int, end: Int) -> Bool {
  are_best(window, earlier, price, start, end)
    and if window.size == 0 { start == end } else { window[window.size - 1].kg == end - 1 }
}

// The first candidate is the best weight in `start..end`, and each other is the best after the one
// before it.
spec fn are_best(window: [Candidate], earlier: [Int], price: Int, start: Int, end: Int) -> Bool {
  (every it in window {
    start <= it.kg < end and it.extra_cost == extra_cost_at(earlier, price, it.kg)
  })
    and (every j in 0..window.size {
      every i in 0..j {
        window[i].kg < window[j].kg and window[i].extra_cost <= window[j].extra_cost
      }
    })
    and every i in 0..window.size {
      every kg in start..end {
        if i == 0 or window[i - 1].kg < kg {
          window[i].extra_cost <= extra_cost_at(earlier, price, kg)
        }
      }
    }
}

proof fn window_slides(
  before: [Candidate],
  after: [Candidate],
  earlier: [Int],
  price: Int,
  start: Int,
  end: Int,
) {
  require is_window(before, earlier, price, max(start - 1, 0), end), max(start, 0) < end
  require before.size > 0, after == if before[0].kg < start { before[1..] } else { before }
  claim is_window(after, earlier, price, max(start, 0), end)
}
