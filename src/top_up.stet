// Chooses what a truck that's over its limit has to take before it can leave early.
//
// The whole plant waits for this, since the answer holds only until the belt next moves. An exact
// search of many tonnes in thousands of layers would take many seconds, so that one goes by steps.
part proofs/top_up

import ./blend { Draw, kg_drawn, lightest_top_up, water_drawn }
import ./grain { Grain, Hundredths, Layer, Percent, kg_in, max_truckload, weight }
import ./loads { makes_up, water_below, water_from }

// The search is exact within either of these.
const max_exact_kg = 1_000
const max_exact_layers = 1_000

const kg_per_step = 20

// Returns how many kilograms to take of each draw. The truck has `excess_water` more than the limit
// allows, and all of `rest` together has to make up for that.
pub fn choose(rest: [Draw], limit: Percent, excess_water: Int) -> List<Int> {
  proved require kg_drawn(rest) <= max_truckload and excess_water > 0
  proved require excess_water + water_drawn(rest) <= kg_drawn(rest) * limit.units
  claim never panics
  claim makes_up(rest, result, limit.units, excess_water)
  claim every other: List<Int> {
    if makes_up(rest, other, limit.units, excess_water) and is_searched(rest, other) {
      result.sum() <= other.sum()
    }
  }

  if lightest_top_up(rest, limit, excess_water, max_exact_kg) is some(load) { return load }

  prove rest.sum(draw => draw.layers.size) <= kg_drawn(rest)
  found = if rest.sum(draw => draw.layers.size) <= max_exact_layers {
    lightest_top_up(rest, limit, excess_water, max_truckload)
  } else {
    search_by_steps(rest, limit, excess_water)
  }

  found else whole_load(rest)
}

// The loads that a top-up may be no heavier than, if they would do.
pub spec fn is_searched(rest: [Draw], load: [Int]) -> Bool {
  load.sum() * rest.sum(draw => draw.layers.size) <= 100_000_000
    or every kg in load { kg % 20 == 0 }
}

fn whole_load(rest: [Draw]) -> List<Int> {
  proved require kg_drawn(rest) <= max_truckload
  claim never panics
  claim loads.is_load(rest, result, kg_drawn(rest))
  claim loads.water_of(rest, result) == water_drawn(rest)

  load = rest.map(draw => weight(draw.layers))
  proof whole_load_has_all_water(rest, load, rest.size)
  load
}

fn search_by_steps(rest: [Draw], limit: Percent, excess_water: Int) -> List<Int>? {
  proved require kg_drawn(rest) <= max_truckload and excess_water > 0
  claim never panics
  claim if result is some(load) { makes_up(rest, load, limit.units, excess_water) }

  scaled = rest.map(draw => Draw { bin: draw.bin, layers: as_steps(draw.layers) })
  steps = try lightest_top_up(scaled, limit, excess_water.ceil_div(kg_per_step), max_truckload)
  load = steps.map(count => count * kg_per_step)
  proof steps_scale_up(rest, scaled, load, steps, rest.size)
  load
}

// Returns a kilogram for each whole step of the layers, which is no drier than that step's average.
fn as_steps(layers: [Layer]) -> List<Layer> {
  proved require kg_in(layers) <= max_truckload
  claim never panics
  claim are_steps_of(result, layers)

  var steps = List<Layer>(), kg = 0, step_water = 0
  for at, layer in layers {
    invariant has_stepped_to(kg_in(layers[..at]), layers, steps, kg, step_water)

    for taken in 0..layer.kg {
      invariant has_stepped_to(kg_in(layers[..at]) + taken, layers, steps, kg, step_water)

      proof loads.water_within(layers, at, taken)
      proof loads.water_within(layers, at, taken + 1)
      kg += 1
      step_water += layer.grain.moisture.units
      if kg == kg_per_step {
        moisture = Hundredths.units(step_water.ceil_div(kg_per_step))
        step = Layer { grain: Grain { ..layer.grain, moisture }, kg: 1 }
        proof one_more_step(steps, step, layers)
        steps.push(step)
        (kg, step_water) = (0, 0)
      }
    }
  }

  steps
}
