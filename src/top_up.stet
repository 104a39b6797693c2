// Chooses what a truck that's over its limit has to take before it can leave early.
//
// The whole plant waits for this, since the answer holds only until the belt next moves. An exact
// search of many tonnes in thousands of layers would take many seconds, so that one goes by steps.
import ./blend { Draw, lightest_top_up }
import ./grain { Grain, Hundredths, Layer, Percent, max_truckload, weight }

// The search is exact within either of these.
const max_exact_kg = 1_000
const max_exact_layers = 1_000

const kg_per_step = 20

// Returns how many kilograms to take of each draw. The truck has `excess_water` more than the limit
// allows, and all of `rest` together has to make up for that.
pub fn choose(rest: [Draw], limit: Percent, excess_water: Int) -> List<Int> {
  if lightest_top_up(rest, limit, excess_water, max_exact_kg) is some(load) { return load }

  found = if rest.sum(draw => draw.layers.size) <= max_exact_layers {
    lightest_top_up(rest, limit, excess_water, max_truckload)
  } else {
    search_by_steps(rest, limit, excess_water)
  }

  found else rest.map(draw => weight(draw.layers))
}

fn search_by_steps(rest: [Draw], limit: Percent, excess_water: Int) -> List<Int>? {
  scaled = rest.map(draw => Draw { bin: draw.bin, layers: as_steps(draw.layers) })
  steps = try lightest_top_up(scaled, limit, excess_water.ceil_div(kg_per_step), max_truckload)
  steps.map(count => count * kg_per_step)
}

// Returns a kilogram for each whole step of the layers, which is no drier than that step's average.
fn as_steps(layers: [Layer]) -> List<Layer> {
  var steps = List<Layer>(), kg = 0, step_water = 0
  for layer in layers {
    for _ in 0..layer.kg {
      kg += 1
      step_water += layer.grain.moisture.units
      if kg == kg_per_step {
        moisture = Hundredths.units(step_water.ceil_div(kg_per_step))
        steps.push(Layer { grain: Grain { ..layer.grain, moisture }, kg: 1 })
        (kg, step_water) = (0, 0)
      }
    }
  }

  steps
}
