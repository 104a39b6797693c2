// Why a top-up that wasn't found by the exact search is still dry enough.
part of top_up

proof fn whole_load_has_all_water(rest: [Draw], load: [Int], n: Int) {
  require 0 <= n <= rest.size == load.size, every i in 0..n { load[i] == kg_in(rest[i].layers) }
  claim water_from(rest, load, 0, n) == water_drawn(rest[..n])

  if n > 0 {
    whole_load_has_all_water(rest, load, n - 1)
    loads.water_of_bottom(rest[n - 1].layers, rest[n - 1].layers, load[n - 1])
  }
}

proof fn steps_scale_up(rest: [Draw], scaled: [Draw], load: [Int], steps: [Int], n: Int) {
  require 0 <= n <= rest.size, rest.size == scaled.size == load.size, loads.fits(scaled, steps)
  require every i in 0..n {
    are_steps_of(scaled[i].layers, rest[i].layers) and load[i] == steps[i] * kg_per_step
  }

  claim load[..n].sum() == steps[..n].sum() * kg_per_step
  claim water_from(rest, load, 0, n) <= water_from(scaled, steps, 0, n) * kg_per_step

  if n > 0 { steps_scale_up(rest, scaled, load, steps, n - 1) }
}

spec fn are_steps_of(steps: [Layer], layers: [Layer]) -> Bool {
  kg_in(steps) * kg_per_step <= kg_in(layers) and every count in 0..kg_in(steps) + 1 {
    water_below(layers, count * kg_per_step) <= water_below(steps, count) * kg_per_step
  }
}

// The lowest `kg_done` of the layers are the steps, and then `kg` more with `water` in them.
spec fn has_stepped_to(kg_done: Int, layers: [Layer], steps: [Layer], kg: Int, water: Int) -> Bool {
  are_steps_of(steps, layers)
    and 0 <= kg < kg_per_step
    and 0 <= water <= 10_000 * kg
    and kg_done == kg_in(steps) * kg_per_step + kg
    and water_below(layers, kg_done) <= grain.water_in(steps) * kg_per_step + water
}

proof fn one_more_step(steps: [Layer], step: Layer, layers: [Layer]) {
  require are_steps_of(steps, layers), step.kg == 1
  require (kg_in(steps) + 1) * kg_per_step <= kg_in(layers)
  require water_below(layers, (kg_in(steps) + 1) * kg_per_step)
    <= grain.water_in(steps + [step]) * kg_per_step
  claim are_steps_of(steps + [step], layers)

  more = steps + [step]
  loads.water_of_bottom(more, more, kg_in(more))
  prove every count in 0..kg_in(more) { water_below(more, count) == water_below(steps, count) } by {
    loads.water_of_bottom(steps, more, count)
  }
}
