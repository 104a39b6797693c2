// A truck that's being loaded through the gates of several bins at once.
import server/store
import ./bins { BinId }
import ./blend { Draw, Order, kg_drawn, layers_from }
import ./grain { Kg, Layer, Ticket, is_bottom_of, is_taken }
import ./metering { kg_at_gate }
import ./proofs/recipes
import ./top_up

const belt_kg_per_second = 100

// Some grain that passes through one bin's gate.
pub data Portion { bin: BinId, layer: Layer }

pub type Loading {
  pub readonly shipment: Ticket,
  // What the truck is to leave with. That's its order, but FINISH may have lowered the weight.
  pub readonly target: Order,
  pub readonly loaded_kg: Size = 0,
  pub readonly loaded_water: Size = 0,
  pub readonly draws: List<Draw>,  // What's still to come from each bin.
  shares: List<Size> = [],  // How much of each draw is to pass before the gates are next adjusted.
}
  // What's on the truck and what's still to come make up the target, and are within its limit.
  claim @loaded_kg + @draws.sum(draw => draw.layers.sum(layer => layer.kg)) == @target.kg
  claim @loaded_water
      + @draws.sum(draw => draw.layers.sum(layer => layer.kg * layer.grain.moisture.units))
    <= @target.kg * @target.moisture.units
  claim every draw in @draws {
    every layer in draw.layers { layer.grain.crop == @target.crop }
  }
  // Each bin has one gate, and no gate is set to pass more than the layer that's at it.
  // allow(slow-guard): there are at most 24 draws.
  claim every j in 0..@draws.size {
    every i in 0..j { @draws[i].bin != @draws[j].bin }
  }
  claim @shares.size <= @draws.size
    and every gate, share in @shares { share <= kg_at_gate(@draws[gate]) }
  // A loading keeps its target, so `cut_short` has to return a new loading.
  claim every method { @target == old @target and @shipment == old @shipment }
  // Only grain that's released counts as loaded.
  claim every method except [run_one_second, pass] {
    @loaded_kg == old @loaded_kg and @loaded_water == old @loaded_water
  }

pub Loading is store.Row { target as "order" }

// Returns none unless the draws fill the order, so nothing here depends on how they were chosen.
pub fn Loading.start(shipment: Ticket, order: Order, draws: List<Draw>) -> Loading? {
  claim (result is not none) == blend.fills(draws, order)
  claim if result is some(loading) {
    loading.target == order
      and loading.draws == draws
      and loading.loaded_kg == 0
      and loading.loaded_water == 0
  }

  if draws.sum(draw => grain.weight(draw.layers)) != order.kg { return none }
  if draws.sum(draw => grain.water(draw.layers)) > order.max_water() { return none }
  if draws.any(draw => draw.layers.any(layer => layer.grain.crop != order.crop)) { return none }
  if not uses_each_bin_once(draws) { return none }
  Loading { shipment, target: order, draws }
}

fn uses_each_bin_once(draws: [Draw]) -> Bool {
  every j in 0..draws.size {
    every i in 0..j { draws[i].bin != draws[j].bin }
  }
}

pub fn Loading.is_done(self) -> Bool {
  // No truck leaves short, overweight or too wet.
  claim if result {
    @loaded_kg == @target.kg and @loaded_water <= @loaded_kg * @target.moisture.units
  }

  // A full truck isn't kept waiting.
  claim result == (@loaded_kg == @target.kg)

  @draws.all(draw => draw.layers.is_empty())
}

pub fn Loading.uses_gate(self, bin: BinId) -> Bool {
  @draws.any(draw => draw.bin == bin and not draw.layers.is_empty())
}

pub spec fn Loading.has_open_gate(self) -> Bool {
  any share in @shares { share > 0 }
}

// Sets the gates at the start, and whenever a layer has run out. Returns all that will pass through
// them at the new setting, or none if they stay as they are.
pub fn Loading.adjust_gates(edit self) -> List<Portion>? {
  require not @is_done()
  claim never panics
  claim @has_open_gate() and @draws == old @draws

  // A new setting lasts until some layer has run out.
  claim if result is not none {
    any gate, share in @shares { 0 < share == kg_at_gate(@draws[gate]) }
  }

  if @shares.any(share => share > 0) { return none }
  @shares = metering.shares_until_next_layer(@draws)

  var setting = List<Portion>()
  for i, draw in @draws {
    if @shares[i] > 0 {
      setting.push(Portion { bin: draw.bin, layer: Layer { ..draw.layers[0], kg: @shares[i] } })
    }
  }

  setting
}

// Returns the grain that reached the truck.
pub fn Loading.run_one_second(edit self) -> List<Portion> {
  claim @loaded_kg == old @loaded_kg + result.sum(it => it.layer.kg)
  claim @loaded_water
    == old @loaded_water + result.sum(it => it.layer.kg * it.layer.grain.moisture.units)
  claim every portion in result { portion.layer.grain.crop == @target.crop }

  // Each portion comes off the bottom of what was due from its bin, and nothing else does.
  claim are_passed(result, old @draws, @draws)

  // Loading never stalls.
  claim never panics
  claim if old @has_open_gate() { @loaded_kg > old @loaded_kg }

  prove every n in 0..@shares.size + 1 { @shares[..n].sum() <= kg_drawn(@draws[..n]) }
  prove @shares.sum() <= kg_drawn(@draws[..@shares.size]) <= kg_drawn(@draws)
  parts = metering.scale_down(@shares, belt_kg_per_second)
  var portions = List<Portion>()
  for gate, kg in parts {
    invariant @shares.size == parts.size
      and every later in gate..parts.size { parts[later] <= @shares[later] }
    invariant @loaded_kg == old @loaded_kg + parts[..gate].sum()
    invariant @loaded_kg == old @loaded_kg + portions.sum(it => it.layer.kg)
    invariant @loaded_water
      == old @loaded_water + portions.sum(it => it.layer.kg * it.layer.grain.moisture.units)
    invariant @target == old @target and @shipment == old @shipment
    invariant @draws.size == old @draws.size
      and every i, draw in @draws { draw.bin == (old @draws)[i].bin }
    invariant every portion in portions {
      every later in gate..@draws.size { portion.bin != @draws[later].bin }
    }

    invariant are_passed(portions, old @draws, @draws)
    invariant every portion in portions { portion.layer.grain.crop == @target.crop }

    if kg > 0 { portions.push(@pass(gate, kg)) }
  }

  portions
}

fn Loading.pass(edit self, gate: Size, kg: Kg) -> Portion {
  proved require gate < @shares.size and kg <= @shares[gate]
  claim never panics
  claim result.layer.kg == kg and result.layer.grain.crop == @target.crop
  claim @loaded_kg == old @loaded_kg + kg
  claim @loaded_water == old @loaded_water + kg * result.layer.grain.moisture.units
  claim @shares == (old @shares).with_item_at(gate, (old @shares)[gate] - kg)
  claim @draws.size == old @draws.size
    and every i, draw in @draws { draw.bin == (old @draws)[i].bin }
  claim result.bin == @draws[gate].bin
  claim is_taken(result.layer, layers_from(old @draws, result.bin), layers_from(@draws, result.bin))
  claim every bin: BinId {
    bin == result.bin or layers_from(@draws, bin) == layers_from(old @draws, bin)
  }

  layer = grain.take_from_bottom(edit @draws[gate].layers, kg)
  @shares[gate] -= kg
  @loaded_kg += kg
  @loaded_water += kg * layer.grain.moisture.units
  Portion { bin: @draws[gate].bin, layer }
}

// Returns this loading with only as much to come as brings the truck within its limit, or none if
// the truck may leave as it is. The gates keep their setting, less what's no longer to pass.
pub fn Loading.cut_short(self) -> Loading? {
  claim never panics
  claim (result is none) == (@loaded_water <= @loaded_kg * @target.moisture.units)
  claim if result is some(rest) {
    rest.shipment == @shipment
      and rest.target == Order { ..@target, kg: rest.target.kg }
      and rest.loaded_kg == @loaded_kg < rest.target.kg <= @target.kg
      and rest.loaded_water == @loaded_water
      and every bin: BinId {
        is_bottom_of(layers_from(rest.draws, bin), layers_from(@draws, bin))
      }
  }

  claim if result is some(rest) { @needs_at_least(rest.target.kg) }

  excess_water = @loaded_water - @loaded_kg * @target.moisture.units
  if excess_water <= 0 { return none }

  recipe = top_up.choose(@draws, @target.moisture, excess_water)
  draws = cut_draws(@draws, recipe)
  var shares = List<Size>()
  for gate, share in @shares { shares.push(min(share, recipe[gate])) }

  Loading { ..self, target: Order { ..@target, kg: @loaded_kg + recipe.sum() }, draws, shares }
}

// No way of going on that the search covers has the truck within its limit at a lower weight.
pub spec fn Loading.needs_at_least(self, kg: Int) -> Bool {
  every recipe: List<Int> {
    total = @loaded_kg + recipe.sum()
    if recipes.fits(@draws, recipe) and total < kg and top_up.is_searched(@draws, recipe) {
      @loaded_water + recipes.water_of(@draws, recipe) > total * @target.moisture.units
    }
  }
}

// A draw that's cut to nothing keeps its place, since the shares go by position.
fn cut_draws(draws: [Draw], recipe: [Int]) -> List<Draw> {
  proved require recipes.fits(draws, recipe) and kg_drawn(draws) <= grain.max_truckload
  claim never panics
  claim kg_drawn(result) == recipe.sum() <= kg_drawn(draws)
  claim blend.water_drawn(result) == recipes.water_of(draws, recipe)
  claim result.size == draws.size and every gate, draw in result {
    draw.bin == draws[gate].bin
      and is_bottom_of(draw.layers, draws[gate].layers)
      and kg_at_gate(draw) == min(kg_at_gate(draws[gate]), recipe[gate])
  }

  var cut = List<Draw>()
  for gate, draw in draws {
    invariant kg_drawn(cut) == recipe[..gate].sum() <= kg_drawn(draws[..gate])
    invariant blend.water_drawn(cut) == recipes.water_from(draws, recipe, 0, gate)

    layers = grain.bottom(draw.layers, recipe[gate])
    proof recipes.water_of_bottom(layers, draw.layers, recipe[gate])
    cut.push(Draw { bin: draw.bin, layers })
  }

  cut
}

// How much has yet to pass through a bin's gate at the current setting.
pub fn Loading.share_of(self, bin: BinId) -> Size {
  for gate, share in @shares {
    if @draws[gate].bin == bin { return share }
  }

  0
}

// `after` is `before` less the portions, of which each bin gave at most one.
pub spec fn are_passed(portions: [Portion], before: [Draw], after: [Draw]) -> Bool {
  (every j in 0..portions.size {
    every i in 0..j { portions[i].bin != portions[j].bin }
  })
    and (every it in portions {
      is_taken(it.layer, layers_from(before, it.bin), layers_from(after, it.bin))
    })
    and every bin: BinId {
      (any it in portions { it.bin == bin }) or layers_from(after, bin) == layers_from(before, bin)
    }
}
