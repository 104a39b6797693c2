// Grain, and the amounts that describe it. Weights are whole kilograms and percentages have two
// places, so all the arithmetic is exact.

pub const max_truckload = 100_000

pub type Kg = Int where 1 <= it <= max_truckload  // A truckload, or a part of one.
pub type Hundredths = Decimal(2)
pub type Percent = Hundredths where 0 <= it <= 100

// The caller's name for a delivery or a shipment, such as the number on its scale ticket.
pub type Ticket = Text where is_name(it)
pub type Crop = Text where is_name(it)

// There are no capitals, so that "Corn" and "corn" can't become two crops.
fn is_name(text: Str) -> Bool {
  1 <= text.size <= 32 and text.bytes.all(c => c is 'a'..='z' | '0'..='9' | '-')
}

// What every kilogram of one delivery is like. It goes with the grain wherever that moves.
pub data Grain { delivery: Ticket, crop: Crop, moisture: Percent, damage: Percent }

// Some of the grain of one delivery.
pub data Layer { grain: Grain, kg: Kg }

pub const max_layer_bytes = 150  // About what one takes in memory, with the longest names.

pub fn weight(layers: [Layer]) -> Int {
  claim result == kg_in(layers)

  layers.sum(layer => layer.kg)
}

// Water is counted in units of 0.1 g, which is 0.01% of a kilogram.
pub fn water(layers: [Layer]) -> Int {
  claim result == water_in(layers)

  layers.sum(layer => layer.kg * layer.grain.moisture.units)
}

// Averages are rounded up, so that grain never sounds drier or sounder than it is.
pub fn moisture(layers: [Layer]) -> Percent {
  require not layers.is_empty()
  claim (result.units - 1) * kg_in(layers) < water_in(layers) <= result.units * kg_in(layers)

  Hundredths.units(water(layers).ceil_div(weight(layers)))
}

pub fn damage(layers: [Layer]) -> Percent {
  require not layers.is_empty()
  claim (result.units - 1) * kg_in(layers) < damage_in(layers) <= result.units * kg_in(layers)

  damaged = layers.sum(layer => layer.kg * layer.grain.damage.units)
  Hundredths.units(damaged.ceil_div(weight(layers)))
}

// Returns the first `kg` of a stack of layers, or the whole stack if it weighs less.
pub fn bottom(layers: [Layer], kg: Size) -> List<Layer> {
  claim is_bottom_of(result, layers)
  claim kg_in(result) == min(kg, kg_in(layers))

  var found = List<Layer>(), wanted = kg
  for at, layer in layers {
    invariant found.size == at and is_bottom_of(found, layers) and kg_in(found) + wanted == kg
    invariant if wanted > 0 { found == layers[..at] }

    if wanted == 0 { break }
    part = min(wanted, layer.kg)
    found.push(Layer { ..layer, kg: part })
    wanted -= part
  }

  found
}

// Removes some or all of a stack's lowest layer.
pub fn take_from_bottom(edit layers: List<Layer>, kg: Kg) -> Layer {
  require not layers.is_empty() and kg <= layers[0].kg
  claim result.kg == kg and is_taken(result, old layers, layers)

  if kg == layers[0].kg { return layers.remove(0) }
  layers[0].kg -= kg
  Layer { ..layers[0], kg }
}

// ## Terms for claims

pub spec fn kg_in(layers: [Layer]) -> Int {
  claim result >= layers.size

  layers.sum(layer => layer.kg)
}

pub spec fn water_in(layers: [Layer]) -> Int {
  claim 0 <= result <= 10_000 * kg_in(layers)

  layers.sum(layer => layer.kg * layer.grain.moisture.units)
}

pub spec fn damage_in(layers: [Layer]) -> Int {
  layers.sum(layer => layer.kg * layer.grain.damage.units)
}

// `part` is the stack's lowest layers, in order, and only the last of them may be cut short.
pub spec fn is_bottom_of(part: [Layer], stack: [Layer]) -> Bool {
  part.size <= stack.size and every i in 0..part.size {
    part[i].grain == stack[i].grain
      and part[i].kg <= stack[i].kg
      and (i == part.size - 1 or part[i].kg == stack[i].kg)
  }
}

// `part` is some or all of the lowest layer of `stack`, and `rest` is what that leaves.
pub spec fn is_taken(part: Layer, stack: [Layer], rest: [Layer]) -> Bool {
  if stack.size == 0 or part.grain != stack[0].grain { return false }
  if part.kg == stack[0].kg { return rest == stack[1..] }
  rest.size == stack.size
    and rest[1..] == stack[1..]
    and rest[0].grain == part.grain
    and rest[0].kg == stack[0].kg - part.kg
}

pub spec fn kg_of(layers: [Layer], grain: Grain) -> Int {
  claim result >= 0

  layers.sum(layer => if layer.grain == grain { layer.kg } else { 0 })
}

// A stack has just one bottom of each weight, up to its own.
pub proof fn weight_decides_bottom(a: [Layer], b: [Layer], stack: [Layer]) {
  claim if is_bottom_of(b, stack) { kg_in(b) <= kg_in(stack) }
  claim if is_bottom_of(a, stack) and is_bottom_of(b, stack) and kg_in(a) == kg_in(b) { a == b }

  if b.size > 0 and stack.size > 0 {
    weight_decides_bottom(a[min(a.size, 1)..], b[1..], stack[1..])
  }
}
