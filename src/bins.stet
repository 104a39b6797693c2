// One storage bin. Grain lands on the top and leaves from the bottom, and its layers don't mix.
import server/store
import ./grain { Crop, Grain, Kg, Layer, is_bottom_of, is_taken, kg_in, kg_of, weight }
import ./proofs/grain_order { kilograms, kilograms_in }

pub const outlet_count = 24  // The spout's outlets, each of which can have a bin below it.
pub const max_capacity = 1_000_000_000
const max_layers = 1_000  // A quota, which bounds the work of finding a blend.

pub type BinId = Int where 1 <= it <= outlet_count
pub type Capacity = Int where 1 <= it <= max_capacity  // In kilograms.

pub type Bin {
  pub readonly capacity: Capacity,
  pub readonly layers: List<Layer> = [],  // From the bottom up.
}
  // Different crops never share a bin.
  claim every layer in @layers { layer.grain.crop == @layers[0].grain.crop }
  // A bin never overflows.
  claim @layers.sum(layer => layer.kg) <= @capacity
  claim every method { @capacity == old @capacity }

pub Bin is store.Row

pub fn Bin.new(capacity: Capacity) -> Bin { Bin { capacity } }

pub fn Bin.crop(self) -> Crop? { @layers.first()?.grain.crop }

pub fn Bin.room(self) -> Int { @capacity - weight(@layers) }

pub fn Bin.has_max_layers(self) -> Bool { @layers.size >= max_layers }

pub fn Bin.is_full(self) -> Bool { @room() == 0 or @has_max_layers() }

// How much of a stack fits in this bin, if it's poured in from the bottom up.
pub fn Bin.room_for(self, stack: [Layer]) -> Int {
  require not @has_max_layers()

  joins_top = stack.first()?.grain == @layers.last()?.grain
  layer_count = max_layers - @layers.size + (if joins_top { 1 } else { 0 })
  min(@room(), weight(stack.first_items(layer_count)))
}

pub fn Bin.accepts(self, crop: Crop) -> Bool { @layers.is_empty() or @crop() == crop }

pub fn Bin.can_take(self, poured: Layer) -> Bool {
  claim never panics

  if not @accepts(poured.grain.crop) or poured.kg > @room() { return false }
  top = @layers.last() else return true
  top.grain != poured.grain or top.kg + poured.kg <= grain.max_truckload
}

pub fn Bin.can_give(self, wanted: Layer) -> Bool {
  @layers.first() is some(lowest) and lowest.grain == wanted.grain and wanted.kg <= lowest.kg
}

// This bin is `was` with `poured` added above all that it held.
pub spec fn Bin.is_after_pour(self, was: Bin, poured: Layer) -> Bool {
  @capacity == was.capacity
    and is_bottom_of(was.layers, @layers)
    and kg_in(@layers) == kg_in(was.layers) + poured.kg
    and @layers.size > 0
    and @layers[0].grain.crop == poured.grain.crop
    and every kind: Grain {
      kg_of(@layers, kind) == kg_of(was.layers, kind) + kg_of([poured], kind)
    }
}

pub fn Bin.pour(edit self, poured: Layer) {
  proved require @can_take(poured)
  claim never panics

  // The bin gains just what was poured. That lands on top, and what's below stays as it was.
  claim @is_after_pour(old self, poured)
  claim @layers.last()?.grain == poured.grain
  claim every i in 0..@layers.size - 1 { (old @layers).get(i) == @layers[i] }
  claim kilograms(@layers) == kilograms(old @layers) + kilograms_in(poured)

  if @layers.last()?.grain == poured.grain {
    @layers[@layers.size - 1].kg += poured.kg
  } else {
    @layers.push(poured)
  }
}

// This bin is `was` with `drawn` taken from its bottom.
pub spec fn Bin.is_after_draw(self, was: Bin, drawn: Layer) -> Bool {
  @capacity == was.capacity
    and is_taken(drawn, was.layers, @layers)
    and kg_in(@layers) == kg_in(was.layers) - drawn.kg
    and (every layer in @layers { layer.grain.crop == drawn.grain.crop })
    and every kind: Grain {
      kg_of(@layers, kind) == kg_of(was.layers, kind) - kg_of([drawn], kind)
    }
}

// Lets out some or all of the layer that's at the gate.
pub fn Bin.draw(edit self, kg: Kg) -> Layer {
  require not @layers.is_empty() and kg <= @layers[0].kg

  // The bin loses just what came out. That was at the bottom, and what's above stays as it was.
  claim result.kg == kg and result.grain == (old @layers)[0].grain
  claim @layers.last_items(old @layers.size - 1) == (old @layers)[1..]
  claim is_taken(result, old @layers, @layers)
  claim @is_after_draw(old self, result)

  grain.take_from_bottom(edit @layers, kg)
}
