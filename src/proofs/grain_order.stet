// For proofs: what a move does to the order of the grain. Layers are cut up by the buckets and
// joined again as they land, so stacks are compared a kilogram at a time.
import server/store
import ../bins { Bin, BinId }
import ../grain { Grain, Layer, is_bottom_of, is_taken, kg_in }
import ../plant { Plant }
import ./soundness { layers_in }

type Bins = store.Table<BinId, Bin>

// How much of one bin another has room for, up to the end of the layer that would be its 1,000th.
pub spec fn kg_that_fits(from: Bin, to: Bin) -> Int {
  joins = to.layers.last() is some(top) and from.layers.first()?.grain == top.grain
  layers_below = if joins { to.layers.size - 1 } else { to.layers.size }
  allowed = from.layers[..min(from.layers.size, max(1_000 - layers_below, 0))]
  min(to.capacity - kg_in(to.layers), kg_in(allowed))
}

// If a move was under way, it has only carried its grain along, in order.
pub spec fn carries_in_order(before: Plant, after: Plant) -> Bool {
  any scooped: Layer? {
    any poured: Layer? { has_carried(before, after, scooped, poured) }
  }
}

// In a move, `scooped` has gone from the bottom of its bin to the foot of the lift, and `poured`
// from the head of the lift to the top of the bin under the spout. No other grain in any bin has
// moved.
pub spec fn has_carried(before: Plant, after: Plant, scooped: Layer?, poured: Layer?) -> Bool {
  :moving(job) = before.elevator.motion else return true
  from = job.from
  (taken, landed) = (kilograms_in(scooped), kilograms_in(poured))
  to = before.elevator.outlet
  after.elevator.outlet == to
    and (after.elevator.motion is :still
      or (after.elevator.motion is :moving(move) and move.from == from))
    and kg_to_scoop(after) == kg_to_scoop(before) - taken.size
    and riding(before) + taken == landed + riding(after)
    and every id: BinId {
      kilograms(layers_in(before.bins, id)) + (if id == to { landed } else { [] })
        == (if id == from { taken } else { [] }) + kilograms(layers_in(after.bins, id))
    }
}

// `poured` has landed on top of the bin `to`, and no other grain in any bin has moved.
pub spec fn has_landed(before: Bins, after: Bins, to: BinId, poured: Layer) -> Bool {
  every id: BinId {
    is_bottom_of(layers_in(before, id), layers_in(after, id))
      and kilograms(layers_in(after, id))
        == kilograms(layers_in(before, id)) + (if id == to { kilograms_in(poured) } else { [] })
  }
}

// `drawn` has left the bottom of the bin `from`, and no other grain in any bin has moved.
pub spec fn has_left(before: Bins, after: Bins, from: BinId, drawn: Layer) -> Bool {
  every id: BinId {
    if id == from {
      kilograms(layers_in(before, id)) == kilograms_in(drawn) + kilograms(layers_in(after, id))
    } else {
      layers_in(after, id) == layers_in(before, id)
    }
  }
}

// This and `riding` are nothing once the move has ended, so it can't end early.
spec fn kg_to_scoop(plant: Plant) -> Int {
  if plant.elevator.motion is :moving(move) { move.kg_to_scoop } else { 0 }
}

pub spec fn riding(plant: Plant) -> [Grain] {
  if plant.elevator.motion is :moving(move) { kilograms(move.buckets) } else { [] }
}

pub spec fn kilograms(layers: [Layer]) -> [Grain] {
  opaque
  layers.flat_map(layer => kilograms_in(layer))
}

pub spec fn kilograms_in(part: Layer?) -> List<Grain> {
  opaque

  claim result.size == (part?.kg else 0)
  claim every kilogram in result { kilogram == part?.grain }

  layer = part else return []
  range_list(0, layer.kg).map(_ => layer.grain)
}

pub proof fn taking_keeps_order(part: Layer, stack: [Layer], rest: [Layer]) {
  claim if is_taken(part, stack, rest) { kilograms(stack) == kilograms_in(part) + kilograms(rest) }
}
