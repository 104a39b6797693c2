// For proofs: how the parts of the plant agree with each other. A new plant is sound, and
// `Plant.rules` has every change prove that it stays so. None of this runs.
import server/store
import ../bins { Bin, BinId }
import ../blend { Draw, Order, layers_from }
import ../elevator { Elevator, Move }
import ../grain { Grain, Layer, Ticket, is_bottom_of, is_taken, kg_in, kg_of, max_truckload }
import ../loading { Portion, are_passed }
import ../plant { CargoIndexes, CargoKey, Job, Machine, Plant }

pub type Cargo = store.Table<CargoKey, Layer, store.InMemory, CargoIndexes>

pub spec fn is_sound(plant: Plant) -> Bool {
  books_balance(plant)
    and pit_feeds_lift(plant)
    and bin_feeds_move(plant)
    and bin_takes_lift(plant)
    and bins_hold_blend(plant)
    and log_is_numbered(plant.gate_log)
    and trucks_match_orders(plant)
}

pub proof fn new_plant_is_sound() { claim is_sound(Plant()) }

// ## The books

// What's in the pits, the lift, the bins and the trucks adds up to each delivery that was received.
// Grain that differs from its delivery in any way is another kind, of which none was received.
pub spec fn books_balance(plant: Plant) -> Bool {
  (every kind: Grain { kg_held(plant, kind) == kg_received(plant, kind) }) and every key: CargoKey {
    if plant.cargo.row(key) is some(layer) { layer.grain.delivery == key.1 }
  }
}

// The store can compare its tables only within one change.
pub spec fn are_in_one_change(before: Plant, after: Plant) -> Bool {
  after.pits.has_same_origin(before.pits)
    and after.bins.has_same_origin(before.bins)
    and after.cargo.has_same_origin(before.cargo)
}

pub spec fn kg_received(plant: Plant, kind: Grain) -> Int {
  if plant.deliveries.row(kind.delivery) is some(load) { kg_if(load, kind) } else { 0 }
}

pub spec fn kg_held(plant: Plant, kind: Grain) -> Int {
  plant.pits.sum(load => kg_if(load, kind))
    + kg_lifted(plant.elevator, kind)
    + plant.bins.sum(bin => kg_of(bin.layers, kind))
    + plant.cargo.sum(load => kg_if(load, kind))
}

pub spec fn kg_if(layer: Layer, kind: Grain) -> Int {
  if layer.grain == kind { layer.kg } else { 0 }
}

pub spec fn kg_if_any(part: Layer?, kind: Grain) -> Int {
  if part is some(layer) { kg_if(layer, kind) } else { 0 }
}

pub spec fn kg_lifted(elevator: Elevator, kind: Grain) -> Int {
  match elevator.motion {
    :still | :turning(_) => 0
    :lifting(run) => if run.grain == kind { run.buckets.sum() } else { 0 }
    :moving(move) => kg_of(move.buckets, kind)
  }
}

// If a truck already has some of the delivery that's at a bin's gate, it's the same grain, and the
// two together are no more than a truckload.
pub proof fn cargo_matches_bin(plant: Plant, id: BinId, key: CargoKey) {
  claim if books_balance(plant)
      and plant.bins.row(id) is some(bin)
      and bin.layers.first() is some(lowest)
      and lowest.grain.delivery == key.1
      and plant.cargo.row(key) is some(loaded) {
    loaded.grain == lowest.grain and loaded.kg + lowest.kg <= max_truckload
  }

  if books_balance(plant)
      and plant.bins.row(id) is some(bin)
      and bin.layers.first() is some(lowest)
      and plant.cargo.row(key) is some(loaded) {
    no_place_holds_more(plant, lowest.grain)
    no_place_holds_more(plant, loaded.grain)
  }
}

proof fn no_place_holds_more(plant: Plant, kind: Grain) {
  require books_balance(plant)
  claim every id: BinId {
    every key: CargoKey {
      if plant.cargo.row(key) is some(loaded) {
        kg_of(layers_in(plant.bins, id), kind) + kg_if(loaded, kind) <= kg_received(plant, kind)
      }
    }
  }

  prove kg_held(plant, kind) == kg_received(plant, kind)
  prove plant.pits.sum(load => kg_if(load, kind)) >= 0
  prove plant.cargo.sum(load => kg_if(load, kind)) >= 0
  prove kg_lifted(plant.elevator, kind) >= 0
}

// ## The lift

// The pit still holds all that the lift has yet to scoop.
pub spec fn pit_feeds_lift(plant: Plant) -> Bool {
  :lifting(run) = plant.elevator.motion else return true
  if run.kg_to_scoop == 0 { return true }
  plant.pits.row(run.pit) is some(load) and load.grain == run.grain and load.kg >= run.kg_to_scoop
}

// The bin still holds all that a move has yet to scoop, and owes nothing to the truck in the bay.
pub spec fn bin_feeds_move(plant: Plant) -> Bool {
  :moving(move) = plant.elevator.motion else return true
  kg_in(layers_in(plant.bins, move.from)) >= move.kg_to_scoop
    and (plant.bay is not some(loading) or layers_from(loading.draws, move.from).size == 0)
}

// The bin under the spout has no other crop, and has room for all that's still to be poured.
pub spec fn bin_takes_lift(plant: Plant) -> Bool {
  if plant.elevator.motion is :moving(move) {
    return bin_takes_move(plant.bins, plant.elevator.outlet, move)
  }

  :lifting(run) = plant.elevator.motion else return true
  bin = plant.bins.row(plant.elevator.outlet) else return false
  (bin.layers.size == 0 or bin.layers[0].grain.crop == run.grain.crop)
    and kg_in(bin.layers) + run.buckets.sum() + run.kg_to_scoop <= bin.capacity
}

spec fn bin_takes_move(bins: store.Table<BinId, Bin>, to: BinId, move: Move) -> Bool {
  bin = bins.row(to) else return false
  source = layers_in(bins, move.from)
  kg_from_elsewhere = if move.from == to { 0 } else { move.kg_to_scoop }
  have_one_crop(source, bin.layers)
    and have_one_crop(source, move.buckets)
    and have_one_crop(move.buckets, move.buckets)
    and have_one_crop(move.buckets, bin.layers)
    and kg_in(bin.layers) + kg_in(move.buckets) + kg_from_elsewhere <= bin.capacity
}

spec fn have_one_crop(first: [Layer], second: [Layer]) -> Bool {
  every a in first {
    every b in second { a.grain.crop == b.grain.crop }
  }
}

// A layer that's being poured never grows past a truckload, since it's all from one delivery.
pub proof fn top_layer_has_room(plant: Plant) {
  claim if books_balance(plant)
      and pit_feeds_lift(plant)
      and plant.elevator.motion is :lifting(run)
      and layers_in(plant.bins, plant.elevator.outlet).last() is some(top)
      and top.grain == run.grain {
    top.kg + run.buckets.sum() + run.kg_to_scoop <= max_truckload
  }

  if books_balance(plant)
      and pit_feeds_lift(plant)
      and plant.elevator.motion is :lifting(run)
      and plant.bins.row(plant.elevator.outlet) is some(bin)
      and bin.layers.last() is some(top) {
    kind = run.grain
    prove plant.pits.sum(load => kg_if(load, kind)) >= run.kg_to_scoop
    prove plant.bins.sum(it => kg_of(it.layers, kind))
      >= kg_of(bin.layers, kind)
      >= kg_if(top, kind)
    prove plant.cargo.sum(load => kg_if(load, kind)) >= 0
  }
}

// The same goes for a move.
pub proof fn top_layer_takes_bucket(plant: Plant) {
  claim if books_balance(plant)
      and plant.elevator.motion is :moving(move)
      and layers_in(plant.bins, plant.elevator.outlet).last() is some(top) {
    top.kg + kg_of(move.buckets, top.grain) <= max_truckload
  }

  if books_balance(plant)
      and plant.bins.row(plant.elevator.outlet) is some(bin)
      and bin.layers.last() is some(top) {
    kind = top.grain
    prove plant.pits.sum(load => kg_if(load, kind)) >= 0
    prove plant.bins.sum(it => kg_of(it.layers, kind)) >= kg_of(bin.layers, kind) >= top.kg
    prove plant.cargo.sum(load => kg_if(load, kind)) >= 0
  }
}

// ## The gates

// The truck in the bay isn't full yet, and the bins hold the rest of its blend.
pub spec fn bins_hold_blend(plant: Plant) -> Bool {
  loading = plant.bay else return true
  loading.loaded_kg < loading.target.kg and are_at_gates(loading.draws, plant.bins)
}

pub spec fn kg_to_load(plant: Plant) -> Int {
  if plant.bay is some(loading) { loading.target.kg - loading.loaded_kg } else { 0 }
}

// Each draw is what lies at the bottom of its bin.
pub spec fn are_at_gates(draws: [Draw], bins: store.Table<BinId, Bin>) -> Bool {
  every id: BinId { is_bottom_of(layers_from(draws, id), layers_in(bins, id)) }
}

pub spec fn layers_in(bins: store.Table<BinId, Bin>, id: BinId) -> [Layer] {
  if bins.row(id) is some(bin) { bin.layers } else { [] }
}

// The next number in a shipment's log of settings is free.
pub spec fn log_is_numbered(log: store.Table<(Ticket, Int), List<Portion>>) -> Bool {
  every key: (Ticket, Int) {
    if log.row(key) is not none { key.1 <= log.count_in(:under(key.0)) }
  }
}

// Partway through a second: the portions are at their gates, and the draws lie just above them.
pub spec fn are_next_at_gates(
  portions: [Portion],
  draws: [Draw],
  bins: store.Table<BinId, Bin>,
) -> Bool {
  (every j in 0..portions.size {
    every i in 0..j { portions[i].bin != portions[j].bin }
  })
    and (every it in portions {
      lies_under(it.layer, layers_from(draws, it.bin), layers_in(bins, it.bin))
    })
    and every id: BinId {
      (any it in portions { it.bin == id })
        or is_bottom_of(layers_from(draws, id), layers_in(bins, id))
    }
}

// The stack begins with `part`, and goes on with `due`.
spec fn lies_under(part: Layer, due: [Layer], stack: [Layer]) -> Bool {
  if stack.size == 0 or part.grain != stack[0].grain or part.kg > stack[0].kg { return false }
  if part.kg == stack[0].kg { return is_bottom_of(due, stack[1..]) }
  is_bottom_of(due, stack.with_item_at(0, Layer { ..part, kg: stack[0].kg - part.kg }))
}

pub proof fn portions_are_at_gates(
  portions: [Portion],
  before: [Draw],
  after: [Draw],
  bins: store.Table<BinId, Bin>,
) {
  require are_passed(portions, before, after)
  claim if are_at_gates(before, bins) { are_next_at_gates(portions, after, bins) }
}

pub proof fn next_portions_follow(
  portions: [Portion],
  draws: [Draw],
  before: store.Table<BinId, Bin>,
  after: store.Table<BinId, Bin>,
) {
  require portions.size > 0, after.differs_only_at(before, portions[0].bin)
  require is_taken(
    portions[0].layer,
    layers_in(before, portions[0].bin),
    layers_in(after, portions[0].bin),
  )
  claim if are_next_at_gates(portions, draws, before) {
    are_next_at_gates(portions[1..], draws, after)
  }
}

pub proof fn pouring_keeps_blend(before: Plant, after: Plant) {
  require after.bay == before.bay
  require every id: BinId {
    before.elevator.uses_gate(id)
      or is_bottom_of(layers_in(before.bins, id), layers_in(after.bins, id))
  }

  claim if bins_hold_blend(before) and bin_feeds_move(before) { bins_hold_blend(after) }
}

// ## The trucks

// The truck in the bay holds just what its loading has counted. Each other truck has left with the
// weight that was due, and within the limit. All cargo was ordered, and is of the ordered crop.
pub spec fn trucks_match_orders(plant: Plant) -> Bool {
  cargo_was_ordered(plant.cargo, plant.shipments)
    and every shipment: Ticket { truck_matches_order(plant, shipment) }
}

pub spec fn truck_matches_order(plant: Plant, shipment: Ticket) -> Bool {
  (kg, water) = (kg_on(plant.cargo, shipment), water_on(plant.cargo, shipment))
  finished_kg = plant.finishes.row(shipment)
  order = plant.shipments.row(shipment)
    else return kg == 0 and water == 0 and finished_kg is none and plant.bay?.shipment != shipment

  // The whole order is due, unless FINISH gave a weight, which is never more.
  due = finished_kg else order.kg
  if due > order.kg { return false }
  if plant.bay is some(loading) and loading.shipment == shipment {
    return loading.target.crop == order.crop
      and loading.target.moisture == order.moisture
      and loading.target.kg == due
      and kg == loading.loaded_kg
      and water == loading.loaded_water
  }

  kg == due and water <= kg * order.moisture.units
}

pub spec fn cargo_was_ordered(cargo: Cargo, shipments: store.Table<Ticket, Order>) -> Bool {
  every key: CargoKey {
    if cargo.row(key) is some(layer) {
      shipments.row(key.0) is some(order) and order.crop == layer.grain.crop
    }
  }
}

pub spec fn kg_on(cargo: Cargo, shipment: Ticket) -> Int {
  cargo.entries().sum(row => if row.0.0 == shipment { row.1.kg } else { 0 })
}

pub spec fn water_on(cargo: Cargo, shipment: Ticket) -> Int {
  cargo.entries()
    .sum(row => if row.0.0 == shipment { row.1.kg * row.1.grain.moisture.units } else { 0 })
}

// A list of just one truck's rows adds up to what's on that truck.
pub proof fn rows_add_up(cargo: Cargo, shipment: Ticket, rows: [(CargoKey, Layer)]) {
  require has_each_key_once(rows)
  require every row in rows { row.0.0 == shipment and cargo.row(row.0) == row.1 }
  require every key: CargoKey {
    if key.0 == shipment and cargo.row(key) is not none {
      any row in rows { row.0 == key }
    }
  }

  claim kg_in(rows.map(row => row.1)) == kg_on(cargo, shipment)
  claim grain.water_in(rows.map(row => row.1)) == water_on(cargo, shipment)

  picked_rows_add_up(rows, cargo.entries(), shipment, layer => layer.kg)
  picked_rows_add_up(
    rows,
    cargo.entries(),
    shipment,
    layer => layer.kg * layer.grain.moisture.units,
  )
}

proof fn picked_rows_add_up(
  picked: [(CargoKey, Layer)],
  rows: [(CargoKey, Layer)],
  shipment: Ticket,
  amount: fn(Layer) -> Int,
) {
  require has_each_key_once(picked), has_each_key_once(rows)
  require every row in picked { row.0.0 == shipment and rows.has(row) }
  require every row in rows {
    if row.0.0 == shipment { picked.has(row) }
  }

  claim picked.sum(row => amount(row.1))
    == rows.sum(row => if row.0.0 == shipment { amount(row.1) } else { 0 })
  decreases rows.size

  if rows.last() is some(last) {
    earlier = rows[..rows.size - 1]
    if picked.find(last) is some(at) {
      picked_rows_add_up(picked.without(at), earlier, shipment, amount)
    } else {
      picked_rows_add_up(picked, earlier, shipment, amount)
    }
  }
}

pub spec fn has_each_key_once(rows: [(CargoKey, Layer)]) -> Bool {
  every j in 0..rows.size {
    every i in 0..j { rows[i].0 != rows[j].0 }
  }
}

// One truck has gained that much, and the others nothing.
pub spec fn has_gained(before: Cargo, after: Cargo, shipment: Ticket, kg: Int, water: Int) -> Bool {
  differs_only_on(before, after, shipment) and every truck: Ticket {
    kg_on(after, truck) == kg_on(before, truck) + (if truck == shipment { kg } else { 0 })
      and water_on(after, truck)
        == water_on(before, truck) + (if truck == shipment { water } else { 0 })
  }
}

// No truck has come into the bay, and only the one that was there has had its cargo changed.
pub spec fn loads_only_bay(before: Plant, after: Plant) -> Bool {
  (after.bay is none or after.bay?.shipment == before.bay?.shipment)
    and differs_only_on(before.cargo, after.cargo, before.bay?.shipment)
}

spec fn differs_only_on(before: Cargo, after: Cargo, shipment: Ticket?) -> Bool {
  after.has_same_origin(before)
    and every key: CargoKey { key.0 == shipment or after.row(key) == before.row(key) }
}

// ## The jobs

// A machine has the same job until it comes to rest, and a job that has ended never comes back.
pub spec fn keeps_jobs_apart(before: Plant, after: Plant) -> Bool {
  (every machine: Machine {
    if before.is_busy(machine) and after.is_busy(machine) {
      after.job_of(machine) == before.job_of(machine)
    }
  })
    and every job: Job {
      ends_now = before.is_doing(job) and not after.is_doing(job)
      if ends_now or has_ended(before, job) { has_ended(after, job) }
    }
}

spec fn has_ended(plant: Plant, job: Job) -> Bool {
  if plant.is_doing(job) { return false }
  match job {
    :spout(number) | :lift(number) => number <= plant.elevator.job_number
    :truck(shipment) => plant.shipments.row(shipment) is not none
  }
}
