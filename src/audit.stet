// The rules that span several parts of the plant. The store checks them after every change, and
// saves nothing if one is broken. Each compares the plant before the change with the plant after.
import server/store
import ./bins { Bin }
import ./grain { Grain, Layer, kg_of }
import ./plant { Plant }
import ./proofs/soundness { are_in_one_change, books_balance, kg_held, kg_if, kg_received }

// What's in the pits, the lift, the bins and the trucks adds up to each delivery that was received.
pub fn conserves_grain(before: Plant, after: Plant) -> Bool {
  // Books that balance are never refused.
  claim if books_balance(before) and books_balance(after) and are_in_one_change(before, after) {
    result
  }

  // These two only add up weights, which would overflow only with more layers than memory can hold.
  claim never panics except [Tally.add, kg_unexplained, store.panic_rule_is_inconsistent]

  suspect_kinds(before, after).all(kind => kg_unexplained(before, after, kind) == 0)
}

// Weighing every kind by itself would be slow, so one pass picks out those that don't add up.
fn suspect_kinds(before: Plant, after: Plant) -> List<Grain> {
  var tally = Tally {}
  tally.add_changes(before.deliveries, after.deliveries, -1, load => [load])
  tally.add_changes(before.pits, after.pits, 1, load => [load])
  tally.add_changes(before.bins, after.bins, 1, bin => bin.layers)
  tally.add_changes(before.cargo, after.cargo, 1, load => [load])
  tally.add_lift(before, -1)
  tally.add_lift(after, 1)

  tally.kg_gained.retain((_, kg) => kg != 0)
  tally.kg_gained.keys()
}

type Tally { kg_gained: Map<Grain, Int> = Map() }
type Sign = Int where -1 <= it <= 1

fn Tally.add(edit self, kind: Grain, kg: Int) { @kg_gained.get_or_insert(kind, 0) += kg }

fn Tally.add_lift(edit self, plant: Plant, sign: Sign) {
  for it in plant.elevator.grain_in_lift() { @add(it.grain, sign * it.kg) }
}

// This reads only the rows that changed, so it stays cheap as the history grows.
fn Tally.add_changes<K: store.SavedKey, V: Copy + Owned + Equal, By: store.Indexes<K, V>>(
  edit self,
  before: store.Table<K, V, store.InMemory, By>,
  after: store.Table<K, V, store.InMemory, By>,
  sign: Sign,
  layers_in: fn(V) -> List<Layer>,
) {
  _ = after.all_changes(before, (_, was, now) => {
    if was is some(row) {
      for layer in layers_in(row) { @add(layer.grain, -sign * layer.kg) }
    }

    if now is some(row) {
      for layer in layers_in(row) { @add(layer.grain, sign * layer.kg) }
    }

    true
  })
}

// How much more of this grain the plant has gained than it has received.
fn kg_unexplained(before: Plant, after: Plant, kind: Grain) -> i128 {
  claim if are_in_one_change(before, after) {
    result
      == (kg_held(after, kind) - kg_held(before, kind))
        - (kg_received(after, kind) - kg_received(before, kind))
  }

  in_pits = after.pits.total_change(before.pits, load => weight_if(load, kind))
  in_lift = weight_in_lift(after, kind) - weight_in_lift(before, kind)
  in_bins = after.bins.total_change(before.bins, bin => weight_in_bin(bin, kind))
  on_trucks = after.cargo.total_change(before.cargo, load => weight_if(load, kind))
  received = weight_received(after, kind) - weight_received(before, kind)
  prove if are_in_one_change(before, after) {
    in_pits
      == after.pits.sum(load => kg_if(load, kind)) - before.pits.sum(load => kg_if(load, kind))
  }

  prove if are_in_one_change(before, after) {
    on_trucks
      == after.cargo.sum(load => kg_if(load, kind)) - before.cargo.sum(load => kg_if(load, kind))
  }

  prove if are_in_one_change(before, after) {
    in_bins
      == after.bins.sum(bin => kg_of(bin.layers, kind))
        - before.bins.sum(bin => kg_of(bin.layers, kind))
  }

  in_pits + in_lift + in_bins + on_trucks - received
}

fn weight_if(layer: Layer, kind: Grain) -> Int {
  if layer.grain == kind { layer.kg } else { 0 }
}

fn weight_in_lift(plant: Plant, kind: Grain) -> i128 {
  plant.elevator.grain_in_lift().sum(it => if it.grain == kind { i128(it.kg) } else { 0 })
}

// This is a loop because a proof can't follow a `sum` through `total_change`.
fn weight_in_bin(bin: Bin, kind: Grain) -> Int {
  claim result == kg_of(bin.layers, kind)

  var kg = 0
  for at, layer in bin.layers {
    invariant 0 <= kg <= bin.layers[..at].sum(it => it.kg)

    if layer.grain == kind { kg += layer.kg }
  }

  kg
}

fn weight_received(plant: Plant, kind: Grain) -> Int {
  if plant.deliveries.get(kind.delivery) is some(load) { weight_if(load, kind) } else { 0 }
}

// Deliveries, orders and the weights that FINISH gave are never edited. Only the truck in the bay
// is given such a weight, or has its cargo changed.
pub fn keeps_history(before: Plant, after: Plant) -> Bool {
  claim never panics except [store.panic_key_has_wrong_type, store.panic_rule_is_inconsistent]

  after.deliveries.all_old_rows(before.deliveries, _ => false)
    and after.shipments.all_old_rows(before.shipments, _ => false)
    and after.finishes.all_old_rows(before.finishes, _ => false)
    and after.finishes.all_changes(before.finishes, (key, _, _) => before.bay?.shipment == key)
    and after.cargo.all_changes(before.cargo, (key, _, _) => before.bay?.shipment == key.0)
}

// A truck that leaves the bay has the ordered crop, and isn't too wet. It has the weight that
// FINISH gave, or else the one that was ordered.
pub fn fills_orders(before: Plant, after: Plant) -> Bool {
  // A truck that has what was ordered is never held back.
  claim if soundness.trucks_match_orders(after)
      and (before.bay is not some(loading) or after.shipments.row(loading.shipment) is not none) {
    result
  }

  // A sum would overflow only with far more cargo than an order can have.
  claim never panics except [
    prelude.Slice.sum,
    store.panic_key_has_wrong_type,
    store.panic_too_many_rows,
    store.panic_missing_row,
  ]

  shipment = before.bay?.shipment else return true
  if after.bay?.shipment == shipment { return true }

  order = after.shipments.get(shipment) else return false
  cargo = after.cargo_of(shipment)
  cargo.all(layer => layer.grain.crop == order.crop)
    and grain.weight(cargo) == (after.finishes.get(shipment) else order.kg)
    and (cargo.is_empty() or grain.moisture(cargo) <= order.moisture)
}
