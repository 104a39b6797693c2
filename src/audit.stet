// The rules that span several parts of the plant. The store checks them after every change, and
// saves nothing if one is broken. Each compares the plant before the change with the plant after.
import server/store
import ./grain { Grain, Layer }
import ./plant { Plant }
import ./soundness

// What's in the pits, the lift, the bins and the trucks adds up to each delivery that was received.
pub fn conserves_grain(before: Plant, after: Plant) -> Bool {
  var received = Tally {}, held = Tally {}
  received.add_changes(before.deliveries, after.deliveries, load => [load])
  held.add_changes(before.pits, after.pits, load => [load])
  held.add_changes(before.bins, after.bins, bin => bin.layers)
  held.add_changes(before.cargo, after.cargo, load => [load])
  if before.elevator.grain_in_lift() is some(load) { held.subtract([load]) }
  if after.elevator.grain_in_lift() is some(load) { held.add([load]) }

  held.net_gains() == received.net_gains()
}

type Tally { kg_gained: Map<Grain, Int> = Map() }

fn Tally.add(edit self, layers: [Layer]) {
  for layer in layers { @kg_gained.get_or_insert(layer.grain, 0) += layer.kg }
}

fn Tally.subtract(edit self, layers: [Layer]) {
  for layer in layers { @kg_gained.get_or_insert(layer.grain, 0) -= layer.kg }
}

// This reads only the rows that changed, so it stays cheap as the history grows.
fn Tally.add_changes<K: store.SavedKey, V: Copy + Owned + Equal, By: store.Indexes<K, V>>(
  edit self,
  before: store.Table<K, V, store.InMemory, By>,
  after: store.Table<K, V, store.InMemory, By>,
  layers_in: fn(V) -> List<Layer>,
) {
  _ = after.all_changes(before, (_, was, now) => {
    if was is some(row) { @subtract(layers_in(row)) }
    if now is some(row) { @add(layers_in(row)) }
    true
  })
}

fn Tally.net_gains(take self) -> Map<Grain, Int> {
  @kg_gained.retain((_, kg) => kg != 0)
  @kg_gained
}

// Deliveries and orders are never edited, and only the truck in the bay has its cargo changed.
pub fn keeps_history(before: Plant, after: Plant) -> Bool {
  after.deliveries.all_old_rows(before.deliveries, _ => false)
    and after.shipments.all_old_rows(before.shipments, _ => false)
    and after.cargo.all_changes(before.cargo, (key, _, _) => before.bay?.shipment == key.0)
}

// A truck that leaves the bay has the crop and the weight that were ordered, and isn't too wet.
pub fn fills_orders(before: Plant, after: Plant) -> Bool {
  // A truck that has what was ordered is never held back.
  claim if soundness.trucks_match_orders(after)
      and (before.bay is not some(loading) or after.shipments.row(loading.shipment) is not none) {
    result
  }

  shipment = before.bay?.shipment else return true
  if after.bay?.shipment == shipment { return true }

  order = after.shipments.get(shipment) else return false
  cargo = after.cargo_of(shipment)
  cargo.all(layer => layer.grain.crop == order.crop)
    and grain.weight(cargo) == order.kg
    and grain.moisture(cargo) <= order.moisture
}
