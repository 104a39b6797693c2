// The whole plant as it's saved, and the steps that involve more than one of its parts. Each step
// edits a draft, which is discarded if the step fails.
import server/saved_state
import server/store
import ./audit
import ./bins { Bin, BinId, Capacity }
import ./blend { Draw, Order }
import ./elevator { Elevator, PitId }
import ./grain { Kg, Layer, Ticket }
import ./loading { Loading, Portion }
import ./refusal { Refusal }

pub type Machine = spout | lift | truck

// How much of one delivery is on one truck is kept under the shipment's ticket and the delivery's.
pub type CargoKey = (Ticket, Ticket)
pub data CargoIndexes { delivery: store.Index<Ticket> }

pub CargoIndexes is store.Indexes<CargoKey, Layer> {
  fn add_keys(edit self, _key: CargoKey, layer: Layer) { @delivery.add(layer.grain.delivery) }
}

pub type Plant {
  pub readonly deliveries: store.Table<Ticket, Layer> = store.Table(),  // Each as it arrived.
  pub readonly pits: store.Table<PitId, Layer> = store.Table(),         // An empty pit has no row.
  pub readonly bins: store.Table<BinId, Bin> = store.Table(),
  pub readonly elevator: Elevator = Elevator(),
  pub readonly bay: Loading? = none,
  pub readonly shipments: store.Table<Ticket, Order> = store.Table(),
  pub readonly cargo: store.Table<CargoKey, Layer, store.InMemory, CargoIndexes> = store.Table(),
  // Each shipment's settings of the gates, numbered from 1.
  pub readonly gate_log: store.Table<(Ticket, Int), List<Portion>> = store.Table(),
}

pub Plant is store.Tables

pub Plant is saved_state.Stored {
  fn rules(before: Plant, after: Plant, edit tx: saved_state.Tx) {
    tx.guard_rule("every kilogram traces to its delivery", audit.conserves_grain(before, after))
    tx.guard_rule("history is never rewritten", audit.keeps_history(before, after))
    tx.guard_rule("a truck leaves with what was ordered", audit.fills_orders(before, after))
  }
}

pub const database = saved_state.Database<Plant>.new()

pub fn Plant.new() -> Plant { Plant {} }

// ## Time

pub fn Plant.is_busy(self, machine: Machine) -> Bool {
  match machine {
    :spout => @elevator.motion is :turning(_)
    :lift => @elevator.motion is :lifting(_)
    :truck => @bay is not none
  }
}

pub fn Plant.is_moving(self) -> Bool { Machine.all.any(machine => @is_busy(machine)) }

pub fn Plant.run_one_second(edit self) {
  @run_elevator()
  @run_gates()
}

// ## Bins

pub fn Plant.bin(self, id: BinId) -> Bin { @bins.get(id) else fail Refusal.missing }

fn Plant.bin_to_edit(edit self, id: BinId) -> edit Bin {
  edit bin = @bins.get_to_edit(id) else panic("a bin is never removed")
  bin
}

pub fn Plant.build_bin(edit self, id: BinId, capacity: Capacity) {
  if @bins.has(id) { fail Refusal.exists }
  @bins.insert(id, Bin(capacity))
}

// ## Receiving

pub fn Plant.receive(edit self, pit: PitId, load: Layer) {
  if @deliveries.has(load.grain.delivery) { fail Refusal.exists }
  if @pits.has(pit) { fail Refusal.pit_in_use }
  @deliveries.insert(load.grain.delivery, load)
  @pits.insert(pit, load)
}

pub fn Plant.aim(edit self, bin: BinId) {
  if not @bins.has(bin) { fail Refusal.missing }
  @elevator.aim(bin)
}

// Returns how much will be lifted. Whatever doesn't fit in the bin stays in the pit.
pub fn Plant.start_lift(edit self, pit: PitId, id: BinId) -> Kg {
  load = @pits.get(pit) else fail Refusal.pit_empty
  bin = @bin(id)
  if not bin.accepts(load.grain.crop) { fail Refusal.other_crop }
  if bin.is_full() { fail Refusal.bin_full }
  kg = min(load.kg, bin.room())
  @elevator.start_lift(pit, Layer { ..load, kg }, id)
  kg
}

pub fn Plant.stop_lift(edit self) { @elevator.close_pit() }

fn Plant.run_elevator(edit self) {
  flow = @elevator.run_one_second() else return
  if flow.scooped > 0 {
    load = @pits.get(flow.pit) else panic("a run scoops no more than its pit holds")
    if load.kg == flow.scooped {
      @pits.remove(flow.pit)
    } else {
      @pits.put(flow.pit, Layer { ..load, kg: load.kg - flow.scooped })
    }
  }

  if flow.poured > 0 {
    @bin_to_edit(@elevator.outlet).pour(Layer { grain: flow.grain, kg: flow.poured })
  }
}

// ## Shipping

// Returns as much of each bin as the order could reach. If no bins are chosen, that's every bin
// that holds the crop.
pub fn Plant.stock_for(self, order: Order, chosen: [BinId]) -> List<Draw> {
  for id in chosen {
    if not @bin(id).accepts(order.crop) { fail Refusal.other_crop }
  }

  var stock = List<Draw>()
  for (id, bin) in @bins.all().to_list() {
    if bin.crop() == order.crop and (chosen.is_empty() or chosen.has(id)) {
      stock.push(Draw { bin: id, layers: grain.bottom(@unpromised_layers(id, bin), order.kg) })
    }
  }

  stock
}

// What a bin will still hold once the truck in the bay has had its share.
fn Plant.unpromised_layers(self, id: BinId, take bin: Bin) -> List<Layer> {
  loading = @bay else return bin.layers
  promised = loading.draws.first_where(draw => draw.bin == id) else return bin.layers
  for layer in promised.layers { _ = bin.draw(layer.kg) }

  bin.layers
}

// The ticket is checked first, so that a retry is told it's a repeat even if the grain has gone.
pub fn Plant.stock_to_ship(self, shipment: Ticket, order: Order, chosen: [BinId]) -> List<Draw> {
  @check_can_ship(shipment)
  @stock_for(order, chosen)
}

fn Plant.check_can_ship(self, shipment: Ticket) {
  if @shipments.has(shipment) { fail Refusal.exists }
  if @bay is not none { fail Refusal.bay_in_use }
}

// The blend was planned before this change began, so its layers may have left since. From here on
// they're safe, because only the truck in the bay draws, and the lift only adds on top.
pub fn Plant.start_shipment(edit self, shipment: Ticket, order: Order, draws: List<Draw>) {
  @check_can_ship(shipment)
  for draw in draws {
    in_bin = grain.bottom(@bin(draw.bin).layers, grain.weight(draw.layers))
    if in_bin != draw.layers { fail Refusal.changed }
  }

  @bay = Loading.start(shipment, order, draws) else panic("a planned blend fills its order")
  @shipments.insert(shipment, order)
}

// Returns one layer for each delivery.
pub fn Plant.cargo_of(self, shipment: Ticket) -> List<Layer> {
  @cargo.all().under(shipment).values()
}

fn Plant.run_gates(edit self) {
  var loading = @bay.take() else return
  if loading.adjust_gates() is some(setting) {
    @gate_log.insert((loading.shipment, @gate_log.count_under(loading.shipment) + 1), setting)
  }

  for portion in loading.run_one_second() { @move_to_truck(loading.shipment, portion) }
  if not loading.is_done() { @bay = loading }
}

fn Plant.move_to_truck(edit self, shipment: Ticket, portion: Portion) {
  drawn = @bin_to_edit(portion.bin).draw(portion.layer.kg)
  if drawn != portion.layer {
    panic("a bin gives the layers that its blend was planned on")
  }

  key: CargoKey = (shipment, drawn.grain.delivery)
  @cargo.put(key, Layer { ..drawn, kg: (@cargo.get(key)?.kg else 0) + drawn.kg })
}
