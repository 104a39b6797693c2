// The whole plant as it's saved, and the steps that involve more than one of its parts. Each step
// edits a draft, which is discarded if the step fails.
import server/saved_state
import server/store
import ./bins { Bin, BinId, Capacity }
import ./blend { Draw, Order }
import ./elevator { Elevator, PitId }
import ./grain { Kg, Layer, Ticket }
import ./refusal { Refusal }

pub type Machine = spout | lift

pub type Plant {
  pub readonly deliveries: store.Table<Ticket, Layer> = store.Table(),  // Each as it arrived.
  pub readonly pits: store.Table<PitId, Layer> = store.Table(),         // An empty pit has no row.
  pub readonly bins: store.Table<BinId, Bin> = store.Table(),
  pub readonly elevator: Elevator = Elevator(),
}

pub Plant is store.Tables

pub Plant is saved_state.Stored {
  fn rules(_before: Plant, _after: Plant, edit _tx: saved_state.Tx) {}
}

pub const database = saved_state.Database<Plant>.new()

pub fn Plant.new() -> Plant { Plant {} }

// ## Time

pub fn Plant.is_busy(self, machine: Machine) -> Bool {
  match machine {
    :spout => @elevator.motion is :turning(_)
    :lift => @elevator.motion is :lifting(_)
  }
}

pub fn Plant.is_moving(self) -> Bool { Machine.all.any(machine => @is_busy(machine)) }

pub fn Plant.run_one_second(edit self) { @run_elevator() }

// ## Bins

pub fn Plant.bin(self, id: BinId) -> Bin { @bins.get(id) else fail Refusal.missing }

fn Plant.bin_to_edit(edit self, id: BinId) -> edit Bin {
  edit bin = @bins.get_to_edit(id) else panic("a bin is never removed")
  bin
}

pub fn Plant.build_bin(edit self, id: BinId, capacity: Capacity) {
  if @bins.has(id) { fail Refusal.exists }
  @bins.insert(id, Bin(capacity))
}

// ## Receiving

pub fn Plant.receive(edit self, pit: PitId, load: Layer) {
  if @deliveries.has(load.grain.delivery) { fail Refusal.exists }
  if @pits.has(pit) { fail Refusal.pit_in_use }
  @deliveries.insert(load.grain.delivery, load)
  @pits.insert(pit, load)
}

pub fn Plant.aim(edit self, bin: BinId) {
  if not @bins.has(bin) { fail Refusal.missing }
  @elevator.aim(bin)
}

// Returns how much will be lifted. Whatever doesn't fit in the bin stays in the pit.
pub fn Plant.start_lift(edit self, pit: PitId, id: BinId) -> Kg {
  load = @pits.get(pit) else fail Refusal.pit_empty
  bin = @bin(id)
  if not bin.accepts(load.grain.crop) { fail Refusal.other_crop }
  if bin.is_full() { fail Refusal.bin_full }
  kg = min(load.kg, bin.room())
  @elevator.start_lift(pit, Layer { ..load, kg }, id)
  kg
}

pub fn Plant.stop_lift(edit self) { @elevator.close_pit() }

fn Plant.run_elevator(edit self) {
  flow = @elevator.run_one_second() else return
  if flow.scooped > 0 {
    load = @pits.get(flow.pit) else panic("a run scoops no more than its pit holds")
    if load.kg == flow.scooped {
      @pits.remove(flow.pit)
    } else {
      @pits.put(flow.pit, Layer { ..load, kg: load.kg - flow.scooped })
    }
  }

  if flow.poured > 0 {
    @bin_to_edit(@elevator.outlet).pour(Layer { grain: flow.grain, kg: flow.poured })
  }
}

// ## Shipping

// Returns as much of each bin as the order could reach. If no bins are chosen, that's every bin
// that holds the crop.
pub fn Plant.stock_for(self, order: Order, chosen: [BinId]) -> List<Draw> {
  for id in chosen {
    if not @bin(id).accepts(order.crop) { fail Refusal.other_crop }
  }

  var stock = List<Draw>()
  for (id, bin) in @bins.all().to_list() {
    if bin.crop() == order.crop and (chosen.is_empty() or chosen.has(id)) {
      stock.push(Draw { bin: id, layers: grain.bottom(bin.layers, order.kg) })
    }
  }

  stock
}
