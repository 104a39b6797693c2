// The whole plant as it's saved, and the steps that involve more than one of its parts. Each step
// edits a draft, which is discarded if the step fails.
import server/saved_state
import server/store
import ./bins { Bin, BinId, Capacity }
import ./elevator { Elevator }
import ./grain { Layer, Ticket }
import ./refusal { Refusal }

const pit_count = 4

pub type PitId = Int where 1 <= it <= pit_count
pub type Machine = | spout

pub type Plant {
  pub readonly deliveries: store.Table<Ticket, Layer> = store.Table(),  // Each as it arrived.
  pub readonly pits: store.Table<PitId, Layer> = store.Table(),         // An empty pit has no row.
  pub readonly bins: store.Table<BinId, Bin> = store.Table(),
  pub readonly elevator: Elevator = Elevator(),
}

pub Plant is store.Tables

pub Plant is saved_state.Stored {
  fn rules(_before: Plant, _after: Plant, edit _tx: saved_state.Tx) {}
}

pub const database = saved_state.Database<Plant>.new()

pub fn Plant.new() -> Plant { Plant {} }

// ## Time

pub fn Plant.is_busy(self, machine: Machine) -> Bool {
  match machine {
    :spout => @elevator.motion is :turning(_)
  }
}

pub fn Plant.is_moving(self) -> Bool { Machine.all.any(machine => @is_busy(machine)) }

pub fn Plant.run_one_second(edit self) { @elevator.run_one_second() }

// ## Bins

pub fn Plant.bin(self, id: BinId) -> Bin { @bins.get(id) else fail Refusal.missing }

pub fn Plant.build_bin(edit self, id: BinId, capacity: Capacity) {
  if @bins.has(id) { fail Refusal.exists }
  @bins.insert(id, Bin(capacity))
}

// ## Receiving

pub fn Plant.receive(edit self, pit: PitId, load: Layer) {
  if @deliveries.has(load.grain.delivery) { fail Refusal.exists }
  if @pits.has(pit) { fail Refusal.pit_in_use }
  @deliveries.insert(load.grain.delivery, load)
  @pits.insert(pit, load)
}

pub fn Plant.aim(edit self, bin: BinId) {
  if not @bins.has(bin) { fail Refusal.missing }
  @elevator.aim(bin)
}
