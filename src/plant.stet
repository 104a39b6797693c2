// The whole plant as it's saved, the rules that every change has to keep, and the bins. The other
// steps are in plant/. Each step edits a draft, which is discarded if the step fails.
part plant/clock, plant/lift, plant/stock, plant/shipping, plant/finish, plant/belt

import server/saved_state
import server/store
import ./audit
import ./bins { Bin, BinId, Capacity }
import ./blend { Draw, Order, layers_from }
import ./elevator { Elevator, MoveKg, PitId }
import ./grain { Kg, Layer, Ticket, is_bottom_of, is_taken, kg_in }
import ./loading { Loading, Portion }
import ./proofs/grain_order { kg_that_fits }
import ./proofs/soundness {
  are_at_gates, are_in_one_change, bin_takes_lift, books_balance, cargo_was_ordered, has_gained,
  is_sound, kg_to_load, layers_in, loads_only_bay, log_is_numbered,
}
import ./refusal { Refusal }

// A check of the machinery has failed, so the plant wasn't sound.
pub data Jam { broken_promise: Literal }

// How much of one delivery is on one truck is kept under the shipment's ticket and the delivery's.
pub type CargoKey = (Ticket, Ticket)
pub data CargoIndexes { delivery: store.Index<Ticket> }

pub CargoIndexes is store.Indexes<CargoKey, Layer> {
  fn add_keys(edit self, _key: CargoKey, layer: Layer) { @delivery.add(layer.grain.delivery) }
}

pub type Plant {
  pub readonly deliveries: store.Table<Ticket, Layer> = store.Table(),  // Each as it arrived.
  pub readonly pits: store.Table<PitId, Layer> = store.Table(),         // An empty pit has no row.
  pub readonly bins: store.Table<BinId, Bin> = store.Table(),
  pub readonly elevator: Elevator = Elevator(),
  pub readonly bay: Loading? = none,
  pub readonly shipments: store.Table<Ticket, Order> = store.Table(),
  pub readonly cargo: store.Table<CargoKey, Layer, store.InMemory, CargoIndexes> = store.Table(),
  // Each shipment's settings of the gates, numbered from 1.
  pub readonly gate_log: store.Table<(Ticket, Int), List<Portion>> = store.Table(),
  // The weight that FINISH gave, for each truck that was still loading then.
  pub readonly finishes: store.Table<Ticket, Size> = store.Table(),
}

pub Plant is store.Tables

pub Plant is saved_state.Stored {
  fn rules(before: Plant, after: Plant, edit tx: saved_state.Tx) {
    // Only these checks refuse a change, and each is proved below to pass on a sound plant.
    claim if audit.conserves_grain(before, after)
        and audit.keeps_history(before, after)
        and audit.fills_orders(before, after)
        and old tx.broken_rule is none {
      tx.broken_rule is none
    }

    conserved_grain = audit.conserves_grain(before, after)
    tx.guard_rule("every kilogram traces to its delivery", conserved_grain)
    kept_history = tx.keeps_rule("history is never rewritten", audit.keeps_history(before, after))
    proved require kept_history
    filled_orders = audit.fills_orders(before, after)
    tx.guard_rule("a truck leaves with what was ordered", filled_orders)

    // Only tests may skip this, as package.stet says.
    if not tx.skips_proof {
      proved require if is_sound(before) { is_sound(after) }
      proved require if is_sound(before) { soundness.keeps_jobs_apart(before, after) }
      proved require if is_sound(before) { conserved_grain }
      proved require if is_sound(before) { filled_orders }
    }
  }
}

pub const database = saved_state.Database<Plant>.new()

pub fn Plant.new() -> Plant { Plant {} }

// Every check of the machinery fails through here. A panic in a tick would end the whole server.
fn jam(broken_promise: Literal) -> never { fail Jam { broken_promise } }

// ## Bins

pub fn Plant.bin(self, id: BinId) -> Bin { @bins.get(id) else fail Refusal.missing }

pub fn Plant.build_bin(edit self, id: BinId, capacity: Capacity) {
  claim succeeds == ((old @bins).row(id) is none)
  claim if succeeds {
    @bins.row(id) is some(bin) and bin.capacity == capacity and bin.layers.size == 0
  }

  claim if is_sound(old self) { is_sound(self) }

  if @bins.has(id) { fail Refusal.exists }
  @bins.insert(id, Bin(capacity))
}

fn Plant.bin_to_edit(edit self, id: BinId) -> edit Bin fails Jam {
  edit bin = @bins.get_to_edit(id) else jam("a bin is never removed")
  bin
}

fn Plant.pour(edit self, id: BinId, poured: Layer) {
  claim @bins.differs_only_at(old @bins, id)
  claim if succeeds {
    (old @bins).row(id) is some(was)
      and @bins.row(id) is some(now)
      and now.is_after_pour(was, poured)
  }

  claim if succeeds { grain_order.has_landed(old @bins, @bins, id, poured) }
  claim if (old @bins).row(id) is some(was) and was.can_take(poured) { succeeds }

  edit bin = @bin_to_edit(id)
  if not bin.can_take(poured) { jam("a bin takes all that its lift was started for") }
  bin.pour(poured)
}

fn Plant.draw(edit self, id: BinId, wanted: Layer) {
  claim @bins.differs_only_at(old @bins, id)
  claim if succeeds {
    (old @bins).row(id) is some(was)
      and @bins.row(id) is some(now)
      and now.is_after_draw(was, wanted)
  }

  claim if succeeds { grain_order.has_left(old @bins, @bins, id, wanted) }
  claim if (old @bins).row(id) is some(was) and was.can_give(wanted) { succeeds }

  edit bin = @bin_to_edit(id)
  if not bin.can_give(wanted) { jam("a bin gives the layers that its job expects") }
  _ = bin.draw(wanted.kg)
  proof grain_order.taking_keeps_order(wanted, layers_in(old @bins, id), layers_in(@bins, id))
}
