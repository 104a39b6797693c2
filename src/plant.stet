// The whole plant as it's saved, and the steps that involve more than one of its parts. Each step
// edits a draft, which is discarded if the step fails.
import server/saved_state
import server/store
import ./audit
import ./bins { Bin, BinId, Capacity }
import ./blend { Draw, Order, layers_from }
import ./elevator { Elevator, MoveKg, PitId }
import ./grain { Kg, Layer, Ticket, is_bottom_of, is_taken, kg_in }
import ./loading { Loading, Portion }
import ./proofs/grain_order { kg_that_fits, kilograms, kilograms_in }
import ./refusal { Refusal }
import ./proofs/soundness {
  are_at_gates, are_in_one_change, bin_takes_lift, books_balance, cargo_was_ordered, has_gained,
  is_sound, kg_to_load, layers_in, loads_only_bay, log_is_numbered,
}

// A check of the machinery has failed, so the plant wasn't sound.
pub data Jam { broken_promise: Literal }

pub type Machine = spout | lift | truck

// What a machine does between starting from rest and coming to rest again.
pub type Job = spout(number: Size) | lift(number: Size) | truck(shipment: Ticket)

// How much of one delivery is on one truck is kept under the shipment's ticket and the delivery's.
pub type CargoKey = (Ticket, Ticket)
pub data CargoIndexes { delivery: store.Index<Ticket> }

pub CargoIndexes is store.Indexes<CargoKey, Layer> {
  fn add_keys(edit self, _key: CargoKey, layer: Layer) { @delivery.add(layer.grain.delivery) }
}

pub type Plant {
  pub readonly deliveries: store.Table<Ticket, Layer> = store.Table(),  // Each as it arrived.
  pub readonly pits: store.Table<PitId, Layer> = store.Table(),         // An empty pit has no row.
  pub readonly bins: store.Table<BinId, Bin> = store.Table(),
  pub readonly elevator: Elevator = Elevator(),
  pub readonly bay: Loading? = none,
  pub readonly shipments: store.Table<Ticket, Order> = store.Table(),
  pub readonly cargo: store.Table<CargoKey, Layer, store.InMemory, CargoIndexes> = store.Table(),
  // Each shipment's settings of the gates, numbered from 1.
  pub readonly gate_log: store.Table<(Ticket, Int), List<Portion>> = store.Table(),
  // The weight that FINISH gave, for each truck that was still loading then.
  pub readonly finishes: store.Table<Ticket, Size> = store.Table(),
}

pub Plant is store.Tables

pub Plant is saved_state.Stored {
  fn rules(before: Plant, after: Plant, edit tx: saved_state.Tx) {
    // Only these checks refuse a change, and each is proved below to pass on a sound plant.
    claim if audit.conserves_grain(before, after)
        and audit.keeps_history(before, after)
        and audit.fills_orders(before, after)
        and old tx.broken_rule is none {
      tx.broken_rule is none
    }

    conserved_grain = audit.conserves_grain(before, after)
    tx.guard_rule("every kilogram traces to its delivery", conserved_grain)
    kept_history = tx.keeps_rule("history is never rewritten", audit.keeps_history(before, after))
    proved require kept_history
    filled_orders = audit.fills_orders(before, after)
    tx.guard_rule("a truck leaves with what was ordered", filled_orders)

    // Only tests may skip this, as package.stet says.
    if not tx.skips_proof {
      proved require if is_sound(before) { is_sound(after) }
      proved require if is_sound(before) { soundness.keeps_jobs_apart(before, after) }
      proved require if is_sound(before) { conserved_grain }
      proved require if is_sound(before) { filled_orders }
    }
  }
}

pub const database = saved_state.Database<Plant>.new()

pub fn Plant.new() -> Plant { Plant {} }

// ## Time

pub fn Plant.is_busy(self, machine: Machine) -> Bool {
  match machine {
    :spout => @elevator.motion is :turning(_)
    :lift => @elevator.is_flowing()
    :truck => @bay is not none
  }
}

pub fn Plant.job_of(self, machine: Machine) -> Job? {
  claim (result is not none) == @is_busy(machine)

  if not @is_busy(machine) { return none }
  match machine {
    :spout => :spout(@elevator.job_number)
    :lift => :lift(@elevator.job_number)
    :truck => :truck(try @bay?.shipment)
  }
}

pub fn Plant.is_doing(self, job: Job) -> Bool {
  @job_of(:spout) == job or @job_of(:lift) == job or @job_of(:truck) == job
}

// The clock ticks only while this is true.
pub fn Plant.has_busy_machine(self) -> Bool {
  claim result == (@elevator.motion is not :still or @bay is not none)

  Machine.all.any(machine => @is_busy(machine))
}

pub fn Plant.run_for(edit self, seconds: Int) {
  // A job that a caller was told OK for never jams, and nothing else here can panic, apart from the
  // store's own checks on the types of keys.
  claim if is_sound(old self) { succeeds }
  claim never panics except [store.Range.bounds, store.panic_key_has_wrong_type]
  claim terminates
  claim if succeeds { are_in_one_change(old self, self) }
  claim @elevator.has_no_new_job(old @elevator)
  claim if succeeds { loads_only_bay(old self, self) }
  claim if is_sound(old self) { is_sound(self) }
  claim identical(@finishes, old @finishes)

  // Loading always finishes.
  claim if is_sound(old self) and seconds >= kg_to_load(old self) { @bay is none }

  for second in 0..seconds {
    // Each second starts from a sound plant, and loads at least a kilogram of what's left.
    invariant if is_sound(old self) { is_sound(self) }
    invariant kg_to_load(self) <= max(kg_to_load(old self) - second, 0)

    @run_one_second()
  }
}

pub fn Plant.run_one_second(edit self) {
  claim if succeeds { are_in_one_change(old self, self) }
  claim @elevator.has_no_new_job(old @elevator)
  claim if succeeds { loads_only_bay(old self, self) }
  claim if succeeds { kg_to_load(self) <= max(kg_to_load(old self) - 1, 0) }
  claim if is_sound(old self) { is_sound(self) }
  claim if is_sound(old self) { succeeds }

  @run_elevator()
  @run_gates()
}

// Every check of the machinery fails through here. A panic in a tick would end the whole server.
fn jam(broken_promise: Literal) -> never { fail Jam { broken_promise } }

// ## Bins

pub fn Plant.bin(self, id: BinId) -> Bin { @bins.get(id) else fail Refusal.missing }

fn Plant.bin_to_edit(edit self, id: BinId) -> edit Bin fails Jam {
  edit bin = @bins.get_to_edit(id) else jam("a bin is never removed")
  bin
}

fn Plant.draw(edit self, id: BinId, wanted: Layer) {
  claim @bins.differs_only_at(old @bins, id)
  claim if succeeds {
    (old @bins).row(id) is some(was)
      and @bins.row(id) is some(now)
      and now.is_after_draw(was, wanted)
  }

  claim if succeeds {
    kilograms(layers_in(old @bins, id)) == kilograms_in(wanted) + kilograms(layers_in(@bins, id))
  }

  claim if (old @bins).row(id) is some(was) and was.can_give(wanted) { succeeds }

  edit bin = @bin_to_edit(id)
  if not bin.can_give(wanted) { jam("a bin gives the layers that its job expects") }
  _ = bin.draw(wanted.kg)
  proof grain_order.taking_keeps_order(wanted, layers_in(old @bins, id), layers_in(@bins, id))
}

pub fn Plant.build_bin(edit self, id: BinId, capacity: Capacity) {
  claim succeeds == ((old @bins).row(id) is none)
  claim if succeeds {
    @bins.row(id) is some(bin) and bin.capacity == capacity and bin.layers.size == 0
  }

  claim if is_sound(old self) { is_sound(self) }

  if @bins.has(id) { fail Refusal.exists }
  @bins.insert(id, Bin(capacity))
}

// ## Receiving and moving

pub fn Plant.receive(edit self, pit: PitId, load: Layer) {
  claim succeeds
    == ((old @deliveries).row(load.grain.delivery) is none and (old @pits).row(pit) is none)
  claim if succeeds {
    @deliveries.row(load.grain.delivery) == load and @pits.row(pit) == load
  }

  claim if is_sound(old self) { is_sound(self) }

  if @deliveries.has(load.grain.delivery) { fail Refusal.exists }
  if @pits.has(pit) { fail Refusal.pit_in_use }
  @deliveries.insert(load.grain.delivery, load)
  @pits.insert(pit, load)
}

pub fn Plant.aim(edit self, bin: BinId) {
  claim succeeds == (@bins.row(bin) is not none and old @elevator.motion is :still | :turning(_))
  claim if succeeds {
    @elevator.outlet == old @elevator.outlet
      and @elevator.motion == if bin == @elevator.outlet { :still } else { :turning(bin) }
  }

  claim if is_sound(old self) { is_sound(self) }

  if not @bins.has(bin) { fail Refusal.missing }
  @elevator.aim(bin)
}

// Returns how much will be lifted. Whatever doesn't fit in the bin stays in the pit.
pub fn Plant.start_lift(edit self, pit: PitId, id: BinId) -> Kg {
  // It's refused only for these reasons, and moves all that fits.
  claim succeeds
    == (old @elevator.motion is :still
      and old @elevator.outlet == id
      and @pits.row(pit) is some(tipped)
      and @bins.row(id) is some(target)
      and (every layer in target.layers { layer.grain.crop == tipped.grain.crop })
      and kg_in(target.layers) < target.capacity
      and target.layers.size < 1_000)
  claim if succeeds {
    @pits.row(pit) is some(tipped)
      and @bins.row(id) is some(target)
      and result == min(tipped.kg, target.capacity - kg_in(target.layers))
      and @elevator.motion is :lifting(run)
      and run.pit == pit
      and run.kg_to_scoop == result
  }

  claim if is_sound(old self) { is_sound(self) }

  load = @pits.get(pit) else fail Refusal.pit_empty
  bin = @bin(id)
  if not bin.accepts(load.grain.crop) { fail Refusal.other_crop }
  if bin.is_full() { fail Refusal.bin_full }
  kg = min(load.kg, bin.room())
  @elevator.start_lift(pit, Layer { ..load, kg }, id)
  kg
}

// Returns how much will be moved.
pub fn Plant.start_move(edit self, from: BinId, to: BinId, max_kg: MoveKg) -> MoveKg {
  // It's refused only for these reasons, and moves as much as it can, up to `max_kg`.
  claim succeeds
    == (old @elevator.motion is :still
      and old @elevator.outlet == to
      and @bins.row(from) is some(giver)
      and @bins.row(to) is some(taker)
      and giver.layers.size > 0
      and (every layer in taker.layers { layer.grain.crop == giver.layers[0].grain.crop })
      and (from == to or kg_in(taker.layers) < taker.capacity)
      and taker.layers.size < 1_000
      and (@bay is not some(truck) or layers_from(truck.draws, from).size == 0))
  claim if succeeds and @bins.row(from) is some(giver) and @bins.row(to) is some(taker) {
    result == min(max_kg, if from == to { kg_in(giver.layers) } else { kg_that_fits(giver, taker) })
  }

  claim if succeeds {
    @elevator.outlet == to
      and @elevator.motion is :moving(move)
      and move.from == from
      and move.kg_to_scoop == result
      and move.buckets.size == 0
  }

  claim if is_sound(old self) { is_sound(self) }

  (source, target) = (@bin(from), @bin(to))
  crop = source.crop() else fail Refusal.bin_empty
  if not target.accepts(crop) { fail Refusal.other_crop }
  if target.has_max_layers() { fail Refusal.bin_full }

  // Grain that goes back into its own bin has made its own room.
  room = if from == to { grain.weight(source.layers) } else { target.room_for(source.layers) }
  if room == 0 { fail Refusal.bin_full }
  if @bay is some(loading) and loading.uses_gate(from) { fail Refusal.gate_in_use }

  kg = min(max_kg, room)
  @elevator.start_move(from, to, kg)
  kg
}

pub fn Plant.stop_lift(edit self) {
  claim if @elevator.motion is :lifting(run) { run.kg_to_scoop == 0 }
  claim if old @elevator.motion is :moving(move) {
    @elevator.motion == :moving(elevator.Move { ..move, kg_to_scoop: 0 })
  }

  @elevator.stop_scooping()
}

fn Plant.run_elevator(edit self) {
  claim if is_sound(old self) { succeeds }
  claim if is_sound(old self) { is_sound(self) }
  claim if succeeds { grain_order.carries_in_order(old self, self) }

  proof soundness.top_layer_has_room(self)
  proof soundness.top_layer_takes_bucket(self)
  flow = @elevator.run_one_second(@layer_to_move()) else return
  if flow.poured is some(layer) { @pour(@elevator.outlet, layer) }
  spec filled = @bins
  prove every id: BinId {
    kilograms(layers_in(filled, id))
      == kilograms(layers_in(old @bins, id))
        + (if id == @elevator.outlet { kilograms_in(flow.poured) } else { [] })
  } by {
    cases id == @elevator.outlet
  }

  if flow.scooped is some(layer) {
    match flow.source {
      :pit(pit) => @scoop(pit, layer.kg)
      :bin(id) => @draw(id, layer)
    }
  }

  prove every id: BinId {
    (old @elevator).uses_gate(id) or is_bottom_of(layers_in(old @bins, id), layers_in(@bins, id))
  } by {
    cases id == @elevator.outlet
  }

  proof soundness.pouring_keeps_blend(old self, self)
  prove if is_sound(old self) { books_balance(self) } by { cases old @elevator.motion }
  prove if is_sound(old self) { bin_takes_lift(self) } by { cases old @elevator.motion }
  prove every id: BinId {
    kilograms(layers_in(filled, id))
      == (if flow.source == :bin(id) { kilograms_in(flow.scooped) } else { [] })
        + kilograms(layers_in(@bins, id))
  } by {
    cases flow.source == :bin(id)
  }

  prove if old @elevator.motion is :moving(move) {
    grain_order.has_carried(
      old self,
      self,
      move.from,
      kilograms_in(flow.scooped),
      kilograms_in(flow.poured),
    )
  }
}

fn Plant.layer_to_move(self) -> Layer? {
  :moving(move) = @elevator.motion else return none
  if move.kg_to_scoop == 0 { return none }
  lowest = @bins.read(move.from, bin => copy bin.layers.first()) else jam("a bin is never removed")
  lowest else jam("a bin isn't emptied before its move ends")
}

fn Plant.scoop(edit self, pit: PitId, kg: Kg) {
  load = @pits.get(pit) else jam("a pit isn't emptied before its run ends")
  if load.kg < kg { jam("a run scoops no more than its pit holds") }
  if load.kg == kg { @pits.remove(pit) } else { @pits.put(pit, Layer { ..load, kg: load.kg - kg }) }
}

fn Plant.pour(edit self, id: BinId, poured: Layer) {
  claim @bins.differs_only_at(old @bins, id)
  claim if succeeds {
    (old @bins).row(id) is some(was)
      and @bins.row(id) is some(now)
      and now.is_after_pour(was, poured)
  }

  claim if succeeds {
    kilograms(layers_in(@bins, id)) == kilograms(layers_in(old @bins, id)) + kilograms_in(poured)
  }

  claim if (old @bins).row(id) is some(was) and was.can_take(poured) { succeeds }

  edit bin = @bin_to_edit(id)
  if not bin.can_take(poured) { jam("a bin takes all that its lift was started for") }
  bin.pour(poured)
}

// ## Shipping

// Returns as much of each bin as the order could reach. If no bins are chosen, that's every bin
// that holds the crop, unless a move is using its gate or the truck in the bay will empty it.
pub fn Plant.stock_for(self, order: Order, chosen: [BinId]) -> List<Draw> {
  claim succeeds == every id in chosen {
    not @elevator.uses_gate(id)
      and @bins.row(id) is some(bin)
      and every layer in bin.layers { layer.grain.crop == order.crop }
  }

  claim if succeeds { blend.is_stock_for(result, order) }

  // With no truck in the bay, nothing that the order could use is left out.
  claim if succeeds and @bay is none {
    every row in @bins.entries() { @is_offered(row.0, row.1, result, order, chosen) }
  }

  claim if succeeds {
    every draw in result { chosen.size == 0 or chosen.has(draw.bin) }
  }

  // No blend counts on grain that a move may take.
  claim if succeeds and @elevator.motion is :moving(move) {
    every draw in result { draw.bin != move.from }
  }

  for id in chosen {
    if not @bin(id).accepts(order.crop) { fail Refusal.other_crop }
  }

  if chosen.any(id => @elevator.uses_gate(id)) { fail Refusal.gate_in_use }

  var stock = List<Draw>()
  rows = @bins.all().to_list()
  for at, (id, bin) in rows {
    invariant every draw in stock {
      any i in 0..at { rows[i].0 == draw.bin }
    }

    invariant if @bay is none {
      every i in 0..at { @is_offered(rows[i].0, rows[i].1, stock, order, chosen) }
    }

    if @elevator.uses_gate(id) { continue }
    if bin.crop() == order.crop and (chosen.is_empty() or chosen.has(id)) {
      layers = grain.bottom(@unpromised_layers(id, bin), order.kg)
      if not layers.is_empty() { stock.push(Draw { bin: id, layers }) }
    }
  }

  stock
}

// If the order may use this bin, the stock has all of it that the order could reach.
spec fn Plant.is_offered(
  self,
  id: BinId,
  bin: Bin,
  stock: [Draw],
  order: Order,
  chosen: [BinId],
) -> Bool {
  if bin.layers.size == 0 or bin.layers[0].grain.crop != order.crop { return true }
  if chosen.size > 0 and not chosen.has(id) { return true }
  if @elevator.motion is :moving(move) and move.from == id { return true }
  any draw in stock {
    draw.bin == id
      and is_bottom_of(draw.layers, bin.layers)
      and kg_in(draw.layers) == min(order.kg, kg_in(bin.layers))
  }
}

// What a bin will still hold once the truck in the bay has had its share.
fn Plant.unpromised_layers(self, id: BinId, take bin: Bin) -> List<Layer> {
  claim if @bay is none { result == old bin.layers }
  claim every layer in result { (old bin).crop() == layer.grain.crop }

  loading = @bay else return bin.layers
  promised = loading.draws.first_where(draw => draw.bin == id) else return bin.layers
  for layer in promised.layers { _ = bin.draw(layer.kg) }

  bin.layers
}

// The ticket is checked first, so that a retry is told it's a repeat even if the grain has gone.
pub fn Plant.stock_to_ship(self, shipment: Ticket, order: Order, chosen: [BinId]) -> List<Draw> {
  // An order is planned on every bin that it may use, and on no other.
  claim if succeeds {
    every row in @bins.entries() { @is_offered(row.0, row.1, result, order, chosen) }
  }

  claim if succeeds {
    every draw in result { chosen.size == 0 or chosen.has(draw.bin) }
  }

  @check_can_ship(shipment)
  @stock_for(order, chosen)
}

fn Plant.check_can_ship(self, shipment: Ticket) {
  if @shipments.has(shipment) { fail Refusal.exists }
  if @bay is not none { fail Refusal.bay_in_use }
}

// The blend was planned before this change began, so its layers may have left since. From here on
// they're safe, because no other job can use this truck's gates, and the lift only adds on top.
pub fn Plant.start_shipment(edit self, shipment: Ticket, order: Order, draws: List<Draw>) {
  proved require blend.fills(draws, order)
  claim succeeds
    == ((old @shipments).row(shipment) is none and old @bay is none and every draw in draws {
      not @elevator.uses_gate(draw.bin)
        and @bins.row(draw.bin) is some(bin)
        and is_bottom_of(draw.layers, bin.layers)
    })

  claim if succeeds {
    @shipments.row(shipment) == order
      and @bay is some(loading)
      and loading.shipment == shipment
      and loading.draws == draws
  }

  claim if is_sound(old self) { is_sound(self) }
  claim identical(@finishes, old @finishes)

  @check_can_ship(shipment)
  for draw in draws {
    in_bin = grain.bottom(@bin(draw.bin).layers, grain.weight(draw.layers))
    proof grain.weight_decides_bottom(in_bin, draw.layers, layers_in(@bins, draw.bin))
    if in_bin != draw.layers or @elevator.uses_gate(draw.bin) { fail Refusal.changed }
  }

  @bay = Loading.start(shipment, order, draws) else panic("a planned blend fills its order")
  @shipments.insert(shipment, order)
}

// Ends a shipment's loading as soon as its moisture limit allows. Returns the weight that the truck
// leaves with, or has left with.
pub fn Plant.finish_shipment(edit self, shipment: Ticket) -> Size {
  claim succeeds == (@shipments.row(shipment) is not none)
  claim if is_sound(old self) { is_sound(self) }

  // The reply is the weight that's due from now on, which a sound plant's truck leaves with.
  claim if succeeds and @shipments.row(shipment) is some(placed) {
    result == (@finishes.row(shipment) else placed.kg)
  }

  // No grain moves, and the lift and the spout are left alone.
  claim identical(self, Plant { ..old self, bay: @bay, gate_log: @gate_log, finishes: @finishes })
  claim every key: (Ticket, Int) {
    key.0 == shipment or @gate_log.row(key) == (old @gate_log).row(key)
  }

  // Nothing changes for a truck that has left, or for one that has had its FINISH.
  claim if old @bay?.shipment != shipment or (old @finishes).row(shipment) is not none {
    identical(self, old self)
  }

  // Otherwise it leaves at once if it's within its limit, and else takes no more than it needs to.
  claim if succeeds
      and old @bay is some(truck)
      and truck.shipment == shipment
      and (old @finishes).row(shipment) is none {
    @finishes.row(shipment) == result
      and if truck.loaded_water <= truck.loaded_kg * truck.target.moisture.units {
        @bay is none and result == truck.loaded_kg
      } else {
        truck.needs_at_least(result)
      }
  }

  order = @shipments.get(shipment) else fail Refusal.missing
  if @finishes.get(shipment) is some(kg) { return kg }
  loading = @bay else return order.kg
  if loading.shipment != shipment { return order.kg }

  rest = loading.cut_short()
  kg = rest?.target.kg else loading.loaded_kg
  @shorten_last_setting(loading, rest)
  @finishes.insert(shipment, kg)
  @bay = rest
  kg
}

// A setting is logged in full as it begins, so what will no longer pass has to be taken out.
fn Plant.shorten_last_setting(edit self, loading: Loading, rest: Loading?) {
  claim if log_is_numbered(old @gate_log) { log_is_numbered(@gate_log) }
  claim every other: (Ticket, Int) {
    other.0 == loading.shipment or @gate_log.row(other) == (old @gate_log).row(other)
  }

  key: (Ticket, Int) = (loading.shipment, @gate_log.count_under(loading.shipment))
  setting = @gate_log.get(key) else return  // The gates haven't opened yet.
  shortened = setting.filter_map(portion => {
    withheld = loading.share_of(portion.bin) - (rest?.share_of(portion.bin) else 0)
    if withheld == portion.layer.kg { return none }
    Portion { ..portion, layer: Layer { ..portion.layer, kg: portion.layer.kg - withheld } }
  })

  @gate_log.put(key, shortened)
}

// Returns one layer for each delivery.
pub fn Plant.cargo_of(self, shipment: Ticket) -> List<Layer> {
  claim kg_in(result) == soundness.kg_on(@cargo, shipment)
  claim grain.water_in(result) == soundness.water_on(@cargo, shipment)
  claim every layer in result {
    any key: CargoKey { key.0 == shipment and @cargo.row(key) == layer }
  }

  rows = @cargo.all().under(shipment).to_list()
  prove every row in rows { row.0.0 == shipment and @cargo.row(row.0) == row.1 }

  proof soundness.rows_add_up(@cargo, shipment, rows)
  rows.map(row => row.1)
}

fn Plant.run_gates(edit self) {
  claim if succeeds { are_in_one_change(old self, self) }
  claim if succeeds { loads_only_bay(old self, self) }
  claim if succeeds { kg_to_load(self) <= max(kg_to_load(old self) - 1, 0) }
  claim if is_sound(old self) { is_sound(self) }
  claim if is_sound(old self) { succeeds }

  // A truck never takes a move's grain.
  claim @elevator == old @elevator
  claim if is_sound(old self) and @elevator.motion is :moving(move) {
    layers_in(@bins, move.from) == layers_in(old @bins, move.from)
  }

  var loading = @bay.take() else return
  if loading.is_done() { jam("a full truck has left the bay") }
  if loading.adjust_gates() is some(setting) { @log_setting(loading.shipment, setting) }
  prove if is_sound(old self) { books_balance(self) and are_at_gates(loading.draws, @bins) }
  @run_belt(edit loading)
  if not loading.is_done() { @bay = loading }
}

fn Plant.log_setting(edit self, shipment: Ticket, take setting: List<Portion>) {
  claim if log_is_numbered(old @gate_log) { log_is_numbered(@gate_log) }
  claim if log_is_numbered(old @gate_log) { succeeds }

  key: (Ticket, Int) = (shipment, @gate_log.count_under(shipment) + 1)
  if @gate_log.has(key) { jam("a shipment's settings are numbered in turn") }
  @gate_log.insert(key, setting)
}

fn Plant.run_belt(edit self, edit loading: Loading) {
  claim if succeeds { are_in_one_change(old self, self) }
  claim if succeeds and books_balance(old self) { books_balance(self) }
  claim if succeeds and bin_takes_lift(old self) { bin_takes_lift(self) }
  claim if succeeds and are_at_gates(old loading.draws, old @bins) {
    are_at_gates(loading.draws, @bins)
  }

  // A bin that owes the truck nothing is left alone.
  claim every id: BinId {
    if succeeds and layers_from(old loading.draws, id).size == 0 {
      layers_from(loading.draws, id).size == 0 and layers_in(@bins, id) == layers_in(old @bins, id)
    }
  }

  claim loading.shipment == old loading.shipment and loading.target == old loading.target
  claim if succeeds {
    has_gained(
      old @cargo,
      @cargo,
      loading.shipment,
      loading.loaded_kg - old loading.loaded_kg,
      loading.loaded_water - old loading.loaded_water,
    )
  }

  claim if succeeds
      and cargo_was_ordered(old @cargo, @shipments)
      and @shipments.row(loading.shipment)?.crop == loading.target.crop {
    cargo_was_ordered(@cargo, @shipments)
  }

  claim if books_balance(old self) and are_at_gates(old loading.draws, old @bins) { succeeds }

  portions = loading.run_one_second()
  proof soundness.portions_are_at_gates(portions, old loading.draws, loading.draws, @bins)
  for at, portion in portions {
    invariant are_in_one_change(old self, self)
    invariant if books_balance(old self) { books_balance(self) }
    invariant if bin_takes_lift(old self) { bin_takes_lift(self) }
    invariant has_gained(
      old @cargo,
      @cargo,
      loading.shipment,
      portions[..at].sum(it => it.layer.kg),
      portions[..at].sum(it => it.layer.kg * it.layer.grain.moisture.units),
    )
    invariant if cargo_was_ordered(old @cargo, @shipments)
        and @shipments.row(loading.shipment)?.crop == loading.target.crop {
      cargo_was_ordered(@cargo, @shipments)
    }

    invariant every id: BinId {
      layers_from(old loading.draws, id).size > 0
        or layers_in(@bins, id) == layers_in(old @bins, id)
    }

    invariant if are_at_gates(old loading.draws, old @bins) {
      soundness.are_next_at_gates(portions[at..], loading.draws, @bins)
    }

    spec before = @bins
    @move_to_truck(loading.shipment, portion)
    proof soundness.next_portions_follow(portions[at..], loading.draws, before, @bins)
  }
}

fn Plant.move_to_truck(edit self, shipment: Ticket, portion: Portion) {
  claim if succeeds and books_balance(old self) { books_balance(self) }
  claim if succeeds and bin_takes_lift(old self) { bin_takes_lift(self) }
  claim if succeeds {
    is_taken(portion.layer, layers_in(old @bins, portion.bin), layers_in(@bins, portion.bin))
  }

  claim @bins.differs_only_at(old @bins, portion.bin)
  claim if succeeds {
    has_gained(
      old @cargo,
      @cargo,
      shipment,
      portion.layer.kg,
      portion.layer.kg * portion.layer.grain.moisture.units,
    )
  }

  claim if succeeds
      and cargo_was_ordered(old @cargo, @shipments)
      and @shipments.row(shipment)?.crop == portion.layer.grain.crop {
    cargo_was_ordered(@cargo, @shipments)
  }

  claim if books_balance(old self)
      and is_bottom_of([portion.layer], layers_in(old @bins, portion.bin)) {
    succeeds
  }

  key: CargoKey = (shipment, portion.layer.grain.delivery)
  proof soundness.cargo_matches_bin(self, portion.bin, key)
  @draw(portion.bin, portion.layer)
  @add_cargo(key, portion.layer)
}

fn Plant.add_cargo(edit self, key: CargoKey, added: Layer) {
  claim if succeeds {
    has_gained(old @cargo, @cargo, key.0, added.kg, added.kg * added.grain.moisture.units)
  }

  loaded = @cargo.get(key) else return @cargo.put(key, added)
  if loaded.grain != added.grain { jam("all of a delivery's grain is alike") }
  kg = Kg.of(loaded.kg + added.kg) else jam("a delivery is one truckload")
  @cargo.put(key, Layer { ..added, kg })
}
