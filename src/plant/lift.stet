// The pits, the spout and the lift, which carries grain from a pit for LIFT, or a bin for MOVE.
part of plant

pub fn Plant.receive(edit self, pit: PitId, load: Layer) {
  claim succeeds
    == ((old @deliveries).row(load.grain.delivery) is none and (old @pits).row(pit) is none)
  claim if succeeds {
    @deliveries.row(load.grain.delivery) == load and @pits.row(pit) == load
  }

  claim if is_sound(old self) { is_sound(self) }

  if @deliveries.has(load.grain.delivery) { fail Refusal.exists }
  if @pits.has(pit) { fail Refusal.pit_in_use }
  @deliveries.insert(load.grain.delivery, load)
  @pits.insert(pit, load)
}

pub fn Plant.aim(edit self, bin: BinId) {
  claim succeeds == (@bins.row(bin) is not none and old @elevator.motion is :still | :turning(_))
  claim if succeeds {
    @elevator.outlet == old @elevator.outlet
      and @elevator.motion == if bin == @elevator.outlet { :still } else { :turning(bin) }
  }

  claim if is_sound(old self) { is_sound(self) }

  if not @bins.has(bin) { fail Refusal.missing }
  @elevator.aim(bin)
}

// Returns how much will be lifted. Whatever doesn't fit in the bin stays in the pit.
pub fn Plant.start_lift(edit self, pit: PitId, id: BinId) -> Kg {
  // It's refused only for these reasons, and moves all that fits.
  claim succeeds
    == (old @elevator.motion is :still
      and old @elevator.outlet == id
      and @pits.row(pit) is some(tipped)
      and @bins.row(id) is some(target)
      and (every layer in target.layers { layer.grain.crop == tipped.grain.crop })
      and kg_in(target.layers) < target.capacity
      and target.layers.size < 1_000)
  claim if succeeds {
    @pits.row(pit) is some(tipped)
      and @bins.row(id) is some(target)
      and result == min(tipped.kg, target.capacity - kg_in(target.layers))
      and @elevator.motion is :lifting(run)
      and run.pit == pit
      and run.kg_to_scoop == result
  }

  claim if is_sound(old self) { is_sound(self) }

  load = @pits.get(pit) else fail Refusal.pit_empty
  bin = @bin(id)
  if not bin.accepts(load.grain.crop) { fail Refusal.other_crop }
  if bin.is_full() { fail Refusal.bin_full }
  kg = min(load.kg, bin.room())
  @elevator.start_lift(pit, Layer { ..load, kg }, id)
  kg
}

// Returns how much will be moved.
pub fn Plant.start_move(edit self, from: BinId, to: BinId, max_kg: MoveKg) -> MoveKg {
  // It's refused only for these reasons, and moves as much as it can, up to `max_kg`.
  claim succeeds
    == (old @elevator.motion is :still
      and old @elevator.outlet == to
      and @bins.row(from) is some(giver)
      and @bins.row(to) is some(taker)
      and giver.layers.size > 0
      and (every layer in taker.layers { layer.grain.crop == giver.layers[0].grain.crop })
      and (from == to or kg_in(taker.layers) < taker.capacity)
      and taker.layers.size < 1_000
      and (@bay is not some(truck) or layers_from(truck.draws, from).size == 0))
  claim if succeeds and @bins.row(from) is some(giver) and @bins.row(to) is some(taker) {
    result == min(max_kg, if from == to { kg_in(giver.layers) } else { kg_that_fits(giver, taker) })
  }

  claim if succeeds {
    @elevator.outlet == to
      and @elevator.motion is :moving(move)
      and move.from == from
      and move.kg_to_scoop == result
      and move.buckets.size == 0
  }

  claim if is_sound(old self) { is_sound(self) }

  (source, target) = (@bin(from), @bin(to))
  crop = source.crop() else fail Refusal.bin_empty
  if not target.accepts(crop) { fail Refusal.other_crop }
  if target.has_max_layers() { fail Refusal.bin_full }

  // Grain that goes back into its own bin has made its own room.
  room = if from == to { grain.weight(source.layers) } else { target.room_for(source.layers) }
  if room == 0 { fail Refusal.bin_full }
  if @bay is some(loading) and loading.uses_gate(from) { fail Refusal.gate_in_use }

  kg = min(max_kg, room)
  @elevator.start_move(from, to, kg)
  kg
}

pub fn Plant.stop_lift(edit self) {
  claim if @elevator.motion is :lifting(run) { run.kg_to_scoop == 0 }
  claim if old @elevator.motion is :moving(move) {
    @elevator.motion == :moving(elevator.Move { ..move, kg_to_scoop: 0 })
  }

  @elevator.stop_scooping()
}

// ## One second

// The buckets move up. What reaches the top is poured, and the bucket at the foot is filled.
fn Plant.run_elevator(edit self) {
  claim if is_sound(old self) { succeeds }
  claim if is_sound(old self) { is_sound(self) }
  claim if succeeds { grain_order.carries_in_order(old self, self) }

  proof soundness.top_layer_has_room(self)
  proof soundness.top_layer_takes_bucket(self)

  flow = @elevator.run_one_second(@layer_to_move()) else return
  if flow.poured is some(layer) { @pour(@elevator.outlet, layer) }
  if flow.scooped is some(layer) {
    match flow.source {
      :pit(pit) => @scoop(pit, layer.kg)
      :bin(id) => @draw(id, layer)
    }
  }

  proof soundness.pouring_keeps_blend(old self, self)
  prove if is_sound(old self) { books_balance(self) }
  prove if is_sound(old self) { bin_takes_lift(self) } by { cases old @elevator.motion }
  prove grain_order.has_carried(old self, self, flow.scooped, flow.poured)
}

fn Plant.layer_to_move(self) -> Layer? {
  :moving(move) = @elevator.motion else return none
  if move.kg_to_scoop == 0 { return none }
  lowest = @bins.read(move.from, bin => copy bin.layers.first()) else jam("a bin is never removed")
  lowest else jam("a bin isn't emptied before its move ends")
}

fn Plant.scoop(edit self, pit: PitId, kg: Kg) {
  load = @pits.get(pit) else jam("a pit isn't emptied before its run ends")
  if load.kg < kg { jam("a run scoops no more than its pit holds") }
  if load.kg == kg { @pits.remove(pit) } else { @pits.put(pit, Layer { ..load, kg: load.kg - kg }) }
}
