// One second of loading: the gates are set, and the belt carries what they pass to the truck.
part of plant

fn Plant.run_gates(edit self) {
  claim if succeeds { are_in_one_change(old self, self) }
  claim if succeeds { loads_only_bay(old self, self) }
  claim if succeeds { kg_to_load(self) <= max(kg_to_load(old self) - 1, 0) }
  claim if is_sound(old self) { is_sound(self) }
  claim if is_sound(old self) { succeeds }

  // A truck never takes a move's grain.
  claim @elevator == old @elevator
  claim if is_sound(old self) and @elevator.motion is :moving(move) {
    layers_in(@bins, move.from) == layers_in(old @bins, move.from)
  }

  var loading = @bay.take() else return
  if loading.is_done() { jam("a full truck has left the bay") }
  if loading.adjust_gates() is some(setting) { @log_setting(loading.shipment, setting) }
  prove if is_sound(old self) { books_balance(self) and are_at_gates(loading.draws, @bins) }
  @run_belt(edit loading)
  if not loading.is_done() { @bay = loading }
}

fn Plant.log_setting(edit self, shipment: Ticket, take setting: List<Portion>) {
  claim if log_is_numbered(old @gate_log) { log_is_numbered(@gate_log) }
  claim if log_is_numbered(old @gate_log) { succeeds }

  key: (Ticket, Int) = (shipment, @gate_log.count_under(shipment) + 1)
  if @gate_log.has(key) { jam("a shipment's settings are numbered in turn") }
  @gate_log.insert(key, setting)
}

fn Plant.run_belt(edit self, edit loading: Loading) {
  claim if succeeds { are_in_one_change(old self, self) }
  claim if succeeds and books_balance(old self) { books_balance(self) }
  claim if succeeds and bin_takes_lift(old self) { bin_takes_lift(self) }
  claim if succeeds and are_at_gates(old loading.draws, old @bins) {
    are_at_gates(loading.draws, @bins)
  }

  // A bin that owes the truck nothing is left alone.
  claim every id: BinId {
    if succeeds and layers_from(old loading.draws, id).size == 0 {
      layers_from(loading.draws, id).size == 0 and layers_in(@bins, id) == layers_in(old @bins, id)
    }
  }

  claim loading.shipment == old loading.shipment and loading.target == old loading.target
  claim if succeeds {
    has_gained(
      old @cargo,
      @cargo,
      loading.shipment,
      loading.loaded_kg - old loading.loaded_kg,
      loading.loaded_water - old loading.loaded_water,
    )
  }

  claim if succeeds
      and cargo_was_ordered(old @cargo, @shipments)
      and @shipments.row(loading.shipment)?.crop == loading.target.crop {
    cargo_was_ordered(@cargo, @shipments)
  }

  claim if books_balance(old self) and are_at_gates(old loading.draws, old @bins) { succeeds }

  portions = loading.run_one_second()
  proof soundness.portions_are_at_gates(portions, old loading.draws, loading.draws, @bins)
  for at, portion in portions {
    invariant are_in_one_change(old self, self)
    invariant if books_balance(old self) { books_balance(self) }
    invariant if bin_takes_lift(old self) { bin_takes_lift(self) }
    invariant has_gained(
      old @cargo,
      @cargo,
      loading.shipment,
      portions[..at].sum(it => it.layer.kg),
      portions[..at].sum(it => it.layer.kg * it.layer.grain.moisture.units),
    )
    invariant if cargo_was_ordered(old @cargo, @shipments)
        and @shipments.row(loading.shipment)?.crop == loading.target.crop {
      cargo_was_ordered(@cargo, @shipments)
    }

    invariant every id: BinId {
      layers_from(old loading.draws, id).size > 0
        or layers_in(@bins, id) == layers_in(old @bins, id)
    }

    invariant if are_at_gates(old loading.draws, old @bins) {
      soundness.are_next_at_gates(portions[at..], loading.draws, @bins)
    }

    spec before = @bins
    @move_to_truck(loading.shipment, portion)
    proof soundness.next_portions_follow(portions[at..], loading.draws, before, @bins)
  }
}

fn Plant.move_to_truck(edit self, shipment: Ticket, portion: Portion) {
  claim if succeeds and books_balance(old self) { books_balance(self) }
  claim if succeeds and bin_takes_lift(old self) { bin_takes_lift(self) }
  claim if succeeds {
    is_taken(portion.layer, layers_in(old @bins, portion.bin), layers_in(@bins, portion.bin))
  }

  claim @bins.differs_only_at(old @bins, portion.bin)
  claim if succeeds {
    has_gained(
      old @cargo,
      @cargo,
      shipment,
      portion.layer.kg,
      portion.layer.kg * portion.layer.grain.moisture.units,
    )
  }

  claim if succeeds
      and cargo_was_ordered(old @cargo, @shipments)
      and @shipments.row(shipment)?.crop == portion.layer.grain.crop {
    cargo_was_ordered(@cargo, @shipments)
  }

  claim if books_balance(old self)
      and is_bottom_of([portion.layer], layers_in(old @bins, portion.bin)) {
    succeeds
  }

  key: CargoKey = (shipment, portion.layer.grain.delivery)
  proof soundness.cargo_matches_bin(self, portion.bin, key)
  @draw(portion.bin, portion.layer)
  @add_cargo(key, portion.layer)
}

fn Plant.add_cargo(edit self, key: CargoKey, added: Layer) {
  claim if succeeds {
    has_gained(old @cargo, @cargo, key.0, added.kg, added.kg * added.grain.moisture.units)
  }

  loaded = @cargo.get(key) else return @cargo.put(key, added)
  if loaded.grain != added.grain { jam("all of a delivery's grain is alike") }
  kg = Kg.of(loaded.kg + added.kg) else jam("a delivery is one truckload")
  @cargo.put(key, Layer { ..added, kg })
}
