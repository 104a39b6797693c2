// Bringing a truck into the bay, and reading what it has on it.
part of plant

// The ticket is checked first, so that a retry is told it's a repeat even if the grain has gone.
pub fn Plant.stock_to_ship(self, shipment: Ticket, order: Order, chosen: [BinId]) -> List<Draw> {
  // An order is planned on every bin that it may use, and on no other.
  claim if succeeds {
    every row in @bins.entries() { @is_offered(row.0, row.1, result, order, chosen) }
  }

  claim if succeeds {
    every draw in result { chosen.size == 0 or chosen.has(draw.bin) }
  }

  @check_can_ship(shipment)
  @stock_for(order, chosen)
}

fn Plant.check_can_ship(self, shipment: Ticket) {
  if @shipments.has(shipment) { fail Refusal.exists }
  if @bay is not none { fail Refusal.bay_in_use }
}

// The blend was planned before this change began, so its layers may have left since. From here on
// they're safe, because no other job can use this truck's gates, and the lift only adds on top.
pub fn Plant.start_shipment(edit self, shipment: Ticket, order: Order, draws: List<Draw>) {
  proved require blend.fills(draws, order)
  claim succeeds
    == ((old @shipments).row(shipment) is none and old @bay is none and every draw in draws {
      not @elevator.uses_gate(draw.bin)
        and @bins.row(draw.bin) is some(bin)
        and is_bottom_of(draw.layers, bin.layers)
    })

  claim if succeeds {
    @shipments.row(shipment) == order
      and @bay is some(loading)
      and loading.shipment == shipment
      and loading.draws == draws
  }

  claim if is_sound(old self) { is_sound(self) }
  claim identical(@finishes, old @finishes)

  @check_can_ship(shipment)
  for draw in draws {
    in_bin = grain.bottom(@bin(draw.bin).layers, grain.weight(draw.layers))
    proof grain.weight_decides_bottom(in_bin, draw.layers, layers_in(@bins, draw.bin))
    if in_bin != draw.layers or @elevator.uses_gate(draw.bin) { fail Refusal.changed }
  }

  @bay = Loading.start(shipment, order, draws) else panic("a planned blend fills its order")
  @shipments.insert(shipment, order)
}

// Returns one layer for each delivery.
pub fn Plant.cargo_of(self, shipment: Ticket) -> List<Layer> {
  claim kg_in(result) == soundness.kg_on(@cargo, shipment)
  claim grain.water_in(result) == soundness.water_on(@cargo, shipment)
  claim every layer in result {
    any key: CargoKey { key.0 == shipment and @cargo.row(key) == layer }
  }

  rows = @cargo.all().under(shipment).to_list()
  prove every row in rows { row.0.0 == shipment and @cargo.row(row.0) == row.1 }

  proof soundness.rows_add_up(@cargo, shipment, rows)
  rows.map(row => row.1)
}
