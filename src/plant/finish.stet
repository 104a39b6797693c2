// Sending a truck off early, for FINISH.
part of plant

// Ends a shipment's loading as soon as its moisture limit allows. Returns the weight that the truck
// leaves with, or has left with.
pub fn Plant.finish_shipment(edit self, shipment: Ticket) -> Size {
  claim succeeds == (@shipments.row(shipment) is not none)
  claim if is_sound(old self) { is_sound(self) }

  // The reply is the weight that's due from now on, which a sound plant's truck leaves with.
  claim if succeeds and @shipments.row(shipment) is some(placed) {
    result == (@finishes.row(shipment) else placed.kg)
  }

  // No grain moves, and the lift and the spout are left alone.
  claim identical(self, Plant { ..old self, bay: @bay, gate_log: @gate_log, finishes: @finishes })
  claim every key: (Ticket, Int) {
    key.0 == shipment or @gate_log.row(key) == (old @gate_log).row(key)
  }

  // Nothing changes for a truck that has left, or for one that has had its FINISH.
  claim if old @bay?.shipment != shipment or (old @finishes).row(shipment) is not none {
    identical(self, old self)
  }

  // Otherwise it leaves at once if it's within its limit, and else takes no more than it needs to.
  claim if succeeds
      and old @bay is some(truck)
      and truck.shipment == shipment
      and (old @finishes).row(shipment) is none {
    @finishes.row(shipment) == result
      and if truck.loaded_water <= truck.loaded_kg * truck.target.moisture.units {
        @bay is none and result == truck.loaded_kg
      } else {
        truck.needs_at_least(result)
      }
  }

  order = @shipments.get(shipment) else fail Refusal.missing
  if @finishes.get(shipment) is some(kg) { return kg }
  loading = @bay else return order.kg
  if loading.shipment != shipment { return order.kg }

  rest = loading.cut_short()
  kg = rest?.target.kg else loading.loaded_kg
  @shorten_last_setting(loading, rest)
  @finishes.insert(shipment, kg)
  @bay = rest
  kg
}

// A setting is logged in full as it begins, so what will no longer pass has to be taken out.
fn Plant.shorten_last_setting(edit self, loading: Loading, rest: Loading?) {
  claim if log_is_numbered(old @gate_log) { log_is_numbered(@gate_log) }
  claim every other: (Ticket, Int) {
    other.0 == loading.shipment or @gate_log.row(other) == (old @gate_log).row(other)
  }

  key: (Ticket, Int) = (loading.shipment, @gate_log.count_under(loading.shipment))
  setting = @gate_log.get(key) else return  // The gates haven't opened yet.
  shortened = setting.filter_map(portion => {
    withheld = loading.share_of(portion.bin) - (rest?.share_of(portion.bin) else 0)
    if withheld == portion.layer.kg { return none }
    Portion { ..portion, layer: Layer { ..portion.layer, kg: portion.layer.kg - withheld } }
  })

  @gate_log.put(key, shortened)
}
