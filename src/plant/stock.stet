// Which grain an order may draw on.
part of plant

// Returns as much of each bin as the order could reach. If no bins are chosen, that's every bin
// that holds the crop, unless a move is using its gate or the truck in the bay will empty it.
pub fn Plant.stock_for(self, order: Order, chosen: [BinId]) -> List<Draw> {
  claim succeeds == every id in chosen {
    not @elevator.uses_gate(id)
      and @bins.row(id) is some(bin)
      and every layer in bin.layers { layer.grain.crop == order.crop }
  }

  claim if succeeds { blend.is_stock_for(result, order) }

  // With no truck in the bay, nothing that the order could use is left out.
  claim if succeeds and @bay is none {
    every row in @bins.entries() { @is_offered(row.0, row.1, result, order, chosen) }
  }

  claim if succeeds {
    every draw in result { chosen.size == 0 or chosen.has(draw.bin) }
  }

  // No blend counts on grain that a move may take.
  claim if succeeds and @elevator.motion is :moving(move) {
    every draw in result { draw.bin != move.from }
  }

  for id in chosen {
    if not @bin(id).accepts(order.crop) { fail Refusal.other_crop }
  }

  if chosen.any(id => @elevator.uses_gate(id)) { fail Refusal.gate_in_use }

  var stock = List<Draw>()
  rows = @bins.all().to_list()
  for at, (id, bin) in rows {
    invariant every draw in stock {
      any i in 0..at { rows[i].0 == draw.bin }
    }

    invariant if @bay is none {
      every i in 0..at { @is_offered(rows[i].0, rows[i].1, stock, order, chosen) }
    }

    if @elevator.uses_gate(id) { continue }
    if bin.crop() == order.crop and (chosen.is_empty() or chosen.has(id)) {
      layers = grain.bottom(@unpromised_layers(id, bin), order.kg)
      if not layers.is_empty() { stock.push(Draw { bin: id, layers }) }
    }
  }

  stock
}

// If the order may use this bin, the stock has all of it that the order could reach.
spec fn Plant.is_offered(
  self,
  id: BinId,
  bin: Bin,
  stock: [Draw],
  order: Order,
  chosen: [BinId],
) -> Bool {
  if bin.layers.size == 0 or bin.layers[0].grain.crop != order.crop { return true }
  if chosen.size > 0 and not chosen.has(id) { return true }
  if @elevator.motion is :moving(move) and move.from == id { return true }
  any draw in stock {
    draw.bin == id
      and is_bottom_of(draw.layers, bin.layers)
      and kg_in(draw.layers) == min(order.kg, kg_in(bin.layers))
  }
}

// What a bin will still hold once the truck in the bay has had its share.
fn Plant.unpromised_layers(self, id: BinId, take bin: Bin) -> List<Layer> {
  claim if @bay is none { result == old bin.layers }
  claim every layer in result { (old bin).crop() == layer.grain.crop }

  loading = @bay else return bin.layers
  promised = loading.draws.first_where(draw => draw.bin == id) else return bin.layers
  for layer in promised.layers { _ = bin.draw(layer.kg) }

  bin.layers
}
