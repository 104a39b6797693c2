// The replies to requests that only read.
import ./bins { Bin, BinId }
import ./blend { Draw }
import ./elevator { Elevator }
import ./grain { Layer, Ticket }
import ./plant { Plant }
import ./protocol { Query }
import ./refusal { Refusal }

pub fn answer(plant: Plant, query: Query) -> Text {
  match query {
    :status =>
      listing([describe_spout(plant.elevator), describe_lift(plant.elevator), describe_bay(plant)])
    :bins => listing(plant.bins.all().to_list().map(((id, bin)) => describe_bin(id, bin)))
    :bin(id) => listing(plant.bin(id).layers.map(layer => "layer {describe_layer(layer)}"))
    :pits =>
      listing(plant.pits.all().to_list().map(((id, load)) => "pit {id} {describe_layer(load)}"))
    :shipment(ticket) => report_shipment(plant, ticket)
    :gates(ticket) => report_gates(plant, ticket)
    :delivery(ticket) => trace_delivery(plant, ticket)
  }
}

pub fn describe_blend(draws: [Draw]) -> Text {
  var lines: List<Text> = ["blend {describe_mix(blend.all_layers(draws))}"]
  for draw in draws { lines.push("bin {draw.bin} {describe_mix(draw.layers)}") }

  listing(lines)
}

fn listing(lines: [Text]) -> Text {
  var reply = "OK {lines.size}"
  for line in lines { reply.add("\n{line}") }

  reply
}

// Sums up some layers of one crop.
fn describe_mix(layers: [Layer]) -> Text {
  first = layers.first() else return "kg=0"
  quality = "moisture={grain.moisture(layers)} damage={grain.damage(layers)}"
  "crop={first.grain.crop} kg={grain.weight(layers)} {quality}"
}

fn describe_layer(layer: Layer) -> Text {
  "delivery={layer.grain.delivery} {describe_mix([layer])}"
}

fn describe_bin(id: BinId, bin: Bin) -> Text {
  "bin {id} capacity={bin.capacity} {describe_mix(bin.layers)}"
}

fn describe_spout(elevator: Elevator) -> Text {
  :turning(to) = elevator.motion else return "spout still at={elevator.outlet}"
  "spout turning at={elevator.outlet} to={to}"
}

fn describe_lift(elevator: Elevator) -> Text {
  (job, kg_to_scoop) = match elevator.motion {
    :still | :turning(_) => return "lift still"
    :lifting(run) => ("running pit={run.pit} delivery={run.grain.delivery}", run.kg_to_scoop)
    :moving(move) => ("moving from={move.from} to={elevator.outlet}", move.kg_to_scoop)
  }

  "lift {job} to_scoop={kg_to_scoop} in_buckets={elevator.kg_in_lift()}"
}

fn describe_bay(plant: Plant) -> Text {
  loading = plant.bay else return "truck none"
  "truck loading shipment={loading.shipment} kg={loading.loaded_kg} of={loading.target.kg}"
}

fn report_shipment(plant: Plant, shipment: Ticket) -> Text {
  order = plant.shipments.get(shipment) else fail Refusal.missing
  stage = if plant.bay?.shipment == shipment { "loading" } else { "loaded" }
  cargo = plant.cargo_of(shipment)
  heading: List<Text> = [
    "order crop={order.crop} kg={order.kg} moisture={order.moisture}",
    "{stage} {describe_mix(cargo)}",
  ]

  listing(heading + cargo.map(layer => "from {describe_layer(layer)}"))
}

fn report_gates(plant: Plant, shipment: Ticket) -> Text {
  if not plant.shipments.has(shipment) { fail Refusal.missing }
  var lines = List<Text>()
  for row in plant.gate_log.all().under(shipment) {
    portions = row.value()
    stream = describe_mix(portions.map(it => it.layer))
    gates = portions.map(it => "{it.bin}:{it.layer.kg}").join(",")
    lines.push("setting {row.key().1} {stream} gates={gates}")
  }

  listing(lines)
}

// Says where every kilogram of a delivery is now.
fn trace_delivery(plant: Plant, delivery: Ticket) -> Text {
  received = plant.deliveries.get(delivery) else fail Refusal.missing
  var lines: List<Text> = ["received {describe_mix([received])}"]
  for (id, load) in plant.pits.all().to_list() {
    if load.grain.delivery == delivery { lines.push("pit {id} kg={load.kg}") }
  }

  riding = plant.elevator.grain_in_lift()
  in_lift = riding.filter(it => it.grain.delivery == delivery).sum(it => it.kg)
  if in_lift > 0 { lines.push("lift kg={in_lift}") }

  for (id, bin) in plant.bins.all().to_list() {
    kg = share_of(bin.layers, delivery)
    if kg > 0 { lines.push("bin {id} kg={kg}") }
  }

  for row in plant.cargo.all_with_key(it => it.delivery, delivery) {
    lines.push("shipment {row.key().0} kg={row.value().kg}")
  }

  listing(lines)
}

fn share_of(layers: [Layer], delivery: Ticket) -> Int {
  grain.weight(layers.filter(layer => layer.grain.delivery == delivery))
}
