// These tests send lines to a plant, with no network, disk or clock.
import random
import ./audit
import ./blend { TooWet }
import ./grain { Layer }
import ./plant { Jam }
import ./refusal { Refusal }
import ./reports
import ./samples

// ## Helpers that several sections use

// Returns the reply, or just the name of a refusal. As in the store, a refused edit is discarded.
fn Plant.send(edit self, line: Str) -> Text {
  var draft = copy self
  reply = match protocol.parse(line) {
    :query(query) => reports.answer(draft, query)
    :command(command) => run(edit draft, command)
    :quote(order, chosen) =>
      reports.describe_blend(blend.plan(draft.stock_for(order, chosen), order))
    :ship(shipment, order, chosen) => {
      draws = blend.plan(draft.stock_to_ship(shipment, order, chosen), order)
      draft.start_shipment(shipment, order, draws)
      "OK"
    }
    :wait(machine) => {
      while draft.is_busy(machine) { draft.run_one_second() }
      "OK"
    }
  } catch e {
    return match e {
      Refusal(reason) => reason.name
      TooWet(_) => "too_wet"
      Jam(jam) => panic("{jam.broken_promise}")
    }
  }

  self = draft
  reply
}

fn Plant.rest_spout_over(edit self, bin: Int) {
  expect @send("AIM {bin}") == "OK" and @send("WAIT spout") == "OK"
}

// Takes a delivery through pit 1 into a bin. `load` is its crop, weight, moisture and damage.
fn Plant.store(edit self, bin: Int, ticket: Str, load: Str) {
  expect @send("RECEIVE {ticket} 1 {load}") == "OK"
  @rest_spout_over(bin)
  expect @send("LIFT 1 {bin}").starts_with("OK") and @send("WAIT lift") == "OK"
}

fn Plant.load_for(edit self, request: Str, seconds: Int) {
  expect @send(request) == "OK"
  @run_for(seconds)
}

fn Plant.seconds_to_rest(edit self) -> Int {
  var seconds = 0
  while @has_busy_machine() {
    @run_one_second()
    seconds += 1
  }

  seconds
}

// The tickets and weights that BIN lists.
fn Plant.stack(edit self, bin: Int) -> Text {
  reply = @send("BIN {bin}")
  reply.words().filter_map(it => it.strip_prefix("delivery=") else it.strip_prefix("kg=")).join(" ")
}

// The weight on each line of a listing.
fn weights_in(reply: Str) -> List<Int> {
  reply.words().filter_map(word => word.strip_prefix("kg=")?.to_int())
}

fn plant_after(lines: [Str]) -> Plant {
  var plant = Plant()
  for line in lines { expect plant.send(line).starts_with("OK") }

  plant
}

fn stocked_plant() -> Plant {
  var plant = plant_after(["BUILD 1 50000", "BUILD 2 50000", "BUILD 3 50000", "BUILD 4 50000"])
  plant.store(1, "dry", "corn 3000 12 1")
  plant.store(1, "fair", "corn 9000 13 2")
  plant.store(2, "wet", "corn 9000 18 6")
  plant.store(3, "wheat", "wheat 9000 9 0")
  plant
}

// Bin 1 has wet corn under dry corn, and the spout is over bin 2, which is empty.
fn plant_with_covered_gate(first_capacity: Int = 50_000, second_capacity: Int = 50_000) -> Plant {
  var plant = plant_after(["BUILD 1 {first_capacity}", "BUILD 2 {second_capacity}"])
  plant.store(1, "a", "corn 6000 18 4")
  plant.store(1, "b", "corn 9000 13 1")
  plant.rest_spout_over(2)
  plant
}

// ## Requests, the spout and the lift

test "a malformed request is told why" {
  var plant = Plant()
  for (line, refusal) in [
    ("", "unknown"),
    ("build 1 5", "unknown"),
    ("BUILD 1", "args"),
    ("BUILD 0 5", "bad"),
    ("BUILD 25 5", "bad"),
    ("BUILD 1 0", "bad"),
    ("BUILD 1 99999999999999999999", "bad"),
    ("WAIT belt", "bad"),
    ("MOVE 1 2 5 5", "args"),
    ("MOVE 0 2 5", "bad"),
    ("MOVE 1 25 5", "bad"),
    ("MOVE 1 2 1000000001", "bad"),
    ("QUOTE corn 0 14", "bad"),
    ("SHIP t corn 100001 14", "bad"),
    ("SHIP t corn 10 14 25", "bad"),
    ("SHIP t corn 10", "args"),
    ("RECEIVE a 5 corn 10 14 0", "bad"),
    ("RECEIVE a 1 Corn 10 14 0", "bad"),
    ("RECEIVE é 1 corn 10 14 0", "bad"),
    ("RECEIVE a 1 corn 0 14 0", "bad"),
    ("RECEIVE a 1 corn 100001 14 0", "bad"),
    ("RECEIVE a 1 corn 10 14.001 0", "bad"),
    ("RECEIVE a 1 corn 10 -1 0", "bad"),
    ("RECEIVE a 1 corn 10 14 100.01", "bad"),
  ] {
    expect plant.send(line) == refusal
  }
}

test "a pit holds one delivery, and a ticket is used once" {
  var plant = plant_after(["RECEIVE a 2 corn 9000 15.5 1.25"])
  expect plant.send("RECEIVE b 2 corn 10 14 0") == "pit_in_use"
  expect plant.send("RECEIVE a 1 corn 10 14 0") == "exists"
  expect plant.send("RECEIVE a 2 corn 9000 15.5 1.25") == "exists"
  expect plant.send("PITS") == "OK 1\npit 2 delivery=a crop=corn kg=9000 moisture=15.50 damage=1.25"
}

test "the spout turns the shorter way, and can be sent elsewhere as it goes" {
  var plant = plant_after(["BUILD 2 100", "BUILD 20 100", "AIM 20"])
  plant.run_for(2)
  expect plant.send("STATUS").lines()[1] == "spout turning at=23 to=20"
  expect plant.send("AIM 3") == "missing"
  expect plant.send("AIM 2") == "OK"
  plant.run_for(3)
  expect plant.send("STATUS").lines()[1] == "spout still at=2"
}

test "to reach the opposite outlet, the spout turns toward the higher numbers" {
  var plant = plant_after(["BUILD 1 50000", "BUILD 13 50000", "AIM 13"])
  plant.run_for(2)
  expect plant.send("STATUS").lines()[1] == "spout turning at=3 to=13"
  expect plant.send("WAIT spout") == "OK" and plant.send("AIM 1") == "OK"
  plant.run_for(2)
  expect plant.send("STATUS").lines()[1] == "spout turning at=15 to=1"
}

test "from any outlet, the spout reaches any other in a second for each that it passes" {
  var plant = Plant()
  for bin in 1..=24 { expect plant.send("BUILD {bin} 1") == "OK" }
  for from in 1..=24 {
    for to in 1..=24 {
      expect plant.send("AIM {from}") == "OK" and plant.send("WAIT spout") == "OK"
      expect plant.send("AIM {to}") == "OK"
      apart = (to - from).abs()
      expect plant.seconds_to_rest() == min(apart, 24 - apart) and plant.elevator.outlet == to
    }
  }
}

test "the lift scoops 50 kg a second, and its last bucket is up 10 seconds later" {
  kg = each(1, 49, 50, 51, 499, 500, 501, 99_999, 100_000)
  var plant = plant_after(["BUILD 1 100000", "RECEIVE a 1 corn {kg} 14 0", "LIFT 1 1"])
  expect plant.seconds_to_rest() == kg.ceil_div(50) + 10
  expect plant.send("DELIVERY a").lines()[2..] == ["bin 1 kg={kg}"]
}

test "deliveries stack up in a bin" {
  var plant = plant_after(["BUILD 2 50000"])
  plant.store(2, "a", "corn 3000 12 1")
  plant.store(2, "b", "corn 1000 20 5")
  expect plant.send("BIN 2") == """
    OK 2
    layer delivery=a crop=corn kg=3000 moisture=12.00 damage=1.00
    layer delivery=b crop=corn kg=1000 moisture=20.00 damage=5.00
    """
  expect plant.send("BINS")
    == "OK 1\nbin 2 capacity=50000 crop=corn kg=4000 moisture=14.00 damage=2.00"
  expect plant.send("PITS") == "OK 0"
}

test "the lift starts only when the spout is at rest over a bin that can take the crop" {
  var plant = plant_after(["BUILD 1 100", "BUILD 2 100", "RECEIVE w 2 wheat 10 12 0"])
  plant.store(2, "a", "corn 1 14 0")
  expect plant.send("LIFT 1 2") == "pit_empty"
  expect plant.send("LIFT 2 3") == "missing"
  expect plant.send("LIFT 2 2") == "other_crop"
  expect plant.send("LIFT 2 1") == "misaimed"
  expect plant.send("AIM 1") == "OK"
  expect plant.send("LIFT 2 1") == "turning"
  plant.run_for(1)
  expect plant.send("LIFT 2 1") == "OK kg=10"
}

test "after STOP, the spout stays locked until the buckets have emptied" {
  var plant =
    plant_after(["BUILD 1 9000", "BUILD 2 9000", "RECEIVE a 1 corn 1000 14 0", "LIFT 1 1"])
  expect plant.send("AIM 2") == "flowing"
  plant.run_for(3)
  expect plant.send("STOP") == "OK"
  plant.run_for(9)
  expect plant.send("STATUS").lines()[2] == "lift running pit=1 delivery=a to_scoop=0 in_buckets=50"
  expect plant.send("AIM 2") == "flowing"
  plant.run_for(1)
  expect plant.send("AIM 2") == "OK"
  expect plant.send("BIN 1").contains(" kg=150 ") and plant.send("PITS").contains(" kg=850 ")
}

test "a lift that's stopped before it has scooped anything holds the spout for one second" {
  var plant = plant_after(["BUILD 1 50000", "BUILD 2 50000", "RECEIVE c 1 corn 500 14 1"])
  expect plant.send("LIFT 1 1") == "OK kg=500" and plant.send("STOP") == "OK"
  expect plant.send("STATUS").lines()[2] == "lift running pit=1 delivery=c to_scoop=0 in_buckets=0"
  expect plant.send("AIM 2") == "flowing"
  plant.run_for(1)
  expect plant.send("STATUS").lines()[2] == "lift still"
  expect plant.send("DELIVERY c").lines()[2..] == ["pit 1 kg=500"]
}

test "wheat that's tipped behind corn can't follow it into a bin that's still empty" {
  var plant = plant_after(["BUILD 1 9000", "RECEIVE a 1 corn 70 14 0", "LIFT 1 1"])
  plant.run_for(2)
  expect plant.send("BIN 1") == "OK 0"
  expect plant.send("RECEIVE w 1 wheat 500 12 0") == "OK"
  expect plant.send("LIFT 1 1") == "flowing"
  expect plant.send("WAIT lift") == "OK"
  expect plant.send("LIFT 1 1") == "other_crop"
  expect plant.send("PITS").contains("wheat kg=500 ")
}

test "what doesn't fit in a bin stays in the pit" {
  var plant = plant_after(["BUILD 1 120", "RECEIVE a 1 corn 200 14 0"])
  expect plant.send("LIFT 1 1") == "OK kg=120"
  expect plant.send("WAIT lift") == "OK"
  expect plant.send("LIFT 1 1") == "bin_full"
  expect plant.send("PITS").contains(" kg=80 ")
}

test "a bin holds a thousand layers" {
  var plant = plant_after(["BUILD 1 9000", "RECEIVE last 2 corn 1 14 0"])
  for i in 0..1_000 { plant.store(1, "d{i}", "corn 1 14 0") }
  expect plant.send("LIFT 2 1") == "bin_full"
}

test "a bin with a thousand layers is full, even for the rest of its top layer's delivery" {
  var plant = plant_after(["BUILD 1 50000"])
  for i in 0..999 { plant.store(1, "d{i}", "corn 1 14 1") }
  expect plant.send("RECEIVE z 1 corn 100 14 1") == "OK" and plant.send("LIFT 1 1") == "OK kg=100"
  plant.run_for(1)
  expect plant.send("STOP") == "OK" and plant.send("WAIT lift") == "OK"
  expect plant.send("LIFT 1 1") == "bin_full"
  expect plant.send("DELIVERY z").lines()[2..] == ["pit 1 kg=50", "bin 1 kg=50"]
}

// ## Shipping

test "a quote uses the chosen bins, or else every bin of the crop" {
  var plant = stocked_plant()
  quote = plant.send("QUOTE corn 10000 14")
  expect quote == """
    OK 3
    blend crop=corn kg=10000 moisture=14.00 damage=2.74
    bin 1 crop=corn kg=7400 moisture=12.60 damage=1.60
    bin 2 crop=corn kg=2600 moisture=18.00 damage=6.00
    """
  expect plant.send("QUOTE corn 10000 14 4 2 1") == quote
  expect plant.send("QUOTE corn 1000 14 2") == "too_wet"
  expect plant.send("QUOTE corn 1000 11") == "too_wet"
  expect plant.send("QUOTE corn 1000 14 1 3") == "other_crop"
  expect plant.send("QUOTE corn 1000 14 1 5") == "missing"
  expect plant.send("QUOTE corn 12001 14 1 1") == "short"
  expect plant.send("QUOTE oats 1 14") == "short"
}

test "a shipment reports its moisture and the deliveries that it came from" {
  var plant = stocked_plant()
  expect plant.send("SHIPMENT t") == "missing"
  expect plant.send("SHIP t corn 10000 14") == "OK"
  expect plant.send("SHIPMENT t").ends_with("\nloading kg=0")
  plant.run_for(7)
  expect plant.send("STATUS").lines()[3] == "truck loading shipment=t kg=700 of=10000"
  expect plant.send("SHIP u wheat 10 14") == "bay_in_use"
  expect plant.send("WAIT truck") == "OK"
  expect plant.send("SHIPMENT t") == """
    OK 5
    order crop=corn kg=10000 moisture=14.00
    loaded crop=corn kg=10000 moisture=14.00 damage=2.74
    from delivery=dry crop=corn kg=3000 moisture=12.00 damage=1.00
    from delivery=fair crop=corn kg=4400 moisture=13.00 damage=2.00
    from delivery=wet crop=corn kg=2600 moisture=18.00 damage=6.00
    """
  expect plant.send("BIN 1")
    == "OK 1\nlayer delivery=fair crop=corn kg=4600 moisture=13.00 damage=2.00"
  expect plant.send("SHIP t wheat 10 14") == "exists"
}

test "a quote leaves out the grain that's promised to the truck in the bay" {
  var plant = stocked_plant()
  expect plant.send("SHIP t corn 2000 12") == "OK"
  plant.run_for(each(0, 3))
  expect plant.send("QUOTE corn 1000 12").starts_with("OK")
  expect plant.send("QUOTE corn 1001 12") == "too_wet"
}

test "a quote during loading is the one that's given once the truck has left" {
  var plant = stocked_plant()
  expect plant.send("SHIP t corn 10000 14") == "OK"
  plant.run_for(each(0, 44, 45, 46, 99))  // The dry layer runs out after 45 seconds.
  request = "QUOTE corn {each(1, 11_000, 11_001)} 16"
  quote = plant.send(request)
  expect plant.is_busy(:truck) and plant.send("WAIT truck") == "OK"
  expect plant.send(request) == quote
}

test "a bin that a truck empties still takes no other crop while its own is in the lift" {
  var plant = plant_after(["BUILD 1 100", "RECEIVE w 2 wheat 10 12 0"])
  plant.store(1, "a", "corn 99 14 0")
  expect plant.send("RECEIVE b 1 corn 50 14 0") == "OK" and plant.send("LIFT 1 1") == "OK kg=1"
  expect plant.send("SHIP t corn 99 14") == "OK" and plant.send("WAIT truck") == "OK"
  expect plant.send("BIN 1") == "OK 0" and plant.send("LIFT 2 1") == "flowing"
  expect plant.send("WAIT lift") == "OK" and plant.send("LIFT 2 1") == "other_crop"
}

test "wet grain that's poured into a bin while it's drawn doesn't reach the truck" {
  var plant = stocked_plant()
  for line in ["RECEIVE soggy 1 wheat 9000 30 0", "SHIP t wheat 9000 9", "LIFT 1 3", "WAIT lift"] {
    expect plant.send(line).starts_with("OK")
  }

  expect plant.send("SHIPMENT t").lines()[2]
    == "loaded crop=wheat kg=9000 moisture=9.00 damage=0.00"
}

test "a blend is refused if another truck took its layers after it was planned" {
  var plant = stocked_plant()
  order = blend.Order { crop: "corn", kg: 3_000, moisture: 12 }
  draws = blend.plan(plant.stock_for(order, []), order)
  expect plant.send("SHIP quick corn 1 12") == "OK" and plant.send("WAIT truck") == "OK"
  expect plant.start_shipment("slow", order, draws) fails Refusal.changed
}

test "the gates' log shows them adjusting when a new layer emerges" {
  var plant = stocked_plant()
  expect plant.send("GATES t") == "missing"
  expect plant.send("SHIP t corn 10000 14") == "OK" and plant.send("WAIT truck") == "OK"
  expect plant.send("GATES t") == """
    OK 2
    setting 1 crop=corn kg=4500 moisture=14.00 damage=2.67 gates=1:3000,2:1500
    setting 2 crop=corn kg=5500 moisture=14.00 damage=2.80 gates=1:4400,2:1100
    """
}

test "a delivery is traced to every place that it has reached" {
  var plant = plant_after([
    "BUILD 1 300",
    "BUILD 2 9000",
    "RECEIVE a 3 corn 2000 14 0",
    "LIFT 3 1",
    "WAIT lift",
    "SHIP t corn 100 14",
    "WAIT truck",
    "SHIP t2 corn 20 14",
    "AIM 2",
    "WAIT spout",
    "LIFT 3 2",
  ])
  plant.run_for(12)
  expect plant.send("DELIVERY b") == "missing"
  expect plant.send("DELIVERY a") == """
    OK 7
    received crop=corn kg=2000 moisture=14.00 damage=0.00
    pit 3 kg=1100
    lift kg=500
    bin 1 kg=180
    bin 2 kg=100
    shipment t kg=100
    shipment t2 kg=20
    """
}

// ## Moves

fn Plant.send_and_wait_for_lift(edit self, line: Str) -> Text {
  reply = @send(line)
  expect @send("WAIT lift") == "OK"
  reply
}

test "moving wet grain aside lets a truck reach the dry grain above it" {
  var plant = plant_with_covered_gate()
  expect plant.send("QUOTE corn 5000 15") == "too_wet"
  expect plant.send_and_wait_for_lift("MOVE 1 2 6000") == "OK kg=6000"
  expect plant.send("SHIP t corn 5000 15") == "OK" and plant.send("WAIT truck") == "OK"
  expect plant.stack(1) == "b 6000" and plant.stack(2) == "a 4000"
}

test "a move takes what fits, and grain that lands on its own delivery joins it" {
  var plant = plant_with_covered_gate(second_capacity: 8_000)
  expect plant.send_and_wait_for_lift("MOVE 1 2 1000") == "OK kg=1000"
  expect plant.send_and_wait_for_lift("MOVE 1 2 1000000000") == "OK kg=7000"
  expect plant.send("MOVE 1 2 1") == "bin_full"
  expect plant.stack(2) == "a 6000 b 2000" and plant.stack(1) == "b 7000"
}

test "a move within a full bin turns its bottom grain to the top" {
  var plant = plant_with_covered_gate(first_capacity: 15_000)
  plant.rest_spout_over(1)
  expect plant.send_and_wait_for_lift("MOVE 1 1 7000") == "OK kg=7000"
  expect plant.stack(1) == "b 8000 a 6000 b 1000"
  expect plant.send("DELIVERY b").lines()[2..] == ["bin 1 kg=9000"]
  expect plant.send_and_wait_for_lift("MOVE 1 1 99999") == "OK kg=15000"
  expect plant.stack(1) == "b 8000 a 6000 b 1000"
}

test "a refused move is told why, and a bin that a move empties takes any crop" {
  var plant = plant_with_covered_gate()
  expect plant.send("BUILD 3 10") == "OK"
  plant.store(3, "w", "wheat 10 12 0")
  plant.rest_spout_over(2)
  expect plant.send("RECEIVE x 1 wheat 100 12 0") == "OK"
  for (line, refusal) in [
    ("MOVE 1 2", "args"),
    ("MOVE 1 2 0", "bad"),
    ("MOVE 2 9 5", "missing"),
    ("MOVE 9 2 5", "missing"),
    ("MOVE 2 1 5", "bin_empty"),
    ("MOVE 2 3 5", "bin_empty"),
    ("MOVE 1 3 5", "other_crop"),
    ("MOVE 1 1 5", "misaimed"),
  ] {
    expect plant.send(line) == refusal
  }

  expect plant.send_and_wait_for_lift("MOVE 1 2 99999") == "OK kg=15000"
  expect plant.send("AIM 1") == "OK" and plant.send("MOVE 2 1 5") == "turning"
  expect plant.send("WAIT spout") == "OK" and plant.send("LIFT 1 1") == "OK kg=100"
}

test "a move holds the lift and the spout, and after STOP what's in its buckets lands" {
  var plant = plant_with_covered_gate()
  expect plant.send("RECEIVE c 1 corn 100 14 0") == "OK"
  expect plant.send("MOVE 1 2 15000") == "OK kg=15000"
  plant.run_for(20)
  expect plant.send("STATUS").lines()[2] == "lift moving from=1 to=2 to_scoop=14000 in_buckets=500"
  expect plant.send("DELIVERY a").lines()[2..] == ["lift kg=500", "bin 1 kg=5000", "bin 2 kg=500"]
  for line in ["AIM 1", "LIFT 1 2", "MOVE 1 2 5"] { expect plant.send(line) == "flowing" }

  expect plant.send_and_wait_for_lift("STOP") == "OK"
  expect plant.stack(2) == "a 1000" and plant.stack(1) == "a 5000 b 9000"
  expect plant.send("LIFT 1 2") == "OK kg=100" and plant.send("MOVE 1 2 5") == "flowing"
}

test "each delivery is traced to its own share of the buckets" {
  var plant = plant_with_covered_gate()
  expect plant.send("MOVE 1 2 15000") == "OK kg=15000"
  plant.run_for(123)
  expect plant.send("DELIVERY a").lines()[2..] == ["lift kg=350", "bin 2 kg=5650"]
  expect plant.send("DELIVERY b").lines()[2..] == ["lift kg=150", "bin 1 kg=8850"]
}

test "a bucket holds grain from one layer, so a move loses a second at a layer's edge" {
  var plant = plant_after(["BUILD 1 50000", "BUILD 2 50000"])
  plant.store(1, "a", "corn 60 14 1")
  plant.store(1, "b", "corn 30 14 1")
  plant.rest_spout_over(2)
  expect plant.send("MOVE 1 2 90") == "OK kg=90"
  plant.run_for(2)
  expect plant.send("STATUS").lines()[2] == "lift moving from=1 to=2 to_scoop=30 in_buckets=60"
  plant.run_for(10)
  expect plant.send("STATUS").lines()[2] == "lift moving from=1 to=2 to_scoop=0 in_buckets=30"
  plant.run_for(1)
  expect plant.send("STATUS").lines()[2] == "lift still"
}

test "a move of one layer takes as long as lifting it from a pit" {
  (kg, to) = (each(1, 50, 51, 500, 501, 100_000), each(1, 2))
  var plant = plant_after(["BUILD 1 {kg}", "BUILD 2 {kg}"])
  plant.store(1, "a", "corn {kg} 14 0")
  plant.rest_spout_over(to)
  expect plant.send("MOVE 1 {to} {kg}") == "OK kg={kg}"
  expect plant.seconds_to_rest() == kg.ceil_div(50) + 10
  expect plant.stack(to) == "a {kg}"
}

fn plant_with_thin_layers(count: Int) -> Plant {
  var plant = plant_with_covered_gate()
  for i in 0..count { plant.store(2, "d{i}", "corn 1 14 0") }

  plant
}

test "a move ends with the layer that's the thousandth in its bin" {
  var plant = plant_with_thin_layers(999)
  expect plant.send_and_wait_for_lift("MOVE 1 2 15000") == "OK kg=6000"
  expect plant.send("MOVE 1 2 1") == "bin_full" and plant.send("MOVE 2 2 1") == "bin_full"
}

test "a move isn't cut for grain that joins the top layer, or that goes back into its own bin" {
  var plant = plant_with_thin_layers(998)
  plant.store(1, "c", "corn 10 14 0")
  plant.rest_spout_over(2)
  expect plant.send_and_wait_for_lift("MOVE 1 2 1000") == "OK kg=1000"
  expect plant.send_and_wait_for_lift("MOVE 2 2 99999") == "OK kg=1998"
  expect plant.send_and_wait_for_lift("MOVE 1 2 99999") == "OK kg=14000"
  expect plant.bin(2).layers.size == 1_000 and plant.stack(1) == "c 10"
}

test "a truck and a move work side by side, but never at one gate" {
  var plant = plant_with_covered_gate()
  plant.store(2, "c", "corn 20000 14 2")
  expect plant.send("SHIP t corn 10000 14 2") == "OK"
  expect plant.send("MOVE 2 2 100") == "gate_in_use" and plant.send("MOVE 2 1 100") == "gate_in_use"
  expect plant.send("MOVE 1 2 15000") == "OK kg=15000"
  plant.run_for(each(0, 50, 309))
  expect plant.send("QUOTE corn 1000 20 1") == "gate_in_use"
  expect plant.send("QUOTE corn 1000 20") == """
    OK 2
    blend crop=corn kg=1000 moisture=14.00 damage=2.00
    bin 2 crop=corn kg=1000 moisture=14.00 damage=2.00
    """

  expect plant.send_and_wait_for_lift("WAIT truck") == "OK"
  expect plant.send("DELIVERY c").lines()[2..] == ["bin 2 kg=10000", "shipment t kg=10000"]
  expect plant.stack(2) == "c 10000 a 6000 b 9000"
}

test "until a move ends, a blend leaves out its source, and counts only what has landed" {
  var plant = plant_with_covered_gate()
  expect plant.send("MOVE 1 2 15000") == "OK kg=15000"
  plant.run_for(130)
  expect plant.send("STOP") == "OK"
  for (line, reply) in [
    ("QUOTE corn 6001 20", "short"),
    ("SHIP t corn 100 15", "too_wet"),
    ("SHIP t corn 100 20 1 9", "missing"),
    ("SHIP t oats 100 20 1", "other_crop"),
    ("SHIP t corn 100 20 2 1", "gate_in_use"),
    ("SHIP t corn 6000 20", "OK"),
    ("SHIP t corn 100 20 1", "exists"),
    ("SHIP u corn 100 20 1", "bay_in_use"),
    ("WAIT truck", "OK"),
    ("SHIP u corn 100 20 1", "OK"),
  ] {
    expect plant.send(line) == reply
  }
}

test "a bin that's being turned over gives nothing to a truck" {
  var plant = plant_with_covered_gate()
  plant.rest_spout_over(1)
  expect plant.send("MOVE 1 1 1") == "OK kg=1"
  expect plant.send("SHIP t corn 1 20") == "short"
}

test "a truck frees a gate once it has all that it needs from that bin" {
  var plant = plant_after(["BUILD 1 9000", "BUILD 2 9000"])
  plant.store(1, "a", "corn 100 16 0")
  plant.store(1, "b", "corn 5000 14 0")
  plant.store(2, "c", "corn 100 12 0")
  expect plant.send("SHIP t corn 5200 14") == "OK" and plant.send("MOVE 2 2 5") == "gate_in_use"
  plant.store(2, "d", "corn 100 30 0")
  expect plant.is_busy(:truck) and plant.send("MOVE 2 2 5") == "OK kg=5"
}

test "a blend is refused if a move took its gate or its layers after it was planned" {
  var plant = plant_with_covered_gate()
  order = blend.Order { crop: "corn", kg: 3_000, moisture: 18 }
  draws = blend.plan(plant.stock_for(order, []), order)
  expect plant.send("MOVE 1 2 3001") == "OK kg=3001"
  expect plant.start_shipment("slow", order, draws) fails Refusal.changed
  expect plant.send("WAIT lift") == "OK"
  expect plant.start_shipment("slow", order, draws) fails Refusal.changed
}

// ## Sending a truck off early

// Bin 1 has a under b, and bin 2 has c. The spout is over bin 2.
fn plant_with_dry_corn() -> Plant {
  var plant = plant_after(["BUILD 1 50000", "BUILD 2 50000"])
  plant.store(1, "a", "corn 6000 12 1")
  plant.store(1, "b", "corn 9000 13 2")
  plant.store(2, "c", "corn 15000 13 3")
  plant
}

test "a truck that's sent off keeps its order, and reports what it left with" {
  var plant = plant_with_dry_corn()
  plant.load_for("SHIP t corn 10000 15 1", 70)
  expect plant.send("FINISH t") == "OK kg=7000" and not plant.is_busy(:truck)
  expect plant.send("SHIPMENT t") == """
    OK 4
    order crop=corn kg=10000 moisture=15.00
    loaded crop=corn kg=7000 moisture=12.15 damage=1.15
    from delivery=a crop=corn kg=6000 moisture=12.00 damage=1.00
    from delivery=b crop=corn kg=1000 moisture=13.00 damage=2.00
    """
  expect plant.send("GATES t") == """
    OK 2
    setting 1 crop=corn kg=6000 moisture=12.00 damage=1.00 gates=1:6000
    setting 2 crop=corn kg=1000 moisture=13.00 damage=2.00 gates=1:1000
    """
  expect plant.stack(1) == "b 8000"
}

test "FINISH frees the grain and the gates that the truck didn't use" {
  var plant = plant_with_dry_corn()
  plant.load_for("SHIP t corn 30000 15", 50)
  expect plant.send("QUOTE corn 25000 15") == "short"
  expect plant.send("MOVE 1 2 1000") == "gate_in_use"
  expect plant.send("FINISH t") == "OK kg=5000" and plant.send("WAIT truck") == "OK"
  expect plant.send("GATES t")
    == "OK 1\nsetting 1 crop=corn kg=5000 moisture=12.80 damage=2.60 gates=1:1000,2:4000"
  expect plant.send("DELIVERY a").lines()[2..] == ["bin 1 kg=5000", "shipment t kg=1000"]
  expect plant.send("QUOTE corn 25000 15").starts_with("OK")
  expect plant.send("MOVE 1 2 1000") == "OK kg=1000"
}

test "a truck can leave empty, and its ticket stays used" {
  var plant = plant_with_dry_corn()
  plant.load_for("SHIP t corn 10000 15 1", 0)
  expect plant.send("FINISH t") == "OK kg=0" and plant.send("WAIT truck") == "OK"
  expect plant.send("SHIPMENT t") == "OK 2\norder crop=corn kg=10000 moisture=15.00\nloaded kg=0"
  expect plant.send("GATES t") == "OK 0"
  expect plant.stack(1) == "a 6000 b 9000" and plant.stack(2) == "c 15000"
  expect plant.send("SHIP t corn 10000 15 1") == "exists" and plant.send("FINISH t") == "OK kg=0"
}

test "FINISH for a truck that has left, or for none, leaves the one in the bay alone" {
  var plant = plant_with_dry_corn()
  plant.load_for("SHIP t corn 10000 15 1", 70)
  expect plant.send("FINISH t") == "OK kg=7000"
  plant.load_for("SHIP u corn 5000 15 2", 10)
  for (line, reply) in [
    ("FINISH t", "OK kg=7000"),
    ("FINISH", "args"),
    ("FINISH u U", "args"),
    ("FINISH U", "bad"),
    ("FINISH a", "missing"),
    ("WAIT truck", "OK"),
    ("FINISH u", "OK kg=5000"),
    ("SHIP v corn 300 15 2", "OK"),
    ("FINISH u", "OK kg=5000"),
    ("WAIT truck", "OK"),
  ] {
    expect plant.send(line) == reply
  }

  expect plant.send("DELIVERY c").lines()[3..] == ["shipment u kg=5000", "shipment v kg=300"]
}

test "FINISH between two settings leaves the first one whole" {
  var plant = plant_with_dry_corn()
  plant.load_for("SHIP t corn 10000 15 1", 60)
  expect plant.send("FINISH t") == "OK kg=6000"
  expect weights_in(plant.send("GATES t")) == [6_000]
}

test "a truck that's too wet to leave goes on loading until it's within its limit" {
  var plant = plant_with_covered_gate()
  plant.load_for("SHIP t corn 15000 16.01", each(1, 60, 99))
  expect plant.send("FINISH t") == "OK kg=9967"
  expect plant.send("STATUS").ends_with(" of=9967")
  expect plant.send("SHIP u corn 1 20") == "bay_in_use"
  expect plant.send("MOVE 1 2 1") == "gate_in_use"
  expect plant.send("QUOTE corn 5033 13").starts_with("OK")
  while plant.is_busy(:truck) {
    plant.run_one_second()
    expect plant.send("FINISH t") == "OK kg=9967"
  }

  expect plant.send("SHIPMENT t").lines()[1..3] == [
    "order crop=corn kg=15000 moisture=16.01",
    "loaded crop=corn kg=9967 moisture=16.01 damage=2.81",
  ]
  expect weights_in(plant.send("GATES t")) == [6_000, 3_967]
}

test "a truck that needs its whole order to be dry enough gets all of it" {
  var plant = plant_with_covered_gate()
  plant.load_for("SHIP t corn 15000 15", 30)
  expect plant.send("FINISH t") == "OK kg=15000" and plant.seconds_to_rest() == 120
  expect weights_in(plant.send("GATES t")) == [6_000, 9_000]
}

test "a truck that's a little too wet shuts its wet gate, and frees it at once" {
  var plant = stocked_plant()
  plant.rest_spout_over(4)
  plant.load_for("SHIP t corn 10000 14", 10)
  expect plant.send("SHIPMENT t").contains("loading crop=corn kg=1000 moisture=14.04 ")
  expect plant.send("FINISH t") == "OK kg=1020"
  expect plant.send("MOVE 1 4 9000") == "gate_in_use"
  expect plant.send("MOVE 2 4 9000") == "OK kg=8660" and plant.send("WAIT truck") == "OK"
  expect plant.send("GATES t")
    == "OK 1\nsetting 1 crop=corn kg=1020 moisture=14.00 damage=2.67 gates=1:680,2:340"
}

test "a gate that was open, but had passed nothing, isn't listed" {
  var plant = plant_after(["BUILD 1 9000", "BUILD 2 9000"])
  plant.store(1, "a", "corn 1 14 0")
  plant.store(2, "b", "corn 999 14 0")
  plant.load_for("SHIP t corn 1000 14", 1)
  expect plant.send("GATES t").ends_with(" gates=1:1,2:999")
  expect plant.send("FINISH t") == "OK kg=100"
  expect plant.send("GATES t").ends_with(" gates=2:100")
}

test "a truck is dried only with its own blend, though another bin would do it sooner" {
  var plant = plant_with_covered_gate()
  plant.store(2, "c", "corn 20000 10 1")
  plant.load_for("SHIP t corn 15000 15 1", 1)
  expect plant.send("FINISH t") == "OK kg=15000" and plant.send("WAIT truck") == "OK"
  expect plant.stack(2) == "c 20000"
}

// ## Random days at the plant

// A model that follows each kilogram, by its delivery's ticket. It learns how much moved by
// watching the bins' weights, and works out for itself which grain that must have been.
type Model {
  bins: List<List<Text>> = [[], [], []],
  trucks: Map<Text, List<Text>> = Map(),
  move: ModelMove? = none,
  finishes: Map<Text, Int> = Map(),  // What each truck's first FINISH gave.
}

// `due` is the grain that has yet to land, of which the first `kg_riding` has left its bin.
data ModelMove { from: Int, to: Int, due: List<Text>, kg_riding: Int = 0 }

fn by_kilogram(layers: [Layer]) -> List<Text> {
  layers.flat_map(layer => List.filled(layer.kg, "{layer.grain.delivery}"))
}

fn Model.follow_request(edit self, plant: Plant, line: Str, reply: Str) {
  if line == "STOP" and edit @move is some(move) { move.due.truncate(move.kg_riding) }
  if line.strip_prefix("FINISH ") is some(shipment) {
    expect (reply == "missing") == not plant.shipments.has(shipment)
    if weights_in(reply) is [kg] { expect @finishes.get_or_insert(shipment, kg) == kg }
  }

  :command(:move(from, to, kg)) = protocol.parse(line) else return
  held = @bins[from - 1]
  room = if from == to { held.size } else { plant.bin(to).capacity - @bins[to - 1].size }
  expect (reply == "bin_empty") == held.is_empty()
  if reply == "bin_full" { expect room == 0 }
  if not reply.starts_with("OK") { return }

  due = held.first_items(min(kg, room))
  expect reply == "OK kg={due.size}" and @move is none
  @move = ModelMove { from, to, due }
}

fn Model.follow_second(edit self, before: Plant, after: Plant) {
  var poured = List<Text>()
  if edit @move is some(move) {
    expect before.elevator.outlet == move.to and after.elevator.outlet == move.to
    kg_to_scoop = if after.elevator.motion is :moving(it) { it.kg_to_scoop } else { 0 }
    kg_out = move.due.size - kg_to_scoop
    expect @bins[move.from - 1][..kg_out - move.kg_riding] == move.due[move.kg_riding..kg_out]
    @bins[move.from - 1].remove_range(0, kg_out - move.kg_riding)
    move.kg_riding = after.elevator.kg_in_lift()
    poured = move.due[..kg_out - move.kg_riding]
    move.due.remove_range(0, poured.size)
    expect after.is_busy(:lift) == not move.due.is_empty()
  } else if before.elevator.grain_in_lift().first() is some(load) {
    expect after.elevator.outlet == before.elevator.outlet
    poured = List.filled(kg_outside_bins(before) - kg_outside_bins(after), "{load.grain.delivery}")
  }

  for id in 1..=3 {
    edit kilograms = @bins[id - 1]
    if id == before.elevator.outlet { kilograms.extend(poured) }
    bin = after.bin(id)
    while kilograms.size > bin.layers.sum(layer => layer.kg) {
      truck = before.bay?.shipment else panic("grain left a bin with no truck in the bay")
      expect @move?.from != id
      @trucks.get_or_insert(truck, []).push(kilograms.remove(0))
    }

    expect by_kilogram(bin.layers) == kilograms
    expect kilograms.size <= bin.capacity
    expect Set.of(bin.layers.map(layer => layer.grain.crop)).size <= 1
  }

  if not after.is_busy(:lift) { @move = none }
}

fn kg_outside_bins(plant: Plant) -> Int {
  plant.pits.all().values().sum(load => load.kg) + plant.elevator.kg_in_lift()
}

fn random_request(edit rng: random.Rng, ticket: Int, outlet: Int) -> Text {
  (pit, bin) = (1 + rng.below(4), 1 + rng.below(3))
  crop = if rng.below(5) == 4 { "oats" } else { "corn" }
  load = "{crop} {1 + rng.below(250)} {10 + rng.below(11)}"
  match rng.below(13) {
    0 | 1 => "RECEIVE d{ticket} {pit} {load} 0"
    2 => "AIM {bin}"
    3 => "LIFT {pit} {bin}"
    4 | 5 => "LIFT {pit} {outlet}"
    6 => "STOP"
    7 => "SHIP t{ticket} {load}"
    8 | 9 => "MOVE {bin} {outlet} {1 + rng.below(250)}"
    10 | 11 => "FINISH t{ticket - [1, 1, 2, 9][rng.below(4)]}"
    else => "SHIP t{ticket} {load} {bin} {outlet}"
  }
}

test "whatever callers ask and whenever, each kilogram goes where it should" (seed: u32) {
  var rng = random.new(seed)
  var plant = plant_after(["BUILD 1 200", "BUILD 2 400", "BUILD 3 900"]), model = Model {}
  for ticket in 0..150 {
    request = random_request(edit rng, ticket, plant.elevator.outlet)
    reply = plant.send(request)
    model.follow_request(plant, request, reply)
    for _ in 0..[0, 1, 2, 15][rng.below(4)] {
      before = copy plant
      plant.run_one_second()
      model.follow_second(before, plant)
      expect audit.conserves_grain(before, plant) and audit.fills_orders(before, plant)
    }
  }

  for shipment, kilograms in model.trucks {
    expect by_kilogram(plant.cargo_of(shipment)) == kilograms.sorted()
    if plant.bay?.shipment == shipment { continue }

    order = plant.shipments.get(shipment) else panic("a truck has no order")
    sources = kilograms.filter_map(ticket => plant.deliveries.get(ticket)?.grain)
    kg = model.finishes.get(shipment) else order.kg
    expect sources.size == kg <= order.kg and sources.all(it => it.crop == order.crop)
    expect sources.sum(it => it.moisture.units) <= kg * order.moisture.units
  }
}

fn edges_ahead_of_move(plant: Plant) -> Int {
  :moving(move) = plant.elevator.motion else return 0
  max(grain.bottom(plant.bin(move.from).layers, move.kg_to_scoop).size - 1, 0)
}

test "whatever callers ask, the reports add up and the machinery comes to rest" (seed: u32) {
  var rng = random.new(seed)
  var plant = plant_after(["BUILD 1 200", "BUILD 2 400", "BUILD 3 900"])
  var finishes = Map<Text, Int>()
  for ticket in 0..100 {
    request = random_request(edit rng, ticket, plant.elevator.outlet)
    reply = plant.send(request)
    if request.strip_prefix("FINISH ") is some(shipment) and weights_in(reply) is [kg] {
      finishes[shipment] = kg
    }

    plant.run_for([0, 1, 2, 15][rng.below(4)])
    for (delivery, load) in plant.deliveries.all().to_list() {
      weights = weights_in(plant.send("DELIVERY {delivery}"))
      expect weights[0] == load.kg and weights[1..].sum() == load.kg
    }

    // The longest job is lifting 250 kg, which takes 5 seconds to scoop and 10 to reach the top.
    // A move may lose one more at each layer's edge.
    var later = copy plant
    later.run_for(15 + edges_ahead_of_move(plant))
    expect not later.has_busy_machine()
  }

  plant.run_for(15)
  for (shipment, order) in plant.shipments.all().to_list() {
    weights = weights_in(plant.send("SHIPMENT {shipment}"))
    kg = finishes.get(shipment) else order.kg
    expect weights[0] == order.kg and weights[1] == kg and weights[2..].sum() == kg
    expect weights_in(plant.send("GATES {shipment}")).sum() == kg
  }
}

test "whenever FINISH comes, the gates' log has what left each bin, and a move isn't disturbed" (
  bins: samples.SmallBins,
  seed: u32,
) {
  var rng = random.new(seed), plant = plant_after(["BUILD 5 9000"])
  stock = samples.stock_of(bins, scale: 137)
  layers = blend.all_layers(stock)
  if layers.is_empty() { return }

  for draw in stock {
    expect plant.send("BUILD {draw.bin} 9000") == "OK"
    for it in draw.layers {
      plant.store(draw.bin, it.grain.delivery, "corn {it.kg} {it.grain.moisture} 0")
    }
  }

  plant.store(5, "oats", "oats 9000 14 0")
  expect plant.send("MOVE 5 5 9000") == "OK kg=9000"
  (ordered, limit) = (grain.weight(layers), grain.moisture(layers) + each(0, 1))
  plant.load_for("SHIP t corn {ordered} {limit}", rng.below(ordered / 100 + 2))

  var undisturbed = copy plant
  reply = plant.send("FINISH t")
  while plant.is_busy(:truck) {
    plant.run_one_second()
    undisturbed.run_one_second()
    expect plant.send("FINISH t") == reply
  }

  cargo = plant.cargo_of("t")
  expect reply == "OK kg={grain.weight(cargo)}"
  expect cargo.is_empty() or grain.moisture(cargo) <= limit
  expect plant.elevator == undisturbed.elevator and plant.stack(5) == undisturbed.stack(5)

  logged = plant.gate_log.all().values().flat_map(setting => setting)
  for draw in stock {
    passed = logged.filter(it => it.bin == draw.bin).map(it => it.layer)
    expect by_kilogram(passed + plant.bin(draw.bin).layers) == by_kilogram(draw.layers)
  }
}

test "whatever is being loaded, a quote is the one that's given once the truck has left" (
  seed: u32,
) {
  var rng = random.new(seed)
  var plant = plant_after(["BUILD 1 200", "BUILD 2 400", "BUILD 3 900"])
  for ticket in 0..150 {
    _ = plant.send(random_request(edit rng, ticket, plant.elevator.outlet))
    plant.run_for([0, 1, 2, 15][rng.below(4)])
    if not plant.is_busy(:truck) or plant.is_busy(:lift) { continue }

    var later = copy plant
    expect later.send("WAIT truck") == "OK"
    request = "QUOTE corn {1 + rng.below(250)} {10 + rng.below(11)}"
    expect plant.send(request) == later.send(request)
  }
}
