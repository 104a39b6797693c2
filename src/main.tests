// These tests run the real main on a simulated network, disk and clock.
import tasks
import server/rules
import server/scenarios {
  checkpoint, kill, power_loss, send_sigterm, set_disk_fault, start, wait, write_bytes,
  write_bytes_until,
}
import ./grain { Kg, Percent }

with scenarios

// ## Helpers that several sections use

fn with_server(scenario: fn()) { scenarios.run(main, settings: ["--port", "8090"], scenario) }

fn with_fast_server(scenario: fn()) {
  scenarios.run(main, settings: ["--port", "8090", "--speed", "10000"], scenario)
}

// Sends a request on the named connection, which stays open. Returns the reply, which is empty if
// there wasn't one.
fn send(connection: Str, request: Str) -> Text {
  write_bytes(connection, "{request}\n", 50s).bytes().utf8_lossy().trim_end()
}

// Sends some text, which may be empty, and returns whatever is answered without delay.
fn poll(connection: Str, text: Str = "") -> Text {
  write_bytes_until(connection, text, 10ms, _ => false).bytes().utf8_lossy().trim_end()
}

fn expect_accepted(requests: [Str]) {
  for request in requests { expect send("a", request).starts_with("OK") }
}

// Takes a delivery through a pit into a bin. `load` is its crop, weight, moisture and damage.
fn store(bin: Int, ticket: Str, load: Str, pit: Int = 1) {
  expect_accepted(["RECEIVE {ticket} {pit} {load}", "AIM {bin}", "WAIT spout", "LIFT {pit} {bin}"])
  expect write_bytes("a", "WAIT lift\n", 1h).bytes() == "OK\n"
}

// Leaves 300 kg of dry corn in bin 1, and 300 kg of wet corn in bin 2.
fn stock_bins() {
  expect_accepted(["BUILD 1 9000", "BUILD 2 9000"])
  store(1, "dry", "corn 300 12 0")
  store(2, "wet", "corn 300 20 0")
}

// What `SHIPMENT t` gives, once `SHIP t corn 400 14` has been loaded from those bins.
const blended_truck = """
  OK 4
  order crop=corn kg=400 moisture=14.00
  loaded crop=corn kg=400 moisture=14.00 damage=0.00
  from delivery=dry crop=corn kg=300 moisture=12.00 damage=0.00
  from delivery=wet crop=corn kg=100 moisture=20.00 damage=0.00
  """

// Leaves wet corn under dry corn in bin 1, and the spout over bin 2, which is empty.
fn cover_gate(wet_kg: Int = 6_000, dry_kg: Int = 9_000) {
  expect_accepted(["BUILD 1 50000", "BUILD 2 50000"])
  store(1, "a", "corn {wet_kg} 18 4")
  store(1, "b", "corn {dry_kg} 13 1", pit: 2)
  expect_accepted(["AIM 2", "WAIT spout"])
}

// ## Connections, the spout and the lift

test "a bin is built once, and survives a power failure" {
  with_server(() => {
    expect send("a", "BUILD 3 500000") == "OK"
    expect send("a", "BUILD 3 9") == "ERR exists that number or ticket is already in use"

    power_loss()
    start([])
    expect send("b", "BINS") == "OK 1\nbin 3 capacity=500000 kg=0"
  })
}

test "a line that isn't a command closes the connection, and the lines after it aren't run" {
  with_server(() => {
    reply = write_bytes("stranger", "HELLO\nBUILD 1 5\n", 1s)
    expect reply.bytes() == "ERR unknown there's no such command\n"
    expect reply.is_closed()
    expect send("rambler", "BUILD ".repeat(200)) == "ERR too_long the line is too long"
    expect send("a", "BINS") == "OK 0"
  })
}

test "every command is told if it has the wrong arguments, and its connection stays open" {
  with_server(() => {
    for request in [
      "BUILD", "RECEIVE", "AIM", "LIFT", "MOVE", "QUOTE", "SHIP", "FINISH", "WAIT", "BIN",
      "SHIPMENT", "GATES", "DELIVERY", "STOP 1", "STATUS 1", "BINS 1", "PITS 1",
    ] {
      reply = write_bytes("a", "{request}\n", 1s)
      expect reply.bytes() == "ERR args the command takes other arguments\n"
      expect not reply.is_closed()
    }

    expect send("a", "STOP") == "OK"
  })
}

test "a caller that's silent for a minute has its connection closed, and is sent no line" {
  with_server(() => {
    expect send("a", "BINS") == "OK 0"
    since = checkpoint()
    reply = write_bytes("a", "", 2m)
    expect reply.is_closed() and reply.bytes().is_empty()
    expect 59_000 < checkpoint().at - since.at < 62_000
  })
}

test "a shutdown doesn't wait for an idle caller" {
  with_server(() => {
    expect send("a", "BINS") == "OK 0"
    since = checkpoint()
    send_sigterm()
    expect since.exit_codes() == [0]
    expect checkpoint().at - since.at < 1000
  })
}

test "the spout turns in real time, and WAIT answers when it has arrived" {
  with_server(() => {
    expect send("a", "BUILD 13 100\nAIM 13") == "OK\nOK"
    since = checkpoint()
    expect send("a", "WAIT spout") == "OK"
    expect 11_000 < checkpoint().at - since.at < 13_000
    expect send("a", "STATUS").lines()[1] == "spout still at=13"
  })
}

test "a shutdown ends a WAIT, and the spout carries on after a restart" {
  with_server(() => {
    expect send("a", "BUILD 13 100\nAIM 13\nWAIT spout") == "OK\nOK"
    since = checkpoint()
    send_sigterm()
    expect since.exit_codes() == [0]
    expect checkpoint().at - since.at < 1000

    start([])
    expect send("b", "STATUS").lines()[1] == "spout turning at=1 to=13"
    expect send("b", "WAIT spout") == "OK"
  })
}

test "when one caller starts the lift as another aims the spout, only one succeeds" {
  with_server(() => {
    expect send("a", "BUILD 1 9000\nBUILD 9 9000\nRECEIVE a 1 corn 500 14 0") == "OK\nOK\nOK"
    replies =
      simulate(only: [], () => tasks.all(() => send("a", "LIFT 1 1"), () => send("b", "AIM 9")))
    expect replies == ("OK kg=500", "ERR flowing grain is flowing through the lift and the spout")
      or replies == ("ERR turning the spout is still turning", "OK")
  })
}

test "when two callers lift different crops into one empty bin at once, only one gets in" {
  with_server(() => {
    expect send("a", "BUILD 1 9000\nRECEIVE d0 1 corn 90 14 0\nRECEIVE d1 2 oats 90 14 0")
      == "OK\nOK\nOK"
    replies =
      simulate(only: [], () => tasks.map_index(2, i => send("caller-{i}", "LIFT {i + 1} 1")))
    winner = replies.find("OK kg=90") else panic("both were refused")
    expect replies[1 - winner] == "ERR flowing grain is flowing through the lift and the spout"

    expect send("a", "WAIT lift") == "OK"
    expect send("a", "LIFT {2 - winner} 1") == "ERR other_crop the bin holds another crop"
    expect send("a", "DELIVERY d{winner}").lines()[2..] == ["bin 1 kg=90"]
    expect send("a", "DELIVERY d{1 - winner}").lines()[2..] == ["pit {2 - winner} kg=90"]
  })
}

test "whatever fails, the grain that's riding up the lift reaches its bin once" {
  with_server(() => {
    expect send("a", "BUILD 1 120\nRECEIVE a 1 corn 200 14 0") == "OK\nOK"
    expect send("a", "LIFT 1 1") == "OK kg=120"
    simulate(() => wait(14s))

    expect send("b", "WAIT lift") == "OK"
    expect send("b", "DELIVERY a").lines()[2..] == ["pit 1 kg=80", "bin 1 kg=120"]
  })
}

// ## Shipping

test "QUOTE and SHIP keep to the named bins, and a quote reserves nothing" {
  with_server(() => {
    stock_bins()
    for request in ["QUOTE corn 100 14 2", "SHIP t corn 100 14 2"] {
      expect send("a", request) == "ERR too_wet the driest blend would be 20.00"
    }

    quote = send("a", "QUOTE corn 400 14")
    expect quote.lines()[1] == "blend crop=corn kg=400 moisture=14.00 damage=0.00"
    expect send("a", "STATUS").lines()[3] == "truck none"
    expect send("b", "SHIP t corn 400 14") == quote
  })
}

test "a shipment may have a delivery's ticket, and a tiny one may be much drier than was asked" {
  with_server(() => {
    expect_accepted(["BUILD 1 50000", "BUILD 2 50000"])
    store(1, "a", "corn 100 10 1")
    store(2, "b", "corn 100 18 1")
    expect send("a", "SHIP a corn 2 17.9").lines()[1]
      == "blend crop=corn kg=2 moisture=14.00 damage=1.00"
    expect send("a", "WAIT truck") == "OK"
    expect send("a", "DELIVERY a").lines()[2..] == ["bin 1 kg=99", "shipment a kg=1"]
    expect send("a", "SHIPMENT b") == "ERR missing there's no such bin or ticket"
  })
}

test "a truck leaves though its damage is above its moisture" {
  with_server(() => {
    expect_accepted(["BUILD 1 500000"])
    store(1, "a", "corn 1000 12 20")
    expect_accepted(["SHIP t corn 300 14"])
    expect send("a", "WAIT truck") == "OK"
    expect send("a", "SHIPMENT t") == """
      OK 3
      order crop=corn kg=300 moisture=14.00
      loaded crop=corn kg=300 moisture=12.00 damage=20.00
      from delivery=a crop=corn kg=300 moisture=12.00 damage=20.00
      """
  })
}

test "when two callers order the same grain at once, only one truck gets it" {
  with_server(() => {
    stock_bins()
    replies =
      simulate(only: [], () => tasks.map_index(2, i => send("caller-{i}", "SHIP t{i} corn 400 14")))
    expect replies.count(reply => reply == "ERR bay_in_use another truck is being loaded") == 1
    winner = replies.find_where(reply => reply.starts_with("OK")) else panic("both were refused")

    expect send("a", "WAIT truck") == "OK"
    expect send("a", "SHIPMENT t{winner}") == blended_truck
    expect send("a", "SHIP t{winner} corn 400 14").starts_with("ERR exists")
    expect send("a", "SHIP t{1 - winner} corn 200 14")
      == "ERR too_wet the driest blend would be 20.00"
  })
}

// This runs many times, with a crash, a power loss or a bad disk at each write in turn.
test "whatever fails, a truck is loaded once and in full" {
  with_server(() => {
    stock_bins()
    reply = simulate(() => {
      first_reply = send("a", "SHIP t corn 400 14")
      wait(5s)
      first_reply
    })

    retried = send("b", "SHIP t corn 400 14")
    expect retried.starts_with("ERR exists")
      or (retried.starts_with("OK") and not reply.starts_with("OK"))
    expect send("b", "WAIT truck") == "OK"
    expect send("b", "SHIPMENT t") == blended_truck
    expect send("b", "BIN 1") == "OK 0" and send("b", "BIN 2").contains(" kg=200 ")
  })
}

test "the gates pause while the disk is full, and then carry on" {
  with_server(() => {
    stock_bins()
    expect send("a", "SHIP t corn 400 14").starts_with("OK")
    set_disk_fault(:full)
    wait(20s)
    expect send("a", "STATUS").lines()[3] == "truck loading shipment=t kg=0 of=400"
    expect send("b", "BUILD 3 10").starts_with("ERR down")

    set_disk_fault(:ok)
    expect send("a", "WAIT truck") == "OK"
    expect send("a", "SHIPMENT t") == blended_truck
  })
}

// ## Plants that no request could lead to

// Saves what a faulty earlier version might have left.
fn save_unsound_plant(failing: plant.Check) {
  with saved_state.Store = database.open_in("data") {
    database.change(rules.no_caller(), (state, tx) => {
      tx.skip_proof()
      plant.start_unsound_job(edit state, failing)
    })

    database.close()
  }
}

fn main_on_unsound_plant(failing: plant.Check) -> u8 {
  save_unsound_plant(failing) catch _ { panic("the plant wasn't saved") }
  main()
}

test "a failed check pauses the machinery, and the server goes on answering" {
  (failing, reason, job) = each(
    (plant.Check.scoop, "a pit isn't emptied", "to_scoop=10 in_buckets=0"),
    (plant.Check.pour, "a bin takes all", "to_scoop=0 in_buckets=11"),
    (plant.Check.draw, "a bin gives the layers", "shipment=t kg=0 of=10"),
    (plant.Check.move, "a bin isn't emptied", "from=1 to=1 to_scoop=10 in_buckets=0"),
  )
  scenarios.run(() => main_on_unsound_plant(failing), settings: ["--port", "8090"], () => {
    since = checkpoint()
    wait(20s)
    expect since.exit_codes().is_empty()
    expect since.was_logged("the machinery is paused") and since.was_logged(reason)
    expect send("a", "STATUS").contains(job)
  })
}

// ## Moves

test "once the wet grain has been moved off a gate, the same order is shipped" {
  with_fast_server(() => {
    cover_gate()
    expect send("a", "QUOTE corn 5000 15") == "ERR too_wet the driest blend would be 18.00"
    expect send("a", "MOVE 1 2 6000") == "OK kg=6000" and send("a", "WAIT lift") == "OK"
    expect send("a", "SHIP t corn 5000 15") == """
      OK 3
      blend crop=corn kg=5000 moisture=15.00 damage=2.20
      bin 1 crop=corn kg=3000 moisture=13.00 damage=1.00
      bin 2 crop=corn kg=2000 moisture=18.00 damage=4.00
      """
    expect send("a", "WAIT truck") == "OK"
    expect send("a", "DELIVERY a") == """
      OK 3
      received crop=corn kg=6000 moisture=18.00 damage=4.00
      bin 2 kg=4000
      shipment t kg=2000
      """
  })
}

test "a move carries on after the server is killed with two deliveries in the buckets" {
  with_server(() => {
    cover_gate()
    expect send("a", "MOVE 1 2 15000") == "OK kg=15000"
    wait(125s)
    for ticket in ["a", "b"] { expect send("b", "DELIVERY {ticket}").contains("\nlift kg=") }

    kill()
    start([])
    expect write_bytes("c", "WAIT lift\n", 5m).bytes() == "OK\n"
    expect send("c", "BINS") == """
      OK 2
      bin 1 capacity=50000 kg=0
      bin 2 capacity=50000 crop=corn kg=15000 moisture=15.00 damage=2.20
      """
    expect send("c", "BIN 2") == """
      OK 2
      layer delivery=a crop=corn kg=6000 moisture=18.00 damage=4.00
      layer delivery=b crop=corn kg=9000 moisture=13.00 damage=1.00
      """
  })
}

test "whatever fails, a move's layers land once and in order" {
  with_server(() => {
    cover_gate(60, 30)
    layers = send("a", "BIN 1")
    expect send("a", "MOVE 1 2 90") == "OK kg=90"
    simulate(() => wait(14s))

    expect send("b", "WAIT lift") == "OK"
    expect send("b", "BIN 1") == "OK 0" and send("b", "BIN 2") == layers
  })
}

test "when one caller moves the grain that another is ordering, only one gets it" {
  with_server(() => {
    stock_bins()
    (moved, shipped) = simulate(only: [], () => {
      tasks.all(() => send("a", "MOVE 1 2 300"), () => send("b", "SHIP t corn 400 14"))
    })

    expect_accepted(["WAIT lift", "WAIT truck"])
    places = send("a", "DELIVERY dry")
    if moved == "OK kg=300" {
      // The blend was planned either before the move began, or after.
      expect shipped.starts_with("ERR changed") or shipped.starts_with("ERR short")
      expect places.lines()[2..] == ["bin 2 kg=300"]
    } else {
      expect moved.starts_with("ERR gate_in_use") and shipped.starts_with("OK")
      expect send("a", "SHIPMENT t") == blended_truck
    }
  })
}

// ## Sending a truck off early

// Leaves a under b in bin 1, and c in bin 2, with the spout over it.
fn stock_dry_corn() {
  expect_accepted(["BUILD 1 50000", "BUILD 2 50000"])
  store(1, "a", "corn 6000 12 1")
  store(1, "b", "corn 9000 13 2")
  store(2, "c", "corn 15000 13 3")
}

fn wait_until_loaded(kg: Int) {
  while not send("watcher", "STATUS").contains(" kg={kg} of=") { wait(200ms) }
}

test "FINISH answers another caller's WAIT" {
  with_server(() => {
    stock_dry_corn()
    expect_accepted(["SHIP t corn 10000 15 1"])
    expect poll("waiter", "WAIT truck\n") == ""
    wait_until_loaded(7_000)
    expect poll("waiter") == ""
    expect send("b", "FINISH t") == "OK kg=7000" and poll("waiter") == "OK"
  })
}

test "a FINISH outlasts a crash, and the move beside it carries on" {
  with_server(() => {
    stock_dry_corn()
    expect_accepted(["SHIP t corn 10000 15 2", "MOVE 1 2 15000"])
    wait_until_loaded(2_000)
    expect send("a", "FINISH t") == "OK kg=2000"

    kill()
    start([])
    expect send("b", "WAIT truck") == "OK"
    expect write_bytes("b", "WAIT lift\n", 10m).bytes() == "OK\n"
    expect send("b", "DELIVERY c").lines()[2..] == ["bin 2 kg=13000", "shipment t kg=2000"]
    expect send("b", "BIN 1") == "OK 0"
    expect send("b", "BIN 2") == """
      OK 3
      layer delivery=c crop=corn kg=13000 moisture=13.00 damage=3.00
      layer delivery=a crop=corn kg=6000 moisture=12.00 damage=1.00
      layer delivery=b crop=corn kg=9000 moisture=13.00 damage=2.00
      """
  })
}

test "whatever fails, a truck that's still too wet leaves with the weight that FINISH gave" {
  with_server(() => {
    cover_gate(200, 400)
    expect_accepted(["SHIP t corn 600 15"])
    wait_until_loaded(100)
    reply = simulate(() => {
      first_reply = send("a", "FINISH t")
      wait(5s)
      first_reply
    })

    expect send("b", "WAIT truck") == "OK"
    retried = send("b", "FINISH t")
    if reply.starts_with("OK") { expect retried == reply }

    // A FINISH that was lost, or that came after the truck was full, leaves it the whole order.
    kg = if retried == "OK kg=600" { 600 } else { 500 }
    expect retried == "OK kg={kg}"
    expect send("b", "SHIPMENT t").contains("loaded crop=corn kg={kg} ")
    expect send("b", "GATES t").lines()[1..].map(line => line.cut_last('=').1 else "")
      == ["1:200", "1:{kg - 200}"]
  })
}

test "when two callers send a truck off as a third orders the next, both are told its weight" {
  with_server(() => {
    stock_bins()
    expect_accepted(["SHIP t corn 300 14 1"])
    wait_until_loaded(100)
    (first, second, shipped) = simulate(only: [], () => {
      tasks.all(
        () => send("a", "FINISH t"),
        () => send("b", "FINISH t"),
        () => send("c", "SHIP u corn 300 20 2"),
      )
    })

    expect first == second
    expect send("a", "DELIVERY dry").ends_with("shipment t {first.trim_prefix("OK ")}")
    if shipped.starts_with("ERR bay_in_use") { expect_accepted(["SHIP u corn 300 20 2"]) }
    expect send("a", "WAIT truck") == "OK"
    expect send("a", "DELIVERY wet").lines()[2..] == ["shipment u kg=300"]
  })
}

// ## The store's checks let fair work through

type DrawnBin = Int where 1 <= it <= 3
data DrawnLoad { bin: DrawnBin, kg: Kg, moisture: Percent, damage: Percent }
type DrawnLoads = List<DrawnLoad> where 1 <= it.size <= 4

// Lifts each load, and ships as much as a truck takes, at the lowest limit that's sure to be met.
fn expect_lifted_and_shipped(loads: DrawnLoads) {
  with_fast_server(() => {
    for bin in 1..=3 { expect_accepted(["BUILD {bin} 1000000000"]) }
    for at, load in loads {
      store(load.bin, "d{at}", "corn {load.kg} {load.moisture} {load.damage}", pit: at + 1)
    }

    kg = min(loads.sum(load => load.kg), 100_000)
    wettest = loads.max_by(load => load.moisture) else panic("there's a load")
    expect_accepted(["SHIP t corn {kg} {wettest.moisture}", "WAIT truck"])
    expect send("a", "SHIPMENT t").contains("loaded crop=corn kg={kg} ")
  })
}

test "any grain is lifted and shipped" (loads: DrawnLoads) { expect_lifted_and_shipped(loads) }

test "grain at the ends of every scale is lifted and shipped" {
  ends: List<Percent> = [0, 100]
  expect_lifted_and_shipped([
    DrawnLoad { bin: 1, kg: each(1, 100_000), moisture: each(ends), damage: each(ends) },
  ])
}

test "a thousand layers with the longest names are lifted and moved, and leave on one truck" {
  set_time_limit(120s)
  with_fast_server(() => {
    crop = "c".repeat(32)
    expect_accepted(["BUILD 1 1000"])
    for i in 0..1_000 {
      expect send("a", "RECEIVE {i.zero_pad(32)} 1 {crop} 1 14 1\nLIFT 1 1\nWAIT lift")
        == "OK\nOK kg=1\nOK"
    }

    expect_accepted(["BUILD 2 1000", "AIM 2", "WAIT spout"])
    expect send("a", "MOVE 1 2 1000000000") == "OK kg=1000" and send("a", "WAIT lift") == "OK"
    expect_accepted(["SHIP {crop} {crop} 1000 14", "WAIT truck"])
    expect send("a", "SHIPMENT {crop}").starts_with("OK 1002\n")
  })
}

// ## Waiting for a job

// Has the request reach the disk together with the machinery's next second, whose own sync is slow,
// so that nobody can see the plant between the two. SHIP is planned on what's already on disk, so
// the best that it can do is to keep asking.
fn send_with_next_second(request: Str) -> Text {
  set_disk_fault(:slow(2s))
  wait(1.2s)
  set_disk_fault(:ok)
  for _ in 0..30 {
    reply = send("b", request)
    if not reply.starts_with("ERR bay_in_use") { return reply }
  }

  panic("the truck never left")
}

test "WAIT lift is answered when its grain is in the bin, though another lift has begun" {
  with_server(() => {
    expect_accepted(["BUILD 1 900000", "RECEIVE a 1 corn 100 14 1", "RECEIVE b 2 corn 100000 14 1"])
    expect send("a", "LIFT 1 1\nWAIT lift") == "OK kg=100"
    wait(11s)
    expect send("b", "LIFT 2 1").starts_with("ERR flowing") and poll("a") == ""

    expect send_with_next_second("LIFT 2 1") == "OK kg=100000"
    expect poll("a") == "OK"
    expect send("a", "STATUS").contains("lift running pit=2 delivery=b")
    expect send("a", "DELIVERY a")
      == "OK 2\nreceived crop=corn kg=100 moisture=14.00 damage=1.00\nbin 1 kg=100"
  })
}

test "after STOP, WAIT lift lasts until the buckets are empty, and not for the delivery's next run" {
  with_server(() => {
    expect_accepted(["BUILD 1 900000", "RECEIVE a 1 corn 100000 14 1"])
    expect send("a", "LIFT 1 1\nWAIT lift") == "OK kg=100000"
    wait(20s)
    expect send("b", "STOP") == "OK"
    wait(9s)
    expect send("b", "STATUS").contains("to_scoop=0 in_buckets=50\n") and poll("a") == ""

    expect send_with_next_second("LIFT 1 1") == "OK kg=99000"
    expect poll("a") == "OK"
  })
}

test "WAIT lift is answered when its move has landed, though the same move has begun again" {
  with_server(() => {
    stock_bins()
    expect send("a", "MOVE 1 2 100\nWAIT lift") == "OK kg=100"
    wait(11s)
    expect send("b", "MOVE 1 2 100").starts_with("ERR flowing") and poll("a") == ""

    expect send_with_next_second("MOVE 1 2 100") == "OK kg=100"
    expect poll("a") == "OK"
    expect send("a", "STATUS").contains("lift moving from=1 to=2")
    expect send("a", "DELIVERY dry").ends_with("bin 2 kg=100")
  })
}

test "WAIT truck is answered when its truck is loaded, though another is in the bay" {
  with_server(() => {
    expect_accepted(["BUILD 1 900000"])
    store(1, "a", "corn 100000 14 1")
    expect send("a", "SHIP first corn 1000 14\nWAIT truck").lines().size == 3
    wait(9s)
    expect send("b", "SHIP second corn 90000 14").starts_with("ERR bay_in_use") and poll("a") == ""

    expect send_with_next_second("SHIP second corn 90000 14").starts_with("OK")
    expect poll("a") == "OK"
    expect send("a", "SHIPMENT first").lines()[2]
      == "loaded crop=corn kg=1000 moisture=14.00 damage=1.00"
  })
}

test "WAIT spout lasts through a change of aim, and not for the turn after it has come to rest" {
  with_server(() => {
    expect_accepted(["BUILD 3 100", "BUILD 7 100", "BUILD 15 100"])
    expect send("a", "AIM 3\nWAIT spout") == "OK"
    expect send("b", "AIM 7") == "OK"
    wait(5s)
    expect send("b", "STATUS").contains("spout turning at=6 to=7") and poll("a") == ""

    expect send_with_next_second("AIM 15") == "OK"
    expect poll("a") == "OK"
    expect send("a", "STATUS").contains("spout turning at=7 to=15")
  })
}

type JobSize = Int where 2 <= it <= 4
data DrawnJob { size: JobSize, follows_at_once: Bool }
type DrawnJobs = List<DrawnJob> where 2 <= it.size <= 4

test "every WAIT is answered just when its own job ends, however soon the next one follows" (
  machine: plant.Machine,
  jobs: DrawnJobs,
) {
  with_server(() => {
    for bin in 1..=17 { expect_accepted(["BUILD {bin} 9000"]) }
    if machine is :truck { store(1, "stock", "corn 1600 14 0") }
    for at, job in jobs {
      expect_accepted(["RECEIVE d{at} {at + 1} corn {50 * job.size + 1} 14 0"])
    }

    for at, job in jobs {
      outlet = 1 + jobs[..=at].sum(it => it.size)
      (request, in_last_second) = match machine {
        :spout => ("AIM {outlet}", "at={outlet - 1} to={outlet}")
        :lift => ("LIFT {at + 1} 1", "d{at} to_scoop=0 in_buckets=1\n")
        :truck => ("SHIP t{at} corn {100 * job.size} 14", "t{at} kg={100 * job.size - 100} ")
      }

      if at > 0 and job.follows_at_once {
        expect send_with_next_second(request).starts_with("OK")
      } else {
        wait(1.2s)
        expect send("b", request).starts_with("OK")
      }

      if at > 0 { expect poll("early") == "OK" and poll("late") == "OK" }

      expect poll("early", "WAIT {machine.name}\n") == ""
      while not send("b", "STATUS").contains(in_last_second) { expect poll("early") == "" }
      expect poll("late", "WAIT {machine.name}\n") == "" and poll("early") == ""
    }
  })
}
