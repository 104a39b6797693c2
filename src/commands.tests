// These tests send lines to a plant, with no network, disk or clock.
import ./refusal { Refusal }
import ./reports

// Returns the reply, or just the name of a refusal. As in the store, a refused edit is discarded.
fn Plant.send(edit self, line: Str) -> Text {
  var draft = copy self
  reply = match protocol.parse(line) {
    :query(query) => reports.answer(draft, query)
    :command(command) => run(edit draft, command)
    :wait(machine) => {
      while draft.is_busy(machine) { draft.run_one_second() }
      "OK"
    }
  } catch Refusal(reason) {
    return reason.name
  }

  self = draft
  reply
}

fn Plant.run_for(edit self, seconds: Int) {
  for _ in 0..seconds { @run_one_second() }
}

fn plant_after(lines: [Str]) -> Plant {
  var plant = Plant()
  for line in lines { expect plant.send(line).starts_with("OK") }

  plant
}

test "a malformed request is told why" {
  var plant = Plant()
  for (line, refusal) in [
    ("", "unknown"),
    ("build 1 5", "unknown"),
    ("BUILD 1", "args"),
    ("BUILD 0 5", "bad"),
    ("BUILD 25 5", "bad"),
    ("BUILD 1 0", "bad"),
    ("BUILD 1 99999999999999999999", "bad"),
    ("RECEIVE a 5 corn 10 14 0", "bad"),
    ("RECEIVE a 1 Corn 10 14 0", "bad"),
    ("RECEIVE é 1 corn 10 14 0", "bad"),
    ("RECEIVE a 1 corn 0 14 0", "bad"),
    ("RECEIVE a 1 corn 100001 14 0", "bad"),
    ("RECEIVE a 1 corn 10 14.001 0", "bad"),
    ("RECEIVE a 1 corn 10 -1 0", "bad"),
    ("RECEIVE a 1 corn 10 14 100.01", "bad"),
  ] {
    expect plant.send(line) == refusal
  }
}

test "a pit holds one delivery, and a ticket is used once" {
  var plant = plant_after(["RECEIVE a 2 corn 9000 15.5 1.25"])
  expect plant.send("RECEIVE b 2 corn 10 14 0") == "pit_in_use"
  expect plant.send("RECEIVE a 1 corn 10 14 0") == "exists"
  expect plant.send("RECEIVE a 2 corn 9000 15.5 1.25") == "exists"
  expect plant.send("PITS") == "OK 1\npit 2 delivery=a crop=corn kg=9000 moisture=15.50 damage=1.25"
}

test "the spout turns the shorter way, and can be sent elsewhere as it goes" {
  var plant = plant_after(["BUILD 2 100", "BUILD 20 100", "AIM 20"])
  plant.run_for(2)
  expect plant.send("STATUS").lines()[1] == "spout turning at=23 to=20"
  expect plant.send("AIM 3") == "missing"
  expect plant.send("AIM 2") == "OK"
  plant.run_for(3)
  expect plant.send("STATUS").lines()[1] == "spout still at=2"
}
