// These tests break each of the store's rules on purpose, which the commands never do.
import ./samples { load }

// Returns the rule that an edit breaks, in a plant whose truck has 100 kg of the 200 it ordered.
fn broken_rule(make_edit: fn(edit Plant) fails Refusal | Jam) -> Text {
  var before = Plant()
  before.build_bin(1, 1_000)
  before.receive(1, load("a", 300))
  _ = before.start_lift(1, 1)
  while before.has_busy_machine() { before.run_one_second() }

  order = Order { crop: "corn", kg: 200, moisture: 14 }
  before.start_shipment("t", order, before.stock_for(order, []))
  before.run_one_second()

  var after = copy before, tx = saved_state.fake_tx("", Moment.epoch())
  make_edit(edit after)
  saved_state.run_rules(before, after, edit tx)
  if tx.broken_rule is some(rule) { "{rule}" } else { "none" }
}

test "ordinary changes break no rule" {
  expect broken_rule(plant => plant.run_one_second()) == "none"
  expect broken_rule(plant => plant.receive(2, load("b", 5))) == "none"
}

test "grain can't vanish, appear or be relabeled" {
  rule = "every kilogram traces to its delivery"
  expect broken_rule(plant => { _ = plant.bin_to_edit(1).draw(1) }) == rule
  expect broken_rule(plant => plant.pits.put(2, load("a", 1))) == rule
  expect broken_rule(plant => plant.cargo.put(("t", "a"), load("b", 100))) == rule
  expect broken_rule(plant => plant.cargo.put(("t", "a"), load("a", 100, 13))) == rule
  expect broken_rule(plant => plant.deliveries.put("b", load("b", 1))) == rule
  expect broken_rule(plant => {
    plant.elevator.start_lift(1, load("a", 1), 1)  // The pit is empty.
    _ = plant.elevator.run_one_second(none)
  }) == rule

  expect broken_rule(plant => {
    plant.elevator.start_move(1, 1, 1)
    _ = plant.elevator.run_one_second(load("a", 1))  // It's still in the bin too.
  }) == rule
}

test "an order can't be erased, and grain can't go to a truck that isn't in the bay" {
  rule = "history is never rewritten"
  expect broken_rule(plant => plant.shipments.remove("t")) == rule
  portion = Portion { bin: 1, layer: load("a", 1) }
  expect broken_rule(plant => plant.move_to_truck("other", portion)) == rule
}

test "a truck can't leave half loaded" {
  expect broken_rule(plant => { plant.bay = none }) == "a truck leaves with what was ordered"
}

test "a truck can't leave with another weight than FINISH gave" {
  expect broken_rule(plant => { _ = plant.finish_shipment("t") }) == "none"
  expect broken_rule(plant => plant.finishes.put("other", 0)) == "history is never rewritten"
  kg = each(0, 99, 101)
  expect broken_rule(plant => {
    plant.finishes.put("t", kg)
    plant.bay = none
  }) == "a truck leaves with what was ordered"
}

test "a truck can't leave too wet, or with another crop" {
  order = Order { crop: "corn", kg: 10, moisture: 14 }
  var before = Plant()
  before.bay = Loading.start("t", order, [Draw { bin: 1, layers: [load("a", 10)] }])
  for (cargo, may_leave) in [
    (load("a", 10), true),
    (load("a", 10, 14.01), false),
    (load("a", 10, crop: "oats"), false),
  ] {
    var after = Plant()
    after.shipments.put("t", order)
    after.cargo.put(("t", "a"), cargo)
    expect audit.fills_orders(before, after) == may_leave
  }
}

// ## Plants that no request could lead to

pub type Check = scoop | pour | draw | move

// Starts a job that will fail that check.
pub fn start_unsound_job(edit plant: Plant, failing: Check) {
  plant.build_bin(1, 10)
  match failing {
    :scoop => plant.elevator.start_lift(1, load("a", 10), 1)  // The pit is empty.
    :move => plant.elevator.start_move(1, 1, 10)              // The bin is empty.
    :pour => {
      plant.receive(1, load("a", 11))
      plant.elevator.start_lift(1, load("a", 11), 1)  // The bin is too small.
    }
    :draw => {
      order = Order { crop: "corn", kg: 10, moisture: 14 }
      plant.bay = Loading.start("t", order, [Draw { bin: 1, layers: [load("a", 10)] }])
    }
  }
}
