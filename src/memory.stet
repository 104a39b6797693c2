// Whether the memory limit has room for the plant and its machinery.
// README.md gives these rules, and NOTES.md the amounts.
import runtime
import serving
import tasks
import server/config
import ./grain
import ./plant { database }

// Past seven eighths of the limit, the runtime starts to stop even small requests. A plant stops
// growing at three quarters, so one that filled its own limit passes.
pub fn check_plant_fits() {
  limit = runtime.read(:memory_limit) else return
  _ = tasks.sleep(20ms)  // The runtime's samples leave out the program's code until it has waited.
  in_use = runtime.read(:memory) else return

  // Once the machinery has run for a second, the store holds three more copies of the bay.
  needed = in_use + 3 * bay_bytes()
  if needed <= serving.Split.calls.of(limit) { return }

  fail config.exit_error(
    1,
    "too little memory: the plant would take {100 * needed / limit}% of it, so raise STET_MEMORY",
  )
}

// The store lets a tick begin at up to three quarters of the limit, but it may keep two more copies
// of the bay afterwards. With a small limit, those could leave no room to answer anyone.
pub fn has_room_for_tick() -> Bool {
  runtime.reserve(2 * bay_bytes(), is_lasting: false) is not none
}

fn bay_bytes() -> Size {
  layers_to_come = database.state().bay?.draws.sum(draw => draw.layers.size) else 0
  layers_to_come * grain.max_layer_bytes
}
