// What the process's memory limit has room for. README.md gives these rules.
import runtime
import serving
import tasks
import server/config
import ./grain
import ./plant { database }

// The bytes that the orders being worked out may use between them, or none if there's no limit.
// Other requests' memory isn't taken off, so waiting for them wouldn't make this any more.
pub fn room_for_orders() -> Size? {
  limit = try runtime.read(:memory_limit)
  lasting = (try runtime.read(:memory_long_lived)) + (try runtime.read(:code_memory))
  max(serving.may_hold(lasting, limit), 0)
}

// Past seven eighths of the limit, the runtime starts to stop even small requests. A plant stops
// growing at three quarters, so one that filled its own limit passes.
pub fn check_plant_fits() {
  limit = runtime.read(:memory_limit) else return
  _ = tasks.sleep(20ms)  // The runtime's samples leave out the program's code until it has waited.
  in_use = runtime.read(:memory) else return

  // Once the machinery has run for a second, the store holds three more copies of the bay.
  layers_to_come = database.state().bay?.draws.sum(draw => draw.layers.size) else 0
  needed = in_use + 3 * layers_to_come * grain.max_layer_bytes
  if needed <= serving.Split.calls.of(limit) { return }

  (needed_mb, limit_mb) = (needed.ceil_div(1 << 20), limit >> 20)
  fail config.exit_error(
    1,
    "too little memory: the plant takes {needed_mb} MB of a {limit_mb} MB limit, so raise STET_MEMORY",
  )
}
