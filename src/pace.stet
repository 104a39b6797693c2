// Runs the machinery in real time. Each tick is a saved change, so after a crash the plant carries
// on from its last one. Time in which it couldn't run or save isn't made up.
import error
import tasks
import server/rules
import ./memory
import ./plant { database }

const usual_ticks_per_second = 10
const max_seconds_per_tick = 20  // Callers' changes wait for a tick, so it has to stay short.

pub type Speed = Int where 1 <= it <= 10_000  // The plant's seconds in each real one.

pub fn run_machinery(speed: Speed) {
  seconds_per_tick = min(speed.ceil_div(usual_ticks_per_second), max_seconds_per_tick)
  while not tasks.is_canceled() {
    tick(seconds_per_tick, 1s * seconds_per_tick / speed) catch e {
      Log.line("the machinery is paused: {e}")
      _ = tasks.sleep(5s)
    }
  }
}

// An idle plant waits here, and writes nothing.
fn tick(seconds: Int, real_time: Duration) {
  news = database.watch(plant => plant.has_busy_machine())
  if not news.key.wait_until(forever, () => news.is_due()) { return }
  if tasks.sleep(real_time) is not :woke { return }

  if not memory.has_room_for_tick() { fail error.new(507, "memory is too full") }
  database.change(rules.no_caller(), (plant, _) => plant.run_for(seconds))
}
