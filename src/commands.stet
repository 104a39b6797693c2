// The requests that change the plant.
import ./plant { Plant }
import ./protocol { Command }

// Returns the reply.
pub fn run(edit plant: Plant, command: Command) -> Text {
  match command {
    :build(bin, capacity) => plant.build_bin(bin, capacity)
    :receive(pit, load) => plant.receive(pit, load)
    :aim(bin) => plant.aim(bin)
    :lift(pit, bin) => return "OK kg={plant.start_lift(pit, bin)}"
    :stop => plant.stop_lift()
  }

  "OK"
}
