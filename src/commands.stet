// The requests that change the plant.
import ./grain { Ticket }
import ./plant { Plant }
import ./protocol { Command }

// Returns the reply.
pub fn run(edit plant: Plant, command: Command) -> Text {
  // The plant is asked for just what the caller asked for.
  claim before Plant.build_bin(_, bin, capacity) { command == :build(bin, capacity) }
  claim before Plant.receive(_, pit, load) { command == :receive(pit, load) }
  claim before Plant.aim(_, bin) { command == :aim(bin) }
  claim before Plant.start_lift(_, pit, bin) { command == :lift(pit, bin) }
  claim before Plant.start_move(_, from, to, kg) { command == :move(from, to, kg) }
  claim before Plant.stop_lift(_) { command == :stop }
  claim before Plant.finish_shipment(_, shipment) { command == :finish(shipment) }

  // Only its own FINISH changes the weight that a truck is due.
  claim every shipment: Ticket {
    command == :finish(shipment)
      or plant.finishes.row(shipment) == (old plant.finishes).row(shipment)
  }

  match command {
    :build(bin, capacity) => plant.build_bin(bin, capacity)
    :receive(pit, load) => plant.receive(pit, load)
    :aim(bin) => plant.aim(bin)
    :lift(pit, bin) => return "OK kg={plant.start_lift(pit, bin)}"
    :move(from, to, kg) => return "OK kg={plant.start_move(from, to, kg)}"
    :stop => plant.stop_lift()
    :finish(shipment) => return "OK kg={plant.finish_shipment(shipment)}"
  }

  "OK"
}
