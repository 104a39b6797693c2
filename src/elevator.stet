// The spout, which turns to any of a ring of outlets.
import server/store
import ./bins { BinId, outlet_count }

pub type Motion = still | turning(to: BinId)

pub type Elevator {
  pub readonly outlet: BinId = 1,  // Where the spout is now.
  pub readonly motion: Motion = :still,
}

pub Elevator is store.Row

pub fn Elevator.new() -> Elevator { Elevator {} }

pub fn Elevator.aim(edit self, to: BinId) {
  @motion = if to == @outlet { :still } else { :turning(to) }
}

pub fn Elevator.run_one_second(edit self) {
  match @motion {
    :still => {}
    :turning(to) => {
      @outlet = next_outlet(@outlet, to)
      if @outlet == to { @motion = :still }
    }
  }
}

// The spout passes one outlet a second, and goes the shorter way around.
fn next_outlet(from: BinId, to: BinId) -> BinId {
  step = if (to - from).floor_mod(outlet_count) <= outlet_count / 2 { 1 } else { -1 }
  (from - 1 + step).floor_mod(outlet_count) + 1
}
