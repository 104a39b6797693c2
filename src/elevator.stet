// The bucket lift, which carries grain up from a pit, and the spout at its top, which turns to any
// of a ring of outlets. They share one Motion, so only one of them can be moving.
import server/store
import ./bins { BinId, outlet_count }
import ./grain { Grain, Layer }
import ./refusal { Refusal }

const pit_count = 4
const lift_kg_per_second = 50
const seconds_to_top = 10

pub type PitId = Int where 1 <= it <= pit_count
pub type Scoop = Int where 0 <= it <= lift_kg_per_second

// One run of the lift, which carries grain from one delivery.
pub data Run {
  pit: PitId,
  grain: Grain,
  kg_to_scoop: Size,
  buckets: List<Scoop>,  // What was scooped in each of the last seconds, from the top down.
}

// What moved in one second, out of the pit and out of the spout.
pub data Flow { pit: PitId, scooped: Layer?, poured: Layer? }

pub type Motion = still | turning(to: BinId) | lifting(Run)

pub type Elevator {
  pub readonly outlet: BinId = 1,  // Where the spout is now.
  pub readonly motion: Motion = :still,
  pub readonly job_number: Size = 0,  // It goes up whenever the lift or the spout starts from rest.
}
  // The spout never turns with grain in the lift.
  claim every method {
    if @outlet != old @outlet { old @kg_in_lift() == 0 and @kg_in_lift() == 0 }
  }
  // Grain enters and leaves the lift only as a Flow.
  claim every method except [run_one_second] { @kg_in_lift() == old @kg_in_lift() }
  // Only `start_lift` starts the lift, so its checks can't be skipped.
  claim every method except [start_lift] {
    if @motion is :lifting(_) { old @motion is :lifting(_) }
  }

pub Elevator is store.Row

pub fn Elevator.new() -> Elevator { Elevator {} }

pub fn Elevator.kg_in_lift(self) -> Int {
  if @motion is :lifting(run) { run.buckets.sum() } else { 0 }
}

// In the order that it will be poured.
pub fn Elevator.grain_in_lift(self) -> List<Layer> {
  :lifting(run) = @motion else return []
  if @kg_in_lift() == 0 { [] } else { [Layer { grain: run.grain, kg: @kg_in_lift() }] }
}

// It's carrying on with what it was doing, or it's at rest.
pub spec fn Elevator.has_no_new_job(self, was: Elevator) -> Bool {
  @job_number == was.job_number and match @motion {
    :still => true
    :turning(_) => was.motion is :turning(_)
    :lifting(_) => was.motion is :lifting(_)
  }
}

pub fn Elevator.aim(edit self, to: BinId) {
  claim fails == (old @motion is :lifting(_))

  if @motion is :lifting(_) { fail Refusal.flowing }
  if @motion is :still and to != @outlet { @job_number += 1 }
  @motion = if to == @outlet { :still } else { :turning(to) }
}

// The caller names the bin, since someone else may have aimed the spout after they did.
pub fn Elevator.start_lift(edit self, pit: PitId, load: Layer, bin: BinId) {
  claim succeeds == (old @motion is :still and old @outlet == bin)

  match @motion {
    :lifting(_) => fail Refusal.flowing
    :turning(_) => fail Refusal.turning
    :still => if @outlet != bin { fail Refusal.misaimed }
  }

  @job_number += 1
  buckets = List.filled(seconds_to_top, Scoop(0))
  @motion = :lifting(Run { pit, grain: load.grain, kg_to_scoop: load.kg, buckets })
}

// The lift runs on until its buckets are empty.
pub fn Elevator.close_pit(edit self) {
  if edit @motion is :lifting(run) { run.kg_to_scoop = 0 }
}

pub fn Elevator.run_one_second(edit self) -> Flow? {
  // In a second when grain flows, the spout stays put, and the lift spills nothing.
  claim if result is not none { @outlet == old @outlet }
  claim @kg_in_lift()
    == old @kg_in_lift() + (result?.scooped?.kg else 0) - (result?.poured?.kg else 0)

  match edit @motion {
    :still => none
    :turning(to) => {
      @outlet = next_outlet(@outlet, to)
      if @outlet == to { @motion = :still }
      none
    }
    :lifting(run) => {
      flow = run.advance()
      if run.kg_to_scoop == 0 and run.buckets.sum() == 0 { @motion = :still }
      flow
    }
  }
}

fn Run.advance(edit self) -> Flow {
  scooped = min(@kg_to_scoop, lift_kg_per_second)
  @kg_to_scoop -= scooped
  @buckets.push(scooped)
  poured = @buckets.remove(0)
  Flow { pit: @pit, scooped: @layer_of(scooped), poured: @layer_of(poured) }
}

fn Run.layer_of(self, kg: Scoop) -> Layer? {
  if kg == 0 { none } else { Layer { grain: @grain, kg } }
}

// The spout passes one outlet a second, and goes the shorter way around.
fn next_outlet(from: BinId, to: BinId) -> BinId {
  step = if (to - from).floor_mod(outlet_count) <= outlet_count / 2 { 1 } else { -1 }
  (from - 1 + step).floor_mod(outlet_count) + 1
}
