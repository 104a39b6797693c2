// The bucket lift, which carries grain up from a pit or a bin, and the spout at its top, which
// turns to any of a ring of outlets. They share one Motion, so only one of them can be at work.
import server/store
import ./bins { BinId, max_capacity, outlet_count }
import ./grain { Grain, Layer }
import ./proofs/grain_order { kilograms, kilograms_in }
import ./proofs/soundness { kg_if_any, kg_lifted }
import ./refusal { Refusal }

const pit_count = 4
const lift_kg_per_second = 50
const seconds_to_top = 10

pub type PitId = Int where 1 <= it <= pit_count
pub type Scoop = Int where 0 <= it <= lift_kg_per_second
pub type MoveKg = Int where 1 <= it <= max_capacity  // A move may take all of the largest bin.

// The lift's two jobs keep their buckets in different shapes. A run has only one delivery, so it
// keeps just a weight for each bucket, and its empty buckets time the ride to the top. A move may
// have another delivery in each, so it keeps layers. Those can't be empty, so it counts the seconds
// instead. Both shapes are in saved plants, so making them one would take an upgrade of the data.

// One run of the lift, which carries grain from a pit.
pub data Run {
  pit: PitId,
  grain: Grain,
  kg_to_scoop: Size,
  buckets: List<Scoop>,  // What was scooped in each of the last seconds, from the top down.
}

// A job of the lift that carries grain from the bottom of a bin to the bin under the spout.
pub data Move {
  from: BinId,
  kg_to_scoop: Size,
  seconds_to_first_pour: Size,
  buckets: List<Layer>,  // Those that hold grain, from the top down. None between them is empty.
}

// Some of what's in the buckets. Unlike a Layer, it may weigh nothing, and it copies no names.
pub data Riding { grain: read Grain, kg: Int }

pub type Source = pit(PitId) | bin(BinId)

// What moved in one second, out of the source and out of the spout.
pub data Flow { source: Source, scooped: Layer?, poured: Layer? }

pub type Motion = still | turning(to: BinId) | lifting(Run) | moving(Move)

pub type Elevator {
  pub readonly outlet: BinId = 1,  // Where the spout is now.
  pub readonly motion: Motion = :still,
  pub readonly job_number: Size = 0,  // It goes up whenever the lift or the spout starts from rest.
}
  // The spout never turns with grain in the lift.
  claim every method {
    if @outlet != old @outlet { old @kg_in_lift() == 0 and @kg_in_lift() == 0 }
  }
  // Grain enters and leaves the lift only as a Flow.
  claim every method except [run_one_second] { @kg_in_lift() == old @kg_in_lift() }
  // Only `start_lift` and `start_move` start the lift, so their checks can't be skipped.
  claim every method except [start_lift] {
    if @motion is :lifting(_) { old @motion is :lifting(_) }
  }
  claim every method except [start_move] {
    if @motion is :moving(_) { old @motion is :moving(_) }
  }

pub Elevator is store.Row

pub fn Elevator.new() -> Elevator { Elevator {} }

pub fn Elevator.is_flowing(self) -> Bool { @motion is :lifting(_) | :moving(_) }

// A move keeps its bin's gate until its buckets are empty.
pub fn Elevator.uses_gate(self, bin: BinId) -> Bool {
  @motion is :moving(move) and move.from == bin
}

// In the order that it will be poured. Code that asks what's in the lift goes through here, and
// needn't know the two shapes of buckets.
pub fn Elevator.grain_in_lift(self) -> List<Riding> {
  claim never panics
  claim every kind: Grain {
    result.sum(it => if it.grain == kind { it.kg } else { 0 }) == kg_lifted(self, kind)
  }

  match @motion {
    :still | :turning(_) => []
    :lifting(run) => [Riding { grain: run.grain, kg: run.buckets.sum() }]
    :moving(move) => move.buckets.map(layer => Riding { grain: layer.grain, kg: layer.kg })
  }
}

pub fn Elevator.kg_in_lift(self) -> Int { @grain_in_lift().sum(it => it.kg) }

// It's carrying on with what it was doing, or it's at rest.
pub spec fn Elevator.has_no_new_job(self, was: Elevator) -> Bool {
  @job_number == was.job_number and match @motion {
    :still => true
    :turning(_) => was.motion is :turning(_)
    :lifting(_) => was.motion is :lifting(_)
    :moving(_) => was.motion is :moving(_)
  }
}

pub fn Elevator.aim(edit self, to: BinId) {
  claim fails == (old @motion is :lifting(_) | :moving(_))

  if @is_flowing() { fail Refusal.flowing }
  if @motion is :still and to != @outlet { @job_number += 1 }
  @motion = if to == @outlet { :still } else { :turning(to) }
}

pub fn Elevator.start_lift(edit self, pit: PitId, load: Layer, bin: BinId) {
  claim succeeds == (old @motion is :still and old @outlet == bin)

  @check_can_start(bin)
  @job_number += 1
  buckets = List.filled(seconds_to_top, Scoop(0))
  @motion = :lifting(Run { pit, grain: load.grain, kg_to_scoop: load.kg, buckets })
}

pub fn Elevator.start_move(edit self, from: BinId, to: BinId, kg: MoveKg) {
  claim succeeds == (old @motion is :still and old @outlet == to)

  @check_can_start(to)
  @job_number += 1
  @motion =
    :moving(Move { from, kg_to_scoop: kg, seconds_to_first_pour: seconds_to_top, buckets: [] })
}

// The caller names the bin, since someone else may have aimed the spout after they did.
fn Elevator.check_can_start(self, bin: BinId) {
  match @motion {
    :lifting(_) | :moving(_) => fail Refusal.flowing
    :turning(_) => fail Refusal.turning
    :still => if @outlet != bin { fail Refusal.misaimed }
  }
}

// The lift runs on until its buckets are empty.
pub fn Elevator.stop_scooping(edit self) {
  match edit @motion {
    :still | :turning(_) => {}
    :lifting(run) => run.kg_to_scoop = 0
    :moving(move) => move.kg_to_scoop = 0
  }
}

// `at_gate` is the layer that a move is to scoop from next.
pub fn Elevator.run_one_second(edit self, at_gate: Layer?) -> Flow? {
  // In a second when grain flows, the spout stays put, and the lift spills nothing.
  claim if result is not none { @outlet == old @outlet }
  claim @kg_in_lift()
    == old @kg_in_lift() + (result?.scooped?.kg else 0) - (result?.poured?.kg else 0)

  // It doesn't relabel anything either.
  claim every kind: Grain {
    kg_lifted(self, kind)
      == kg_lifted(old self, kind)
        + kg_if_any(result?.scooped, kind)
        - kg_if_any(result?.poured, kind)
  }

  match edit @motion {
    :still => none
    :turning(to) => {
      @outlet = next_outlet(@outlet, to)
      if @outlet == to { @motion = :still }
      none
    }
    :lifting(run) => {
      flow = run.advance()
      if run.kg_to_scoop == 0 and run.buckets.sum() == 0 { @motion = :still }
      flow
    }
    :moving(move) => {
      flow = move.advance(at_gate)
      if move.kg_to_scoop == 0 and move.buckets.is_empty() { @motion = :still }
      flow
    }
  }
}

fn Run.advance(edit self) -> Flow {
  scooped = min(@kg_to_scoop, lift_kg_per_second)
  @kg_to_scoop -= scooped
  @buckets.push(scooped)
  poured = @buckets.remove(0)
  Flow { source: :pit(@pit), scooped: @layer_of(scooped), poured: @layer_of(poured) }
}

fn Run.layer_of(self, kg: Scoop) -> Layer? {
  if kg == 0 { none } else { Layer { grain: @grain, kg } }
}

fn Move.advance(edit self, at_gate: Layer?) -> Flow {
  // Grain leaves the buckets in the order that it was scooped.
  claim kilograms(old @buckets) + kilograms_in(result.scooped)
    == kilograms_in(result.poured) + kilograms(@buckets)
  claim every kind: Grain {
    grain.kg_of(@buckets, kind)
      == grain.kg_of(old @buckets, kind)
        + (if result.scooped is some(it) and it.grain == kind { it.kg } else { 0 })
        - (if result.poured is some(it) and it.grain == kind { it.kg } else { 0 })
  }

  var flow = Flow { source: :bin(@from), scooped: none, poured: none }
  if @seconds_to_first_pour > 0 {
    @seconds_to_first_pour -= 1
  } else if not @buckets.is_empty() {
    flow.poured = @buckets.remove(0)
  }

  if @kg_to_scoop > 0 and at_gate is some(layer) {
    scooped = Layer { ..layer, kg: min(layer.kg, min(@kg_to_scoop, lift_kg_per_second)) }
    @kg_to_scoop -= scooped.kg
    @buckets.push(scooped)
    flow.scooped = scooped
  }

  flow
}

// The spout passes one outlet a second, and goes the shorter way around.
fn next_outlet(from: BinId, to: BinId) -> BinId {
  step = if (to - from).floor_mod(outlet_count) <= outlet_count / 2 { 1 } else { -1 }
  (from - 1 + step).floor_mod(outlet_count) + 1
}
