// The machines' jobs, and the passing of time.
part of plant

pub type Machine = spout | lift | truck

// What a machine does between starting from rest and coming to rest again.
pub type Job = spout(number: Size) | lift(number: Size) | truck(shipment: Ticket)

pub fn Plant.is_busy(self, machine: Machine) -> Bool {
  match machine {
    :spout => @elevator.motion is :turning(_)
    :lift => @elevator.is_flowing()
    :truck => @bay is not none
  }
}

pub fn Plant.job_of(self, machine: Machine) -> Job? {
  claim (result is not none) == @is_busy(machine)

  if not @is_busy(machine) { return none }
  match machine {
    :spout => :spout(@elevator.job_number)
    :lift => :lift(@elevator.job_number)
    :truck => :truck(try @bay?.shipment)
  }
}

pub fn Plant.is_doing(self, job: Job) -> Bool {
  @job_of(:spout) == job or @job_of(:lift) == job or @job_of(:truck) == job
}

// The clock ticks only while this is true.
pub fn Plant.has_busy_machine(self) -> Bool {
  claim result == (@elevator.motion is not :still or @bay is not none)

  Machine.all.any(machine => @is_busy(machine))
}

pub fn Plant.run_for(edit self, seconds: Int) {
  // A job that a caller was told OK for never jams, and nothing else here can panic, apart from the
  // store's own checks on the types of keys.
  claim if is_sound(old self) { succeeds }
  claim never panics except [store.Range.bounds, store.panic_key_has_wrong_type]
  claim terminates
  claim if succeeds { are_in_one_change(old self, self) }
  claim @elevator.has_no_new_job(old @elevator)
  claim if succeeds { loads_only_bay(old self, self) }
  claim if is_sound(old self) { is_sound(self) }
  claim identical(@finishes, old @finishes)

  // Loading always finishes.
  claim if is_sound(old self) and seconds >= kg_to_load(old self) { @bay is none }

  for second in 0..seconds {
    // Each second starts from a sound plant, and loads at least a kilogram of what's left.
    invariant if is_sound(old self) { is_sound(self) }
    invariant kg_to_load(self) <= max(kg_to_load(old self) - second, 0)

    @run_one_second()
  }
}

pub fn Plant.run_one_second(edit self) {
  claim if succeeds { are_in_one_change(old self, self) }
  claim @elevator.has_no_new_job(old @elevator)
  claim if succeeds { loads_only_bay(old self, self) }
  claim if succeeds { kg_to_load(self) <= max(kg_to_load(old self) - 1, 0) }
  claim if is_sound(old self) { is_sound(self) }
  claim if is_sound(old self) { succeeds }

  @run_elevator()
  @run_gates()
}
