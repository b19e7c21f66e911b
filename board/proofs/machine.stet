// Terms for the claims that compare a run with single steps.
part of machine

import ../watchpoints { has_values, is_hit_by }

// Why the instruction at pc can't run, if it can't, and the machine after a step.
spec fn Machine.stepped(self) -> (StopReason?, Machine) {
  opaque

  var machine = self
  reason = machine.step()
  (reason, machine)
}

pub spec fn Machine.after_steps(self, count: Int) -> Machine {
  if count <= 0 { self } else { @after_steps(count - 1).stepped().1 }
}

// Whether the instruction at pc runs, and hits the watchpoint.
pub spec fn Machine.hits(self, watchpoint: Watchpoint) -> Bool {
  opaque

  (reason, next) = @stepped()
  reason is none and is_hit_by(watchpoint, @next_access(), @ram, next.ram)
}

spec fn Machine.next_access(self) -> Access { access_of(@next_instruction(), @registers) }

pub spec fn Machine.hits_any(self, watchpoints: [Watchpoint]) -> Bool {
  any watchpoint in watchpoints { @hits(watchpoint) }
}

// Whether the hit is of the instruction at pc, and gives exactly the watchpoints that it hits.
pub spec fn Machine.makes(self, hit: Hit, watchpoints: [Watchpoint]) -> Bool {
  hit.instruction == @registers.get(:pc) and every place in 0..max_watchpoints {
    has_bit(hit.mask, place) == (place < watchpoints.size and @hits(watchpoints[place]))
  }
}

// Whether a run from here to this stop went past no hit, and has a true hit if it has any.
pub spec fn Machine.heeds(self, watchpoints: [Watchpoint], stop: Stop) -> Bool {
  passed = stop.executed - Int(stop.hit is not none)
  (every done in 0..passed { not @after_steps(done).hits_any(watchpoints) })
    and if stop.hit is some(hit) { passed >= 0 and @after_steps(passed).makes(hit, watchpoints) }
}

// Whether the hit's values are from just before and just after the instruction at pc, and only the
// watchpoints that it hits have any.
spec fn Machine.gives_values(self, hit: Hit, watchpoints: [Watchpoint]) -> Bool {
  every place in 0..max_watchpoints {
    if place < watchpoints.size and @hits(watchpoints[place]) {
      has_values(watchpoints[place], hit.values[place], @ram, @stepped().1.ram)
    } else {
      hit.values[place] is none
    }
  }
}

// Whether any hit that ends a run from here has the values of that run's last instruction.
pub spec fn Machine.has_true_values(self, watchpoints: [Watchpoint], stop: Stop) -> Bool {
  if stop.hit is some(hit) {
    @after_steps(stop.executed - 1).gives_values(hit, watchpoints)
  }
}

proof fn changes_only_what_it_writes(machine: Machine) {
  (access, next) = (machine.next_access(), machine.stepped().1)
  claim Overwritten(machine.ram, access).covers(machine.ram, next.ram)

  extent = if access.captured.size > 0 { access.captured } else { access.written }
  size = if is_in_ram(extent.address, extent.size) { extent.size } else { 0 }
  prove next.ram.differs_only_in(machine.ram, extent.address, size) by {
    unfold machine.stepped()
    cases machine.next_instruction()
  }
}

// How many more calls than leaves there are in that many steps.
spec fn Machine.depth_after(self, count: Int) -> Int {
  if count <= 0 { return 0 }
  depth = @depth_after(count - 1)
  match @after_steps(count - 1).next_instruction() {
    :call(_) => depth + 1
    :leave => depth - 1
    else => depth
  }
}

// A motion finishes at the first count, from 1 up, for which this is true.
spec fn Machine.finishes_after(self, count: Int, motion: Motion) -> Bool {
  match motion {
    :run => false
    :step_over => @next_instruction() is not :call(_) or @depth_after(count) == 0
    :step_out => @depth_after(count) < 0
  }
}

spec fn Machine.breaks_after(self, count: Int, breakpoints: [u32]) -> Bool {
  breakpoints.has(@after_steps(count).registers.get(:pc))
}

// Whether a run from here to this stop went past neither a breakpoint nor the end of its motion.
pub spec fn Machine.stops_in_time(self, breakpoints: [u32], motion: Motion, stop: Stop) -> Bool {
  every count in 1..stop.executed {
    not @finishes_after(count, motion) and not @breaks_after(count, breakpoints)
  }
}

// Whether the stop's reason is true, and comes first among those that are. `heeds` covers hits.
pub spec fn Machine.explains(
  self,
  limit: u32,
  breakpoints: [u32],
  motion: Motion,
  stop: Stop,
) -> Bool {
  is_finished = stop.executed > 0 and @finishes_after(stop.executed, motion)
  is_at_breakpoint = stop.executed > 0 and @breaks_after(stop.executed, breakpoints)
  match stop.reason {
    :watchpoint => true
    :finished => is_finished
    :breakpoint => is_at_breakpoint and not is_finished
    :stepped => stop.executed == limit and not is_finished and not is_at_breakpoint
    :halted | :illegal_instruction | :bad_access => @after_steps(stop.executed).stepped().0
        == stop.reason
      and stop.executed < limit
      and not is_finished
      and not is_at_breakpoint
  }
}
