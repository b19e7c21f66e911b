// The invented machine: a 32-bit processor, its RAM and its devices.
import ./accesses { Access, access_of }
import ./core { Core }
import ./devices { Device, Devices, capture_size }
import ./instructions { Instruction, Register, Registers, decode, register_count }
import ./pages { is_in_ram, ram_size }
import ./processor { StopReason, execute, plus }
import ./ram { Ram }
import ./watchpoints { Hit, Overwritten, Watchpoint, find_hits, find_values, max_watchpoints }

part proofs/machine

// The processor has this many address comparators.
pub const max_breakpoints = 16

// A step over or out is a run that can also stop because it has `finished`.
pub type Motion = run | step_over | step_out

pub data Stop { reason: StopReason, executed: u32, hit: Hit? = none }
  where (reason is :watchpoint) == (hit is not none)

pub data Machine { registers: Registers, ram: Ram, devices: Devices }

pub spec fn core_of(machine: Machine) -> Core {
  Core { registers: machine.registers, ram: machine.ram }
}

// The program starts at address 0, with an empty stack at the top of RAM.
pub fn Machine.new(image: [u8]) -> Machine {
  require image.size <= ram_size

  var registers = Registers {}
  registers.set(:sp, ram_size)
  Machine { registers, ram: Ram.new(image), devices: Devices {} }
}

// Runs up to `limit` instructions, and stops on arriving at a breakpoint. So one that it starts at
// doesn't hold it there. It also stops just after an instruction that hits a watchpoint, or that
// finishes its motion.
pub fn Machine.run(
  edit self,
  limit: u32,
  breakpoints: [u32] = [],
  watchpoints: [Watchpoint] = [],
  motion: Motion = :run,
) -> Stop {
  require watchpoints.size <= max_watchpoints
  claim @ram.accounts_for(old @ram)
  claim core_of(old self).runs_to(core_of(self), result.executed)

  // Wherever it stops, the board is left as that many single steps would leave it.
  claim result.executed <= limit and self == (old self).after_steps(result.executed)

  // It never goes past a hit, and never reports one that didn't happen.
  claim (old self).heeds(watchpoints, result)

  // A hit's values are those from just before and just after the instruction that hit.
  claim (old self).has_true_values(watchpoints, result)

  // It stops at the first reason that there is to stop, and no sooner.
  claim (old self).stops_in_time(breakpoints, motion, result)
  claim (old self).explains(limit, breakpoints, motion, result)

  if watchpoints.is_empty() and motion is :run {
    @run_freely(limit, breakpoints)
  } else {
    @run_inspecting(limit, breakpoints, watchpoints, motion)
  }
}

// This is several times as fast as `run_inspecting`.
fn Machine.run_freely(edit self, limit: u32, breakpoints: [u32]) -> Stop {
  claim @ram.accounts_for(old @ram)
  claim core_of(old self).runs_to(core_of(self), result.executed)
  claim result.executed <= limit and self == (old self).after_steps(result.executed)
  claim result.hit is none
  claim (old self).stops_in_time(breakpoints, :run, result)
  claim (old self).explains(limit, breakpoints, :run, result)

  // One bit test rules out most addresses, without a search of the list.
  var filter: u64 = 0
  for i, address in breakpoints {
    invariant every added in breakpoints[..i] { (filter & filter_bit(added)) != 0 }

    filter |= filter_bit(address)
  }

  for executed in 0..limit {
    invariant core_of(old self).runs_to(core_of(self), executed)
    invariant self == (old self).after_steps(executed)
    invariant every count in 1..=executed { not (old self).breaks_after(count, breakpoints) }

    if @step() is some(reason) { return Stop { reason, executed: u32(executed) } }
    next = @registers.get(:pc)
    if (filter & filter_bit(next)) != 0 and breakpoints.has(next) {
      return Stop { reason: :breakpoint, executed: u32(executed + 1) }
    }
  }

  Stop { reason: :stepped, executed: limit }
}

fn filter_bit(address: u32) -> u64 { u64(1) << (address / 4 % 64) }

// Looks at each instruction before it runs, as a watchpoint or a step over or out needs.
fn Machine.run_inspecting(
  edit self,
  limit: u32,
  breakpoints: [u32],
  watchpoints: [Watchpoint],
  motion: Motion,
) -> Stop {
  require watchpoints.size <= max_watchpoints
  claim core_of(old self).runs_to(core_of(self), result.executed)
  claim result.executed <= limit and self == (old self).after_steps(result.executed)
  claim (old self).heeds(watchpoints, result)
  claim (old self).has_true_values(watchpoints, result)
  claim (old self).stops_in_time(breakpoints, motion, result)
  claim (old self).explains(limit, breakpoints, motion, result)

  // A step out begins inside the call that it has to leave.
  var open_calls = Int(motion is :step_out)
  for done in 0..limit {
    invariant core_of(old self).runs_to(core_of(self), done)
    invariant self == (old self).after_steps(done)
    invariant every past in 0..done { not (old self).after_steps(past).hits_any(watchpoints) }
    invariant every count in 1..=done { not (old self).breaks_after(count, breakpoints) }
    invariant every count in 1..=done { not (old self).finishes_after(count, motion) }
    invariant open_calls == Int(motion is :step_out) + (old self).depth_after(done)
    invariant motion is :run or done == 0 or open_calls > 0

    // An instruction can overwrite itself, so it's looked at before it runs.
    (pc, instruction) = (@registers.get(:pc), @next_instruction())
    access = access_of(instruction, @registers)
    overwritten = Overwritten(@ram, access)
    spec before = self
    proof changes_only_what_it_writes(before)
    if @step() is some(reason) { return Stop { reason, executed: u32(done) } }

    executed = u32(done + 1)
    mask = find_hits(watchpoints, access, overwritten, @ram)
    prove before.stepped() == (none, self)
    prove overwritten.covers(before.ram, @ram)
    prove every place in 0..max_watchpoints {
      has_bit(mask, place) == (place < watchpoints.size and before.hits(watchpoints[place]))
    }

    if mask != 0 {
      values = find_values(watchpoints, mask, overwritten, @ram)
      return Stop { reason: :watchpoint, executed, hit: Hit { instruction: pc, mask, values } }
    }

    open_calls += Int(instruction is :call(_)) - Int(instruction is :leave)
    if motion is not :run and open_calls <= 0 { return Stop { reason: :finished, executed } }
    if breakpoints.has(@registers.get(:pc)) { return Stop { reason: :breakpoint, executed } }
  }

  Stop { reason: :stepped, executed: limit }
}

// What can't be fetched or decoded is given as a halt, since that does nothing either.
inline fn Machine.next_instruction(self) -> Instruction {
  word = @ram.bytes.le32(@registers.get(:pc)) else return :halt
  decode(word) else :halt
}

// Runs the instruction at pc, or says why it can't and changes nothing.
inline fn Machine.step(edit self) -> StopReason? {
  claim if result is some(reason) {
    self == old self and reason is :halted | :illegal_instruction | :bad_access
  }

  pc = @registers.get(:pc)
  reason = try @execute(pc)
  @registers.set(:pc, pc)
  reason
}

// Runs the instruction at pc, or says why it can't. Then only pc may have changed.
inline fn Machine.execute(edit self, pc: u32) -> StopReason? {
  proved require pc == @registers.get(:pc)
  claim @ram.accounts_for(old @ram)
  claim if core_of(old self).next() is some(next) { result is none and core_of(self) == next }
  claim if result is not none {
    @ram == old @ram and @devices == old @devices and every i in 0..register_count {
      i == Int(Register.pc) or @registers.values[i] == (old @registers).values[i]
    }
  }

  reason = try execute(edit @registers, edit @ram, pc)
  if reason is :bad_access and @use_device(pc) { none } else { reason }
}

// Finishes the instruction at pc, if it's a load or a store that a device accepts.
fn Machine.use_device(edit self, pc: u32) -> Bool {
  claim @ram.accounts_for(old @ram)
  claim result or self == old self
  claim @ram == old @ram
    or (decode((old @ram).bytes.le32(pc) else 0) is some(:store(a, b, offset))
      and plus((old @registers).get(b), offset) == Device.capture.address
      and is_in_ram((old @registers).get(a), capture_size)
      and @ram.differs_only_in(old @ram, (old @registers).get(a), capture_size))

  match decode(@ram.bytes.le32(pc) else return false) {
    some(:load(a, b, offset)) => {
      device = Device.at(plus(@registers.get(b), offset)) else return false
      @registers.set(a, @devices.read(device))
      true
    }
    some(:store(a, b, offset)) => {
      device = Device.at(plus(@registers.get(b), offset)) else return false
      @devices.write(device, @registers.get(a), edit @ram)
    }
    else => false
  }
}
