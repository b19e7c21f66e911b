// Compares the processor with its plain version, which knows only the board's own RAM.
import random
import ./devices { Device }
import ./instructions { Instruction }
import ./machine { Machine, Motion, Stop }
import ./samples { any_program, any_watchpoints }
import ./watchpoints { Values, Watchpoint, hit_after }

test "the processor agrees with the plain one" (seed: Int) {
  var rng = random.new(seed)
  image = any_program(edit rng)
  var fast = Machine(image), plain = Machine(image)
  for _ in 0..40 {
    (limit, breakpoints) = (u32(rng.below(40)), [u32(4 * rng.below(200))])
    stop = plain.plain_run(limit, breakpoints)
    expect fast.run(limit, breakpoints) == stop and fast.registers == plain.registers
    if stop.reason is :stepped | :breakpoint { continue }
    pc = u32(4 * rng.below(200))
    fast.registers.set(:pc, pc)
    plain.registers.set(:pc, pc)
  }

  expect fast == plain
}

test "it agrees on watchpoints, and on stepping over and out" (seed: Int) {
  var rng = random.new(seed)
  image = any_program(edit rng)
  var fast = Machine(image), plain = Machine(image), stepped = Machine(image)
  for _ in 0..100 {
    (limit, breakpoints) = (u32(rng.below(40)), [u32(4 * rng.below(200))])
    (watchpoints, motion) = (any_watchpoints(edit rng), Motion.all[rng.below(3)])
    stop = plain.plain_run(limit, breakpoints, watchpoints, motion)
    expect fast.run(limit, breakpoints, watchpoints, motion) == stop
    for _ in 0..stop.executed { _ = stepped.run(1) }
    expect fast.registers == stepped.registers and fast.devices == stepped.devices
    if stop.executed > 0 and rng.below(10) > 0 { continue }
    pc = u32(4 * rng.below(200))
    fast.registers.set(:pc, pc)
    plain.registers.set(:pc, pc)
    stepped.registers.set(:pc, pc)
  }

  expect fast == plain and fast == stepped
}

// What an instruction did, as it was noted while it ran. The lists have each byte's address.
type Trace { instruction: Instruction = :halt, loaded: List<Int> = [], stored: List<Int> = [] }

fn note(edit addresses: List<Int>, first: Int, size: Size) {
  for i in 0..size { addresses.push(first + i) }
}

fn Machine.plain_run(
  edit self,
  limit: u32,
  breakpoints: [u32],
  watchpoints: [Watchpoint] = [],
  motion: Motion = :run,
) -> Stop {
  var unmatched_calls = List<Int>()
  for turn in 0..limit {
    pc = @registers.get(:pc)
    values = watchpoints.map(watchpoint => @plain_value(watchpoint))
    var done = Trace {}
    if @plain_execute(pc, edit done) is some(reason) {
      @registers.set(:pc, pc)
      return Stop { reason, executed: u32(turn) }
    }

    executed = u32(turn + 1)
    var places = List<Int>()
    for place, watchpoint in watchpoints {
      if @plain_is_hit(watchpoint, values[place], done) { places.push(place) }
    }

    pairs = places.map(place => @plain_pair(watchpoints[place], values[place]))
    if not places.is_empty() { return hit_after(executed, pc, places, pairs) }

    (is_call, is_leave) = (done.instruction is :call(_), done.instruction is :leave)
    if is_call { unmatched_calls.push(turn) }
    matched = if is_leave { unmatched_calls.pop() } else { none }
    is_finished = match motion {
      :run => false
      :step_over => (turn == 0 and not is_call) or matched == 0
      :step_out => is_leave and matched is none
    }

    if is_finished { return Stop { reason: :finished, executed } }
    if breakpoints.has(@registers.get(:pc)) { return Stop { reason: :breakpoint, executed } }
  }

  Stop { reason: :stepped, executed: limit }
}

fn Machine.plain_is_hit(self, watchpoint: Watchpoint, value_before: [u8], done: Trace) -> Bool {
  (first, end) = (Int(watchpoint.address), watchpoint.address + watchpoint.size)
  match watchpoint.kind {
    :read => done.loaded.any(address => first <= address < end)
    :write => done.stored.any(address => first <= address < end)
    :change => @plain_value(watchpoint) != value_before
  }
}

fn Machine.plain_pair(self, watchpoint: Watchpoint, value_before: [u8]) -> Values? {
  if watchpoint.size > 4 or Device.at(watchpoint.address) is not none { return none }
  Values { before: plain_number(value_before), after: plain_number(@plain_value(watchpoint)) }
}

fn plain_number(bytes: [u8]) -> u32 {
  var number: u32 = 0
  for byte in reverse bytes { number = 256 * number + byte }
  number
}

fn Machine.plain_value(self, watchpoint: Watchpoint) -> List<u8> {
  if Device.at(watchpoint.address) is not none { return [] }
  @ram.bytes[watchpoint.address..watchpoint.address + watchpoint.size]
}

fn Machine.plain_execute(edit self, pc: u32, edit done: Trace) -> StopReason? {
  word = @ram.bytes.le32(pc) else return :bad_access
  instruction = decode(word) else return :illegal_instruction
  done.instruction = instruction
  edit registers = @registers
  registers.set(:pc, pc + 4)
  match instruction {
    :halt => return :halted
    :set(a, number) => registers.set(a, u32.wrap(number))
    :set_high(a, half) => registers.set(a, (registers.get(a) & 0xffff) | u32(half) << 16)
    :add_number(a, b, number) => registers.set(a, plain_plus(registers.get(b), number))
    :add(a, b) => registers.set(a, registers.get(a) +% registers.get(b))
    :subtract(a, b) => registers.set(a, registers.get(a) -% registers.get(b))
    :multiply(a, b) => registers.set(a, registers.get(a) *% registers.get(b))
    :load(a, b, offset) => {
      address = plain_plus(registers.get(b), offset)
      note(edit done.loaded, address, 4)
      if is_in_ram(address, 4) {
        registers.set(a, @ram.bytes.load_le32(address))
      } else {
        device = Device.at(address) else return :bad_access
        registers.set(a, @devices.read(device))
      }
    }
    :store(a, b, offset) => {
      address = plain_plus(registers.get(b), offset)
      note(edit done.stored, address, 4)
      if is_in_ram(address, 4) {
        @ram.store_word(address, registers.get(a))
      } else {
        device = Device.at(address) else return :bad_access
        if not @devices.write(device, registers.get(a), edit @ram) { return :bad_access }
        if device is :capture { note(edit done.stored, @devices.capture_address, 64) }
      }
    }
    :load_byte(a, b, offset) => {
      address = plain_plus(registers.get(b), offset)
      byte = @ram.bytes.get(address) else return :bad_access
      note(edit done.loaded, address, 1)
      registers.set(a, byte)
    }
    :store_byte(a, b, offset) => {
      address = plain_plus(registers.get(b), offset)
      if not is_in_ram(address, 1) { return :bad_access }
      note(edit done.stored, address, 1)
      @ram.store_byte(address, u8.wrap(registers.get(a)))
    }
    :push(a) => {
      top = Int(registers.get(:sp)) - 4
      if not is_in_ram(top, 4) { return :bad_access }
      note(edit done.stored, top, 4)
      @ram.store_word(top, registers.get(a))
      registers.set(:sp, u32(top))
    }
    :pop(a) => {
      top = registers.get(:sp)
      value = @ram.bytes.le32(top) else return :bad_access
      note(edit done.loaded, top, 4)
      registers.set(:sp, top + 4)
      registers.set(a, value)
    }
    :jump(distance) => registers.set(:pc, plain_target(pc, distance))
    :jump_if_equal(a, b, distance) => if registers.get(a) == registers.get(b) {
      registers.set(:pc, plain_target(pc, distance))
    }
    :jump_if_less(a, b, distance) => if i32.wrap(registers.get(a)) < i32.wrap(registers.get(b)) {
      registers.set(:pc, plain_target(pc, distance))
    }
    :call(distance) => {
      record = Int(registers.get(:sp)) - frame_record_size
      if not is_in_ram(record, frame_record_size) { return :bad_access }
      note(edit done.stored, record, 8)
      @ram.store_word(record, registers.get(:fp))
      @ram.store_word(record + 4, pc + 4)
      registers.set(:sp, u32(record))
      registers.set(:fp, u32(record))
      registers.set(:pc, plain_target(pc, distance))
    }
    :leave => {
      record = registers.get(:fp)
      if not is_in_ram(record, frame_record_size) { return :bad_access }
      note(edit done.loaded, record, 8)
      registers.set(:sp, record + frame_record_size)
      registers.set(:fp, @ram.bytes.load_le32(record))
      registers.set(:pc, @ram.bytes.load_le32(record + 4))
    }
  }

  none
}

fn plain_plus(value: u32, number: i16) -> u32 { value +% u32.wrap(number) }

fn plain_target(pc: u32, distance: i16) -> u32 { pc +% u32.wrap(4 * Int(distance)) }
