// Compares the processor with its plain version, which knows only the board's own RAM.
import random
import ./devices { Device }
import ./machine { Machine, Stop }
import ./samples { any_program }

test "the processor agrees with the plain one" (seed: Int) {
  var rng = random.new(seed)
  image = any_program(edit rng)
  var fast = Machine(image), plain = Machine(image)
  for _ in 0..40 {
    (limit, breakpoints) = (u32(rng.below(40)), [u32(4 * rng.below(200))])
    stop = plain.plain_run(limit, breakpoints)
    expect fast.run(limit, breakpoints) == stop and fast.registers == plain.registers
    if stop.reason is :stepped | :breakpoint { continue }
    pc = u32(4 * rng.below(200))
    fast.registers.set(:pc, pc)
    plain.registers.set(:pc, pc)
  }

  expect fast == plain
}

fn Machine.plain_run(edit self, limit: u32, breakpoints: [u32]) -> Stop {
  for executed in 0..limit {
    pc = @registers.get(:pc)
    if @plain_execute(pc) is some(reason) {
      @registers.set(:pc, pc)
      return Stop { reason, executed: u32(executed) }
    }

    if breakpoints.has(@registers.get(:pc)) {
      return Stop { reason: :breakpoint, executed: u32(executed + 1) }
    }
  }

  Stop { reason: :stepped, executed: limit }
}

fn Machine.plain_execute(edit self, pc: u32) -> StopReason? {
  word = @ram.bytes.le32(pc) else return :bad_access
  instruction = decode(word) else return :illegal_instruction
  edit registers = @registers
  registers.set(:pc, pc + 4)
  match instruction {
    :halt => return :halted
    :set(a, number) => registers.set(a, u32.wrap(number))
    :set_high(a, half) => registers.set(a, (registers.get(a) & 0xffff) | u32(half) << 16)
    :add_number(a, b, number) => registers.set(a, plain_plus(registers.get(b), number))
    :add(a, b) => registers.set(a, registers.get(a) +% registers.get(b))
    :subtract(a, b) => registers.set(a, registers.get(a) -% registers.get(b))
    :multiply(a, b) => registers.set(a, registers.get(a) *% registers.get(b))
    :load(a, b, offset) => {
      address = plain_plus(registers.get(b), offset)
      if is_in_ram(address, 4) {
        registers.set(a, @ram.bytes.load_le32(address))
      } else {
        device = Device.at(address) else return :bad_access
        registers.set(a, @devices.read(device))
      }
    }
    :store(a, b, offset) => {
      address = plain_plus(registers.get(b), offset)
      if is_in_ram(address, 4) {
        @ram.store_word(address, registers.get(a))
      } else {
        device = Device.at(address) else return :bad_access
        if not @devices.write(device, registers.get(a), edit @ram) { return :bad_access }
      }
    }
    :load_byte(a, b, offset) => {
      byte = @ram.bytes.get(plain_plus(registers.get(b), offset)) else return :bad_access
      registers.set(a, byte)
    }
    :store_byte(a, b, offset) => {
      address = plain_plus(registers.get(b), offset)
      if not is_in_ram(address, 1) { return :bad_access }
      @ram.store_byte(address, u8.wrap(registers.get(a)))
    }
    :push(a) => {
      top = Int(registers.get(:sp)) - 4
      if not is_in_ram(top, 4) { return :bad_access }
      @ram.store_word(top, registers.get(a))
      registers.set(:sp, u32(top))
    }
    :pop(a) => {
      top = registers.get(:sp)
      value = @ram.bytes.le32(top) else return :bad_access
      registers.set(:sp, top + 4)
      registers.set(a, value)
    }
    :jump(distance) => registers.set(:pc, plain_target(pc, distance))
    :jump_if_equal(a, b, distance) => if registers.get(a) == registers.get(b) {
      registers.set(:pc, plain_target(pc, distance))
    }
    :jump_if_less(a, b, distance) => if i32.wrap(registers.get(a)) < i32.wrap(registers.get(b)) {
      registers.set(:pc, plain_target(pc, distance))
    }
    :call(distance) => {
      record = Int(registers.get(:sp)) - frame_record_size
      if not is_in_ram(record, frame_record_size) { return :bad_access }
      @ram.store_word(record, registers.get(:fp))
      @ram.store_word(record + 4, pc + 4)
      registers.set(:sp, u32(record))
      registers.set(:fp, u32(record))
      registers.set(:pc, plain_target(pc, distance))
    }
    :leave => {
      record = registers.get(:fp)
      if not is_in_ram(record, frame_record_size) { return :bad_access }
      registers.set(:sp, record + frame_record_size)
      registers.set(:fp, @ram.bytes.load_le32(record))
      registers.set(:pc, @ram.bytes.load_le32(record + 4))
    }
  }

  none
}

fn plain_plus(value: u32, number: i16) -> u32 { value +% u32.wrap(number) }

fn plain_target(pc: u32, distance: i16) -> u32 { pc +% u32.wrap(4 * Int(distance)) }
