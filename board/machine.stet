// The invented machine: a 32-bit processor, its RAM and its devices.
import ./devices { Device, Devices }
import ./instructions { Register, Registers, decode, frame_record_size }
import ./pages { is_in_ram, ram_size }
import ./ram { Ram }

// The processor has this many address comparators.
pub const max_breakpoints = 16

// The last three are about the instruction at pc, which hasn't run and has changed nothing.
pub type StopReason = stepped | breakpoint | halted | illegal_instruction | bad_access

pub data Stop { reason: StopReason, executed: u32 }

pub data Machine { registers: Registers, ram: Ram, devices: Devices }

// The program starts at address 0, with an empty stack at the top of RAM.
pub fn Machine.new(image: [u8]) -> Machine {
  require image.size <= ram_size

  var registers = Registers {}
  registers.set(:sp, ram_size)
  Machine { registers, ram: Ram.new(image), devices: Devices {} }
}

// Runs up to `limit` instructions, and stops on arriving at a breakpoint. So one that it starts at
// doesn't hold it there.
pub fn Machine.run(edit self, limit: u32, breakpoints: [u32] = []) -> Stop {
  claim @ram.accounts_for(old @ram)

  // One bit test rules out most addresses, without a search of the list.
  var filter: u64 = 0
  for address in breakpoints { filter |= filter_bit(address) }

  for executed in 0..limit {
    pc = @registers.get(:pc)
    if @execute(pc) is some(reason) {
      @registers.set(:pc, pc)
      return Stop { reason, executed: u32(executed) }
    }

    next = @registers.get(:pc)
    if (filter & filter_bit(next)) != 0 and breakpoints.has(next) {
      return Stop { reason: :breakpoint, executed: u32(executed + 1) }
    }
  }

  Stop { reason: :stepped, executed: limit }
}

fn filter_bit(address: u32) -> u64 { u64(1) << (address / 4 % 64) }

// Runs the instruction at pc, or says why it can't. Then only pc may have changed.
inline fn Machine.execute(edit self, pc: u32) -> StopReason? {
  claim @ram.accounts_for(old @ram)

  word = @ram.bytes.le32(pc) else return :bad_access
  instruction = decode(word) else return :illegal_instruction
  edit registers = @registers
  registers.set(:pc, pc + 4)
  match instruction {
    :halt => return :halted
    :set(a, number) => registers.set(a, u32.wrap(number))
    :set_high(a, half) => registers.set(a, (registers.get(a) & 0xffff) | u32(half) << 16)
    :add_number(a, b, number) => registers.set(a, plus(registers.get(b), number))
    :add(a, b) => registers.set(a, registers.get(a) +% registers.get(b))
    :subtract(a, b) => registers.set(a, registers.get(a) -% registers.get(b))
    :multiply(a, b) => registers.set(a, registers.get(a) *% registers.get(b))
    :load(a, b, offset) => {
      address = plus(registers.get(b), offset)
      if is_in_ram(address, 4) {
        registers.set(a, @ram.bytes.load_le32(address))
      } else {
        device = Device.at(address) else return :bad_access
        registers.set(a, @devices.read(device))
      }
    }
    :store(a, b, offset) => {
      address = plus(registers.get(b), offset)
      if is_in_ram(address, 4) {
        @ram.store_word(address, registers.get(a))
      } else {
        device = Device.at(address) else return :bad_access
        if not @devices.write(device, registers.get(a), edit @ram) { return :bad_access }
      }
    }
    :load_byte(a, b, offset) => {
      byte = @ram.bytes.get(plus(registers.get(b), offset)) else return :bad_access
      registers.set(a, byte)
    }
    :store_byte(a, b, offset) => {
      address = plus(registers.get(b), offset)
      if not is_in_ram(address, 1) { return :bad_access }
      @ram.store_byte(address, u8.wrap(registers.get(a)))
    }
    :push(a) => {
      top = Int(registers.get(:sp)) - 4
      if not is_in_ram(top, 4) { return :bad_access }
      @ram.store_word(top, registers.get(a))
      registers.set(:sp, u32(top))
    }
    :pop(a) => {
      top = registers.get(:sp)
      value = @ram.bytes.le32(top) else return :bad_access
      registers.set(:sp, top + 4)
      registers.set(a, value)
    }
    :jump(distance) => registers.set(:pc, jump_target(pc, distance))
    :jump_if_equal(a, b, distance) => if registers.get(a) == registers.get(b) {
      registers.set(:pc, jump_target(pc, distance))
    }
    :jump_if_less(a, b, distance) => if i32.wrap(registers.get(a)) < i32.wrap(registers.get(b)) {
      registers.set(:pc, jump_target(pc, distance))
    }
    :call(distance) => {
      record = Int(registers.get(:sp)) - frame_record_size
      if not is_in_ram(record, frame_record_size) { return :bad_access }
      @ram.store_word(record, registers.get(:fp))
      @ram.store_word(record + 4, pc + 4)
      registers.set(:sp, u32(record))
      registers.set(:fp, u32(record))
      registers.set(:pc, jump_target(pc, distance))
    }
    :leave => {
      record = registers.get(:fp)
      if not is_in_ram(record, frame_record_size) { return :bad_access }
      registers.set(:sp, record + frame_record_size)
      registers.set(:fp, @ram.bytes.load_le32(record))
      registers.set(:pc, @ram.bytes.load_le32(record + 4))
    }
  }

  none
}

fn plus(value: u32, number: i16) -> u32 { value +% u32.wrap(number) }

fn jump_target(pc: u32, distance: i16) -> u32 { pc +% u32.wrap(4 * Int(distance)) }
