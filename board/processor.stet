// What each instruction does. The board runs them on its RAM, and the host replays them on its
// mirror, so neither can compute anything that the other wouldn't.
import ./instructions { Registers, decode, frame_record_size }
import ./pages { is_in_ram }

// A halt, an illegal instruction or a bad access is about the instruction at pc, which hasn't run
// and has changed nothing. Reports send the earlier reasons in fewer bits.
pub type StopReason =
  | stepped
  | breakpoint
  | halted
  | illegal_instruction
  | bad_access
  | watchpoint
  | finished

pub trait Memory {
  word_at(self, address: Int) -> u32?
    claim if result is not none { is_in_ram(address, 4) }

  byte_at(self, address: Int) -> u8?

  set_word(edit self, address: Int, word: u32)
    require is_in_ram(address, 4)

  set_byte(edit self, address: Int, byte: u8)
    require is_in_ram(address, 1)
}

// Runs the instruction at pc, or says why it can't. Then only pc may have changed. Here a device
// register is a bad access, like anything else outside RAM.
pub inline fn execute<M: Memory>(
  edit registers: Registers,
  edit memory: M,
  pc: u32,
) -> StopReason? {
  word = memory.word_at(pc) else return :bad_access
  instruction = decode(word) else return :illegal_instruction
  registers.set(:pc, pc + 4)
  match instruction {
    :halt => return :halted
    :set(a, number) => registers.set(a, u32.wrap(number))
    :set_high(a, half) => registers.set(a, (registers.get(a) & 0xffff) | u32(half) << 16)
    :add_number(a, b, number) => registers.set(a, plus(registers.get(b), number))
    :add(a, b) => registers.set(a, registers.get(a) +% registers.get(b))
    :subtract(a, b) => registers.set(a, registers.get(a) -% registers.get(b))
    :multiply(a, b) => registers.set(a, registers.get(a) *% registers.get(b))
    :load(a, b, offset) => {
      value = memory.word_at(plus(registers.get(b), offset)) else return :bad_access
      registers.set(a, value)
    }
    :store(a, b, offset) => {
      address = plus(registers.get(b), offset)
      if not is_in_ram(address, 4) { return :bad_access }
      memory.set_word(address, registers.get(a))
    }
    :load_byte(a, b, offset) => {
      byte = memory.byte_at(plus(registers.get(b), offset)) else return :bad_access
      registers.set(a, byte)
    }
    :store_byte(a, b, offset) => {
      address = plus(registers.get(b), offset)
      if not is_in_ram(address, 1) { return :bad_access }
      memory.set_byte(address, u8.wrap(registers.get(a)))
    }
    :push(a) => {
      top = Int(registers.get(:sp)) - 4
      if not is_in_ram(top, 4) { return :bad_access }
      memory.set_word(top, registers.get(a))
      registers.set(:sp, u32(top))
    }
    :pop(a) => {
      top = registers.get(:sp)
      value = memory.word_at(top) else return :bad_access
      registers.set(:sp, top + 4)
      registers.set(a, value)
    }
    :jump(distance) => registers.set(:pc, jump_target(pc, distance))
    :jump_if_equal(a, b, distance) => if registers.get(a) == registers.get(b) {
      registers.set(:pc, jump_target(pc, distance))
    }
    :jump_if_less(a, b, distance) => if i32.wrap(registers.get(a)) < i32.wrap(registers.get(b)) {
      registers.set(:pc, jump_target(pc, distance))
    }
    :call(distance) => {
      record = Int(registers.get(:sp)) - frame_record_size
      if not is_in_ram(record, frame_record_size) { return :bad_access }
      memory.set_word(record, registers.get(:fp))
      memory.set_word(record + 4, pc + 4)
      registers.set(:sp, u32(record))
      registers.set(:fp, u32(record))
      registers.set(:pc, jump_target(pc, distance))
    }
    :leave => {
      record = registers.get(:fp)
      caller_record = memory.word_at(record) else return :bad_access
      return_address = memory.word_at(Int(record) + 4) else return :bad_access
      registers.set(:sp, record + frame_record_size)
      registers.set(:fp, caller_record)
      registers.set(:pc, return_address)
    }
  }

  none
}

pub fn plus(value: u32, number: i16) -> u32 { value +% u32.wrap(number) }

fn jump_target(pc: u32, distance: i16) -> u32 { pc +% u32.wrap(4 * Int(distance)) }
