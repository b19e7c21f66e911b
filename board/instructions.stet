// The invented machine's instructions. Each is a little-endian word, with the opcode in bits 0 to
// 7, two registers in bits 8 to 11 and 12 to 15, and a signed number in the top half.

// fp points at the current call's frame record, which has the caller's fp and then the return
// address. While an instruction runs, pc is already the address of the next one.
pub type Register = r0 | r1 | r2 | r3 | r4 | r5 | r6 | r7 | r8 | r9 | r10 | r11 | r12 | fp | sp | pc

pub const register_count = 16
pub const frame_record_size = 8
pub const last_opcode = 18

pub data Registers { values: [u32; register_count] = [0; register_count] }

pub fn Registers.get(self, register: Register) -> u32 { @values[Int(register)] }

pub fn Registers.set(edit self, register: Register, value: u32) { @values[Int(register)] = value }

// A result goes in the first register, and arithmetic wraps. A load or a store is at the second
// register plus the number. A jump's distance is in instructions, counted from the jump itself.
pub type Instruction =
  | halt
  | set(Register, i16)
  | set_high(Register, u16)  // This leaves the low half alone.
  | add_number(Register, Register, i16)
  | add(Register, Register)
  | subtract(Register, Register)
  | multiply(Register, Register)
  | load(Register, Register, i16)
  | store(Register, Register, i16)
  | load_byte(Register, Register, i16)
  | store_byte(Register, Register, i16)
  | push(Register)
  | pop(Register)
  | jump(i16)
  | jump_if_equal(Register, Register, i16)
  | jump_if_less(Register, Register, i16)  // The comparison is signed.
  | call(i16)  // This pushes a frame record, and points fp at it.
  | leave  // This drops the current frame, and returns to the caller.

pub fn assemble(program: [Instruction]) -> List<u8> {
  var image = List<u8>()
  for instruction in program { image.put_le32(encode(instruction)) }
  image
}

// No opcode is 0, so a program that runs into blank memory stops at once.
fn encode(instruction: Instruction) -> u32 {
  match instruction {
    :halt => pack(1)
    :set(a, number) => pack(2, a, number: number)
    :set_high(a, half) => pack(3, a, number: i16.wrap(half))
    :add_number(a, b, number) => pack(4, a, b, number)
    :add(a, b) => pack(5, a, b)
    :subtract(a, b) => pack(6, a, b)
    :multiply(a, b) => pack(7, a, b)
    :load(a, b, offset) => pack(8, a, b, offset)
    :store(a, b, offset) => pack(9, a, b, offset)
    :load_byte(a, b, offset) => pack(10, a, b, offset)
    :store_byte(a, b, offset) => pack(11, a, b, offset)
    :push(a) => pack(12, a)
    :pop(a) => pack(13, a)
    :jump(distance) => pack(14, number: distance)
    :jump_if_equal(a, b, distance) => pack(15, a, b, distance)
    :jump_if_less(a, b, distance) => pack(16, a, b, distance)
    :call(distance) => pack(17, number: distance)
    :leave => pack(18)
  }
}

fn pack(opcode: u8, a: Register = :r0, b: Register = :r0, number: i16 = 0) -> u32 {
  u32(opcode) | u32(Int(a)) << 8 | u32(Int(b)) << 12 | u32(u16.wrap(number)) << 16
}

// This is inlined so that its match merges with the processor's, leaving one jump table.
pub inline fn decode(word: u32) -> Instruction? {
  a = Register.all[word >> 8 & 15]
  b = Register.all[word >> 12 & 15]
  number = i16.wrap(word >> 16)
  match word & 0xff {
    1 => :halt
    2 => :set(a, number)
    3 => :set_high(a, u16.wrap(number))
    4 => :add_number(a, b, number)
    5 => :add(a, b)
    6 => :subtract(a, b)
    7 => :multiply(a, b)
    8 => :load(a, b, number)
    9 => :store(a, b, number)
    10 => :load_byte(a, b, number)
    11 => :store_byte(a, b, number)
    12 => :push(a)
    13 => :pop(a)
    14 => :jump(number)
    15 => :jump_if_equal(a, b, number)
    16 => :jump_if_less(a, b, number)
    17 => :call(number)
    18 => :leave
    else => none
  }
}
