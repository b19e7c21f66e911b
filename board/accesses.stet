// Works out which bytes an instruction is about to read and write. The processor doesn't record
// that as it goes, since every run and every replay would pay for it.
import ./devices { Device, capture_size }
import ./instructions { Instruction, Register, Registers, frame_record_size }
import ./processor { plus }

part proofs/accesses

// Some bytes, which needn't be in RAM.
pub data Extent { address: u32 = 0, size: Size = 0 }

pub fn Extent.end(self) -> Int { @address + @size }

pub spec fn Extent.has(self, address: Int) -> Bool { @address <= address < @end() }

pub spec fn Extent.shares_a_byte(self, other: Extent) -> Bool {
  any address: Int { @has(address) and other.has(address) }
}

fn Extent.overlaps(self, other: Extent) -> Bool {
  claim result == other.shares_a_byte(self)

  first = max(@address, other.address)
  prove (@has(first) and other.has(first)) == (first < min(@end(), other.end()))
  first < min(@end(), other.end())
}

// An instruction that starts a capture has `written` the capture register, and the sensor fills
// the bytes that are `captured`.
pub data Access {
  loaded: Extent = Extent {},
  written: Extent = Extent {},
  captured: Extent = Extent {},
} where written.size <= frame_record_size, captured.size <= capture_size

pub fn Access.reads(self, extent: Extent) -> Bool { @loaded.overlaps(extent) }

pub fn Access.writes(self, extent: Extent) -> Bool {
  @written.overlaps(extent) or @captured.overlaps(extent)
}

// The registers are those from before the instruction. If it goes on to fault, it accesses nothing.
pub inline fn access_of(instruction: Instruction, registers: Registers) -> Access {
  (sp, fp) = (registers.get(:sp), registers.get(:fp))
  match instruction {
    :load(_, base, offset) => reading(operand_address(registers, base, offset), 4)
    :load_byte(_, base, offset) => reading(operand_address(registers, base, offset), 1)
    :pop(_) => reading(sp, 4)
    :leave => reading(fp, frame_record_size)
    :store(value, base, offset) => {
      var access = writing(operand_address(registers, base, offset), 4)
      if access.written.address == Device.capture.address {
        access.captured = Extent { address: operand(registers, value), size: capture_size }
      }

      access
    }
    :store_byte(_, base, offset) => writing(operand_address(registers, base, offset), 1)
    :push(_) => writing(sp -% 4, 4)
    :call(_) => writing(sp -% frame_record_size, frame_record_size)
    :halt | :set(_, _) | :set_high(_, _) => Access {}
    :add_number(_, _, _) | :add(_, _) | :subtract(_, _) | :multiply(_, _) => Access {}
    :jump(_) | :jump_if_equal(_, _, _) | :jump_if_less(_, _, _) => Access {}
  }
}

inline fn reading(address: u32, size: Size) -> Access {
  Access { loaded: Extent { address, size } }
}

inline fn writing(address: u32, size: Size) -> Access {
  Access { written: Extent { address, size } }
}

// While an instruction runs, pc is already the address of the next one.
fn operand(registers: Registers, register: Register) -> u32 {
  if register is :pc { registers.get(:pc) +% 4 } else { registers.get(register) }
}

fn operand_address(registers: Registers, base: Register, offset: i16) -> u32 {
  plus(operand(registers, base), offset)
}
