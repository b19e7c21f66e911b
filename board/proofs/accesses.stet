// Checks `access_of` against the processor itself, by running that on a memory with a probe in it.
part of accesses

import ../instructions { decode }
import ../processor { Memory, execute }
import ../ram { Ram }

// It notes whether one byte is written, and can refuse to let that byte be read.
type Probe { ram: Ram, address: u32, is_hidden: Bool, is_written: Bool = false }

fn Probe.is_within(self, address: Int, size: Size) -> Bool {
  address <= @address and Int(@address) - size < address
}

Probe is Memory {
  fn word_at(self, address: Int) -> u32? {
    if @is_hidden and @is_within(address, 4) { none } else { @ram.word_at(address) }
  }

  fn byte_at(self, address: Int) -> u8? {
    if @is_hidden and @is_within(address, 1) { none } else { @ram.byte_at(address) }
  }

  fn set_word(edit self, address: Int, _word: u32) {
    if @is_within(address, 4) { @is_written = true }
  }

  fn set_byte(edit self, address: Int, _byte: u8) {
    if @is_within(address, 1) { @is_written = true }
  }
}

// The probe after the instruction at pc, or none if that can't finish.
inline spec fn Probe.after(self, registers: Registers) -> Probe? {
  var probe = self, next = registers
  reason = execute(edit next, edit probe, registers.get(:pc))
  if reason is none { probe } else { none }
}

// An instruction that finishes without a device writes exactly the bytes that `access_of` says, and
// apart from its own four, reads exactly those that it says.
pub proof fn access_is_exact(registers: Registers, ram: Ram, address: u32) {
  pc = registers.get(:pc)
  instruction = decode(ram.word_at(pc) else 0) else :halt
  access = access_of(instruction, registers)
  is_read = Probe { ram, address, is_hidden: true }.after(registers) is none
  claim if Probe { ram, address, is_hidden: false }.after(registers) is some(probe) {
    probe.is_written == (access.written.has(address) or access.captured.has(address))
      and is_read == (access.loaded.has(address) or pc <= address < pc + 4)
  }
}
