// The last part of a report, which lists the registers that changed. Each has the number of
// registers skipped, and then its distance from the nearest value that the host can work out.
import ./fields {
  Reader, Writer, ends_where_written, from_zigzag, max_count_bits, max_number_bits, next_count,
  zigzag,
}
import ../board/instructions { Registers, register_count }

const max_change_bits = 2 * max_count_bits + 4 + 1 + max_number_bits

pub const max_registers_size = max_change_bits * register_count / 8

// `own` is the register's old value. The last three combine that with another register.
table Basis  | names_other: Bool | bits: u8 {
  zero       | false             | 1
  own        | false             | 3
  other      | true              | 7
  sum        | true              | 9
  difference | true              | 9
  product    | true              | 9
}

fn Basis.value(self, own: u32, other: u32) -> u32 {
  match self {
    :zero => 0
    :own => own
    :other => other
    :sum => own +% other
    :difference => own -% other
    :product => own *% other
  }
}

type RegisterChange { basis: Basis, other: u32, distance: u32 } where other < register_count
  claim @basis.names_other or @other == 0

fn RegisterChange.bits(self) -> Int { @basis.bits + @distance.bit_width() }

fn RegisterChange.value(self, own: u32, known: Registers) -> u32 {
  @basis.value(own, known.values[@other]) +% from_zigzag(@distance)
}

fn shortest_change(own: u32, value: u32, known: Registers) -> RegisterChange {
  claim result.value(own, known) == value

  var best = RegisterChange { basis: :zero, other: 0, distance: zigzag(value) }
  for basis in Basis.all {
    invariant best.value(own, known) == value

    if basis.bits >= best.bits() { break }
    for other in 0..if basis.names_other { register_count } else { 1 } {
      distance = zigzag(value -% basis.value(own, known.values[other]))
      change = RegisterChange { basis, other: u32(other), distance }
      if change.bits() < best.bits() { best = change }
    }
  }

  best
}

pub fn put_registers<capacity>(
  edit out: Writer<capacity>,
  before: Registers,
  registers: Registers,
) {
  require 8 * max_registers_size <= out.room()
  claim (old out).reader_of(out.written()) is some(start)
    and spells_registers(start, before, registers)

  proof ends_where_written(out)
  var known = before, next = 0
  for i, value in registers.values {
    invariant out.room() >= max_change_bits * (register_count - i)
    invariant 0 <= next <= i and every done in 0..i { known.values[done] == registers.values[done] }
    invariant if next == 0 { known == before and out == old out } else { known != registers }
    invariant every message: List<u8> {
      if out.reader_of(message) is some(after) {
        (old out).reader_of(message) is some(start)
          and registers_from(start, before, 0) == registers_from(after, known, next)
      }
    }

    if value == known.values[i] { continue }
    change = shortest_change(known.values[i], value, known)
    known.values[i] = value
    is_last = known == registers
    out.put_count(i - replace(edit next, i + 1))
    put_change(edit out, change, is_last)
    if is_last { return }
  }
}

inline fn put_change<capacity>(edit out: Writer<capacity>, change: RegisterChange, is_last: Bool) {
  require max_change_bits - max_count_bits <= out.room()
  claim out.bit_count <= old out.bit_count + max_change_bits - max_count_bits
  claim if is_last {
    (old out).reader_of(out.written()) is some(before) and next_change(before).0 == (change, true)
  }

  claim every message: List<u8> {
    if not is_last and out.reader_of(message) is some(after) {
      (old out).reader_of(message) is some(before)
        and next_change(before) == ((change, false), after)
    }
  }

  out.put_count(Int(change.basis))
  if change.basis.names_other { out.put_bits(change.other, 4) }
  out.put_flag(is_last)
  if is_last { out.put_last_number(change.distance) } else { out.put_number(change.distance) }
}

pub fn read_registers(edit reader: Reader, take known: Registers) -> Registers? {
  claim every registers: Registers {
    if spells_registers(old reader, known, registers) { result == registers }
  }

  if reader.is_finished() { return known }
  spec expected = registers_from(reader, known, 0)
  var next: Size = 0
  while next < register_count {
    invariant registers_from(reader, known, next) == expected

    i = next + (try reader.count())
    if i >= register_count { return none }
    (change, is_last) = try read_change(edit reader)
    known.values[i] = change.value(known.values[i], known)
    if is_last { return known }
    next = i + 1
  }

  none
}

// Also says whether it's the last.
inline fn read_change(edit reader: Reader) -> (RegisterChange, Bool)? {
  basis = try reader.one_of(Basis.all)
  other = if basis.names_other { try reader.bits(4) } else { 0 }
  is_last = try reader.flag()
  distance = if is_last { try u32.of(try reader.last_number()) } else { try reader.number() }
  (RegisterChange { basis, other, distance }, is_last)
}

inline spec fn next_change(reader: Reader) -> ((RegisterChange, Bool)?, Reader) {
  var rest = reader
  value = read_change(edit rest)
  (value, rest)
}

// Whether the rest of the message says that the `known` registers have become these.
pub spec fn spells_registers(reader: Reader, known: Registers, registers: Registers) -> Bool {
  opaque

  if reader.is_finished() {
    known == registers
  } else {
    registers_from(reader, known, 0) == registers
  }
}

spec fn registers_from(reader: Reader, known: Registers, next: Size) -> Registers? {
  decreases max(register_count - next, 0)

  (skipped, start) = next_count(reader)
  i = next + (try skipped)
  if i >= register_count { return none }
  (found, rest) = next_change(start)
  (change, is_last) = try found
  var changed = known
  changed.values[i] = change.value(known.values[i], known)
  if is_last { changed } else { registers_from(rest, changed, i + 1) }
}
