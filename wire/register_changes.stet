// The last part of a report, which lists the registers that changed. Each has the number of
// registers skipped, and then its distance from the nearest value that the host can work out.
import ./fields { Reader, Writer, from_zigzag, max_count_bits, max_number_bits, zigzag }
import ../board/instructions { Registers, register_count }

const max_change_bits = 2 * max_count_bits + 4 + 1 + max_number_bits

pub const max_registers_size = max_change_bits * register_count / 8

// `own` is the register's old value. The last three combine that with another register.
table Basis  | names_other: Bool | bits: u8 {
  zero       | false             | 1
  own        | false             | 3
  other      | true              | 7
  sum        | true              | 9
  difference | true              | 9
  product    | true              | 9
}

fn Basis.value(self, own: u32, other: u32) -> u32 {
  match self {
    :zero => 0
    :own => own
    :other => other
    :sum => own +% other
    :difference => own -% other
    :product => own *% other
  }
}

type Change { basis: Basis, other: u32, distance: u32 }

fn Change.bits(self) -> Int { @basis.bits + @distance.bit_width() }

fn shortest_change(own: u32, value: u32, known: Registers) -> Change {
  var best = Change { basis: :zero, other: 0, distance: zigzag(value) }
  for basis in Basis.all {
    if basis.bits >= best.bits() { break }
    for other in 0..if basis.names_other { register_count } else { 1 } {
      distance = zigzag(value -% basis.value(own, known.values[other]))
      change = Change { basis, other: u32(other), distance }
      if change.bits() < best.bits() { best = change }
    }
  }

  best
}

pub fn put_registers<capacity>(
  edit out: Writer<capacity>,
  before: Registers,
  registers: Registers,
) {
  require 8 * max_registers_size <= out.room()

  var known = before, next = 0
  for i, value in registers.values {
    invariant out.room() >= max_change_bits * (register_count - i)

    if value == known.values[i] { continue }
    change = shortest_change(known.values[i], value, known)
    known.values[i] = value
    is_last = known == registers
    out.put_count(i - replace(edit next, i + 1))
    out.put_count(Int(change.basis))
    if change.basis.names_other { out.put_bits(change.other, 4) }
    out.put_flag(is_last)
    if is_last { return out.put_last_number(change.distance) }
    out.put_number(change.distance)
  }
}

pub fn read_registers(edit reader: Reader, take known: Registers) -> Registers? {
  if reader.is_finished() { return known }
  var i: Int = try reader.count()
  while i < register_count {
    basis = try reader.one_of(Basis.all)
    other = if basis.names_other { try reader.bits(4) } else { 0 }
    is_last = try reader.flag()
    distance = if is_last { try u32.of(try reader.last_number()) } else { try reader.number() }
    known.values[i] = basis.value(known.values[i], known.values[other]) +% from_zigzag(distance)
    if is_last { return known }
    i += 1 + (try reader.count())
  }

  none
}
