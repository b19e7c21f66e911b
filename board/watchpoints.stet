// Decides which of a run's watchpoints an instruction has hit.
import ./accesses { Access, Extent }
import ./devices { Device, capture_size }
import ./pages { Span, is_in_ram, ram_size }
import ./ram { Ram }

pub const max_watchpoints = 4

// A `write` is hit even by a store of the value that's already there, and a `change` isn't.
pub type WatchKind = read | write | change

pub data Watchpoint { address: u32, size: Size, kind: WatchKind }

// It has to cover some bytes that are all in RAM, or else watch the use of one whole device
// register.
pub fn Watchpoint.is_valid(self) -> Bool {
  is_on_device = @size == 4 and Device.at(@address) is not none
  if is_on_device { @kind is not :change } else { @size > 0 and is_in_ram(@address, @size) }
}

fn Watchpoint.extent(self) -> Extent { Extent { address: @address, size: @size } }

// Whether a watchpoint is hit by an instruction that makes this access, and changes RAM like this.
pub spec fn is_hit_by(watchpoint: Watchpoint, access: Access, before: Ram, after: Ram) -> Bool {
  opaque

  extent = watchpoint.extent()
  match watchpoint.kind {
    :read => extent.shares_a_byte(access.loaded)
    :write => extent.shares_a_byte(access.written) or extent.shares_a_byte(access.captured)
    :change => any at in 0..ram_size { extent.has(at) and after.bytes[at] != before.bytes[at] }
  }
}

// This has a bit for each place in a run's list of watchpoints, and the first place's is the
// lowest.
pub type HitMask = u32 where it < 1 << max_watchpoints

// All of a watchpoint's bytes as one number, lowest byte first, on each side of an instruction.
pub data Values { before: u32, after: u32 }

const max_value_size = 4

// Whether a watchpoint that's hit has these values, if the instruction changes RAM like this.
pub spec fn has_values(watchpoint: Watchpoint, values: Values?, before: Ram, after: Ram) -> Bool {
  opaque

  (first, end) = (watchpoint.address, watchpoint.address + watchpoint.size)
  if watchpoint.size > 4 or end > ram_size { return values is none }
  values is some(pair)
    and pair.before == number_in(before.bytes[first..end])
    and pair.after == number_in(after.bytes[first..end])
}

spec fn number_in(bytes: [u8]) -> Int {
  (bytes.get(0) else 0)
    + 0x100 * (bytes.get(1) else 0)
    + 0x1_0000 * (bytes.get(2) else 0)
    + 0x100_0000 * (bytes.get(3) else 0)
}

// `instruction` is the address of the instruction that hit, and `values` goes by place in the run's
// list. A watchpoint has values only if it was hit, and covers at most four bytes of RAM.
pub data Hit {
  instruction: u32,
  mask: HitMask,
  values: [Values?; max_watchpoints] = [none; max_watchpoints],
} where mask != 0

// The watchpoints that were hit, by their places in the run's list, counting from 0.
pub fn Hit.watchpoints(self) -> List<Int> {
  List.filled_by(max_watchpoints, place => place).filter(place => (@mask >> place & 1) == 1)
}

// The bytes of RAM that an instruction writes, as they were before it. Only those can change, so a
// watchpoint needs no copy of what it covers, which may be all of RAM.
pub type Overwritten { span: Span, bytes: [u8; capture_size] } where span.size <= capture_size

// Whether it has the old value of every byte that differs.
pub spec fn Overwritten.covers(self, before: Ram, after: Ram) -> Bool {
  every at in 0..ram_size {
    is_kept = @span.address <= at < @span.end()
    before.bytes[at] == if is_kept { @bytes[at - @span.address] } else { after.bytes[at] }
  }
}

pub inline fn Overwritten.new(ram: Ram, access: Access) -> Overwritten {
  extent = if access.captured.size > 0 { access.captured } else { access.written }

  // A write that isn't all in RAM is to a device, or else it faults.
  span = Span.in_ram(extent.address, extent.size) else Span { address: 0, size: 0 }
  var bytes = [u8(0); capture_size]
  bytes[..span.size].copy_from(ram.bytes[span.address..span.end()])
  Overwritten { span, bytes }
}

fn Overwritten.has_changed(self, extent: Extent, ram: Ram) -> Bool {
  for address in max(@span.address, extent.address)..min(@span.end(), extent.end()) {
    if ram.bytes[address] != @bytes[address - @span.address] { return true }
  }

  false
}

fn Overwritten.byte_before(self, address: Int, ram: Ram) -> u8 {
  require is_in_ram(address, 1)

  @bytes[..@span.size].get(address - @span.address) else ram.bytes[address]
}

// The watchpoints that were hit by an instruction that has finished, and left RAM like this.
pub inline fn find_hits(
  watchpoints: [Watchpoint],
  access: Access,
  overwritten: Overwritten,
  ram: Ram,
) -> HitMask {
  require watchpoints.size <= max_watchpoints
  claim every place in 0..max_watchpoints {
    has_bit(result, place)
      == (place < watchpoints.size and is_hit(watchpoints[place], access, overwritten, ram))
  }

  var mask: HitMask = 0
  for place, watchpoint in watchpoints {
    if is_hit(watchpoint, access, overwritten, ram) { mask |= u32(1) << place }
  }

  mask
}

inline fn is_hit(
  watchpoint: Watchpoint,
  access: Access,
  overwritten: Overwritten,
  ram: Ram,
) -> Bool {
  claim every before: Ram {
    if overwritten.covers(before, ram) { result == is_hit_by(watchpoint, access, before, ram) }
  }

  match watchpoint.kind {
    :read => access.reads(watchpoint.extent())
    :write => access.writes(watchpoint.extent())
    :change => overwritten.has_changed(watchpoint.extent(), ram)
  }
}

// The values of the watchpoints that were hit by an instruction that left RAM like this.
pub fn find_values(
  watchpoints: [Watchpoint],
  mask: HitMask,
  overwritten: Overwritten,
  ram: Ram,
) -> [Values?; max_watchpoints] {
  require watchpoints.size <= max_watchpoints
  claim every before: Ram {
    if overwritten.covers(before, ram) {
      every place in 0..max_watchpoints {
        if place < watchpoints.size and has_bit(mask, place) {
          has_values(watchpoints[place], result[place], before, ram)
        } else {
          result[place] is none
        }
      }
    }
  }

  var values: [Values?; max_watchpoints] = [none; max_watchpoints]
  for place, watchpoint in watchpoints {
    if (mask >> place & 1) == 1 { values[place] = values_of(watchpoint, overwritten, ram) }
  }

  values
}

fn values_of(watchpoint: Watchpoint, overwritten: Overwritten, ram: Ram) -> Values? {
  claim every earlier: Ram {
    if overwritten.covers(earlier, ram) { has_values(watchpoint, result, earlier, ram) }
  }

  // A device register has no values, since it's read only when the user asks for that.
  span = Span.in_ram(watchpoint.address, watchpoint.size) else return none
  if span.size > max_value_size { return none }

  var before = [u8(0); max_value_size], after = [u8(0); max_value_size]
  for i in 0..span.size {
    before[i] = overwritten.byte_before(span.address + i, ram)
    after[i] = ram.bytes[span.address + i]
  }

  Values { before: before.load_le32(0), after: after.load_le32(0) }
}
