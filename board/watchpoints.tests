import ./devices { Device }
import ./instructions { Instruction, assemble }
import ./machine { Machine, Stop }
import ./pages { ram_size }

pub fn watch(kind: WatchKind, address: Int, size: Size = 4) -> Watchpoint {
  Watchpoint { address: u32(address), size, kind }
}

// The stop after that many instructions, of which the last hit the watchpoints in these places.
// `values` has an item for each of those.
pub fn hit_after(executed: u32, instruction: u32, places: [Int], values: [Values?]) -> Stop {
  var hit = Hit { instruction, mask: u32(places.sum(place => 1 << place)) }
  for i, place in places { hit.values[place] = values[i] }
  Stop { reason: :watchpoint, executed, hit }
}

pub fn pair(before: u32, after: u32) -> Values? { Values { before, after } }

expect Hit { instruction: 0, mask: 0b1101 }.watchpoints() == [0, 2, 3]

// r1 points into blank RAM, r2 has two bytes that aren't 0, and r3 points at the devices.
fn about_to(instruction: Instruction) -> Machine {
  var machine = Machine(assemble([instruction]))
  machine.registers.set(:r1, 100)
  machine.registers.set(:r2, 0x0700_0700)
  machine.registers.set(:r3, ram_size)
  machine.registers.set(:sp, 40)
  machine.registers.set(:fp, 60)
  machine
}

// The bytes, of the first 170, on which the instruction hits a watchpoint of one byte.
fn bytes_hit(instruction: Instruction, kind: WatchKind) -> List<Int> {
  var machine = about_to(instruction), found = List<Int>()
  (registers, bytes) = (machine.registers, copy machine.ram.bytes[..170])
  for address in 0..bytes.size {
    if machine.run(1, [], [watch(kind, address, 1)]).reason is :watchpoint { found.push(address) }
    (machine.registers, machine.devices.next_sample) = (registers, 0)
    machine.ram.store(0, bytes)
  }

  found
}

fn addresses(first: Int, count: Size, apart: Int = 1) -> List<Int> {
  List.filled_by(count, i => first + apart * i)
}

test bytes_hit {
  :load(:r1, :r1, -3), :read        => [97, 98, 99, 100]
  :load(:r1, :r1, -3), :write       => []
  :load(:r0, :pc, -4), :read        => [0, 1, 2, 3]
  :load_byte(:r0, :r1, 1), :read    => [101]
  :pop(:sp), :read                  => [40, 41, 42, 43]
  :leave, :read                     => addresses(60, 8)
  :jump(0), :read                   => []
  :store(:r2, :r1, 1), :read        => []
  :store(:r2, :r1, 1), :write       => [101, 102, 103, 104]
  :store(:r2, :r1, 1), :change      => [102, 104]
  :store(:r2, :pc, -4), :write      => [0, 1, 2, 3]
  :store_byte(:r2, :r1, 0), :write  => [100]
  :store_byte(:r2, :r1, 0), :change => []
  :push(:r2), :write                => [36, 37, 38, 39]
  :call(1), :write                  => addresses(32, 8)
  :call(1), :change                 => [32, 36]
  :store(:r1, :r3, 4), :write       => addresses(100, 64)
  :store(:r1, :r3, 4), :change      => addresses(104, 15, 4)
  :store(:pc, :r3, 4), :write       => addresses(4, 64)
  :store(:r1, :r3, 8), :write       => []
}

test "a device's register is hit only by a load or a store of its own" {
  (used, watched) = (each(Device.all), each(Device.all))
  (is_load, kind) = (each(true, false), each(WatchKind.read, :write))
  offset = i16(used.address - ram_size)
  var machine = about_to(if is_load { :load(:r1, :r3, offset) } else { :store(:r1, :r3, offset) })
  stop = machine.run(1, [], [watch(kind, watched.address)])
  expect (stop.reason is :watchpoint) == (used == watched and is_load == (kind is :read))
}

test "an instruction that halts or faults hits nothing" {
  var machine =
    about_to(each(Instruction.halt, :load(:r0, :r3, -2), :store(:r2, :r3, -2), :store(:r4, :r3, 4)))
  machine.registers.set(:r4, ram_size - 63)
  before = copy machine
  everything = WatchKind.all.map(kind => watch(kind, 0, ram_size))
  stop = machine.run(1, [], everything + [watch(:write, Device.capture.address)])
  expect stop.executed == 0 and stop.hit is none and machine == before
}

test "a watchpoint comes before a breakpoint and the limit, and every hit is given" {
  var machine = about_to(:push(:r2))
  watchpoints = [
    watch(:write, 39),
    watch(:read, 36),
    watch(:change, 0, ram_size),
    watch(:write, 39),
  ]
  expect machine.run(1, [4], watchpoints)
    == hit_after(1, 0, [0, 2, 3], [pair(0, 7), none, pair(0, 7)])
}

// Each byte from 4 to 199 starts out holding its own address.
fn values_given(instruction: Instruction, watchpoint: Watchpoint) -> Values? {
  var machine = about_to(instruction)
  machine.ram.store(4, addresses(4, 196).map(address => u8(address)))
  hit = machine.run(1, [], [watchpoint]).hit else panic("each case hits")
  hit.values[0]
}

test values_given {
  :load_byte(:r0, :r1, 1), watch(:read, 100)           => pair(0x6766_6564, 0x6766_6564)
  :leave, watch(:read, 67, 2)                          => pair(0x4443, 0x4443)
  :leave, watch(:read, 60, 8)                          => none
  :store_byte(:r2, :r1, 0), watch(:write, 100, 1)      => pair(0x64, 0)
  :store_byte(:r2, :r1, 0), watch(:change, 99, 3)      => pair(0x65_6463, 0x65_0063)
  :store(:r2, :r1, 96), watch(:write, 196)             => pair(0xc7c6_c5c4, 0x0700_0700)
  :store(:r2, :r3, -4), watch(:write, ram_size - 1, 1) => pair(0, 7)
  :push(:r2), watch(:change, 36, 5)                    => none
  :call(1), watch(:write, 34)                          => pair(0x2524_2322, 0x0004_0000)
  :store(:r1, :r3, 4), watch(:write, 98)               => pair(0x6564_6362, 0x0000_6362)
  :store(:r1, :r3, 4), watch(:change, 163)             => pair(0xa6a5_a4a3, 0xa6a5_a400)
}
