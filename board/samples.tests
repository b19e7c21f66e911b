// Programs that several modules' tests run.
import random
import ./devices { Device }
import ./instructions { Instruction, Register, assemble }
import ./pages { ram_size }
import ./watchpoints { WatchKind, Watchpoint, max_watchpoints, watch }

// Leaves n! in r1. Each call has a frame of 12 bytes, and the innermost one reaches `base_case`.
pub fn factorial(n: i16) -> List<u8> {
  assemble([
    :set(:r0, n),
    :call(2),
    :halt,
    :push(:r0),
    :jump_if_less(:r2, :r0, 3),
    :set(:r1, 1),
    :leave,
    :add_number(:r0, :r0, -1),
    :call(-5),
    :load(:r0, :fp, -4),
    :multiply(:r1, :r0),
    :leave,
  ])
}

pub const base_case: u32 = 20

// Counts in r0 and at `count_address`, for ever. Each count takes three instructions.
pub fn counter() -> List<u8> {
  assemble([:add_number(:r0, :r0, 1), :store(:r0, :r1, count_address), :jump(-2)])
}

pub const count_address = 0x1000

// Stores the sensor's samples at `count_address`, from 0 up. Each takes four instructions. The host
// can't replay this.
pub fn sampler() -> List<u8> {
  assemble([:set_high(:r2, 0x10), :load(:r0, :r2, 0), :store(:r0, :r1, count_address), :jump(-3)])
}

// Stores 7 at 4096 twice, and then loads it.
pub const store_twice: List<u8> = assemble([
  :set(:r0, 7),
  :store(:r0, :r1, 4096),
  :store(:r0, :r1, 4096),
  :load(:r2, :r1, 4096),
  :halt,
])

// A watchpoint of each kind, on the word that `store_twice` uses.
pub const one_of_each = [watch(:read, 4096), watch(:change, 4096), watch(:write, 4099, 1)]

// Keeps refilling this many bytes at 4096, with numbers that don't compress.
pub fn table_filler(size: i16) -> List<u8> {
  assemble([
    :set(:r1, size),
    :set(:r3, 31),
    :set(:r0, 0),
    :multiply(:r2, :r3),
    :add_number(:r2, :r2, 1),
    :store(:r2, :r0, 4096),
    :add_number(:r0, :r0, 4),
    :jump_if_less(:r0, :r1, -4),
    :jump(-6),
  ])
}

// Keeps filling 2 KB at 4096 with samples. The host can't replay that, so its stops bring pages.
pub const sample_logger = assemble([
  :set_high(:r4, 0x10),
  :set(:r1, 2048),
  :set(:r0, 0),
  :load(:r2, :r4, 0),
  :store(:r2, :r0, 4096),
  :add_number(:r0, :r0, 4),
  :jump_if_less(:r0, :r1, -3),
  :jump(-5),
])

// Has every kind of instruction. Its loads and stores cross pages and groups, and reach its own
// code, its stack and the devices.
pub fn any_program(edit rng: random.Rng) -> List<u8> {
  start: List<Instruction> = [:set(:r10, 4096), :set_high(:r11, 0x10), :call(1)]
  assemble(start + List.filled_by(200, _ => any_instruction(edit rng)))
}

fn any_instruction(edit rng: random.Rng) -> Instruction {
  a = Register.all[rng.below(if rng.below(50) == 0 { 16 } else { 4 })]
  b = Register.all[rng.below(16)]
  base = [Register.r10, :r10, :r10, :fp, :sp, :pc, :r11][rng.below(7)]
  offset = i16(if base is :r11 { 4 * rng.below(4) } else { rng.below(80) - 72 })
  distance = i16(rng.below(12) - 3)
  match rng.below(22) {
    0 => :halt
    1 => :set(a, i16.wrap(rng.next()))
    2 => :set_high(a, u16.wrap(rng.next()))
    3 => :add_number(a, b, offset)
    4 => :add(a, b)
    5 => :subtract(a, b)
    6 => :multiply(a, b)
    7..=9 => :load(a, base, offset)
    10..=12 => :store(a, base, offset)
    13 => :load_byte(a, base, offset)
    14 => :store_byte(a, base, offset)
    15 => :push(a)
    16 => :pop(a)
    17 => :jump(distance)
    18 => :jump_if_equal(a, b, distance)
    19 => :jump_if_less(a, b, distance)
    20 => :call(distance)
    else => :leave
  }
}

// These are all good, and lie where `any_program` loads and stores.
pub fn any_watchpoints(edit rng: random.Rng) -> List<Watchpoint> {
  List.filled_by(rng.below(max_watchpoints + 1), _ => any_watchpoint(edit rng))
}

fn any_watchpoint(edit rng: random.Rng) -> Watchpoint {
  kind = WatchKind.all[rng.below(3)]
  if kind is not :change and rng.below(4) == 0 {
    return Watchpoint { address: u32(Device.all[rng.below(3)].address), size: 4, kind }
  }

  address = [
    rng.below(80),
    rng.below(800),
    4020 + rng.below(90),
    ram_size - 1 - rng.below(90),
  ][rng.below(4)]
  size = 1 + rng.below([1, 8, 100, 5000][rng.below(4)])
  Watchpoint { address: u32(address), size: min(size, ram_size - address), kind }
}
