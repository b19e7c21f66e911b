// Programs that several modules' tests run.
import ./instructions { assemble }

// Leaves n! in r1. Each call has a frame of 12 bytes, and the innermost one reaches `base_case`.
pub fn factorial(n: i16) -> List<u8> {
  assemble([
    :set(:r0, n),
    :call(2),
    :halt,
    :push(:r0),
    :jump_if_less(:r2, :r0, 3),
    :set(:r1, 1),
    :leave,
    :add_number(:r0, :r0, -1),
    :call(-5),
    :load(:r0, :fp, -4),
    :multiply(:r1, :r0),
    :leave,
  ])
}

pub const base_case: u32 = 20

// Counts in r0 and at `count_address`, for ever. Each count takes three instructions.
pub fn counter() -> List<u8> {
  assemble([:add_number(:r0, :r0, 1), :store(:r0, :r1, count_address), :jump(-2)])
}

pub const count_address = 0x1000
