// A binary arithmetic coder, which spends fewer bits on what's likelier. It doesn't use the heap.

pub type Bit = Int where 0 <= it <= 1

// The chance that a bit is 1, out of `certain`.
pub const certain = 4096

pub type Chance = Int where 0 <= it < certain

// An encoder writes the bit and returns it. A decoder ignores it, and returns the bit that it
// reads. So one model serves both, and the two can't disagree.
pub trait Coder { code(edit self, bit: Bit, chance: Chance) -> Bit }

// The numbers `low..=high`, which the next four bytes of the code lie among. The arithmetic is
// modulo 2^32.
type Interval { low: u32 = 0, high: u32 = u32.max_value() }

fn Interval.middle(self, chance: Chance) -> u32 {
  @low +% u32.wrap(Int(@high -% @low) * chance / certain)
}

fn Interval.narrow(edit self, bit: Bit, middle: u32) {
  // The bit is hard to predict, so this doesn't branch on it.
  ones = u32(0) -% u32(bit)
  @high = (middle & ones) | (@high & ~ones)
  @low = (@low & ones) | ((middle +% 1) & ~ones)
}

// Passes on each leading byte that both ends share.
inline fn Interval.shift(edit self, settled: fn(u8)) {
  for _ in 0..4 {
    if (@low ^ @high) >> 24 != 0 { return }
    settled(u8(@low >> 24))
    (@low, @high) = (@low <<% 8, @high <<% 8 | 0xff)
  }
}

// Once its buffer is full, the code is too long to be of use, and the rest is dropped.
pub type Encoder<capacity> {
  interval: Interval = Interval {},
  buffer: [u8; capacity] = [0; capacity],
  size: Size = 0,
} where size <= capacity

pub fn Encoder.new<capacity>() -> Encoder<capacity> { Encoder {} }

pub Encoder<capacity> is Coder {
  inline fn code(edit self, bit: Bit, chance: Chance) -> Bit {
    var interval = @interval
    interval.narrow(bit, interval.middle(chance))
    interval.shift(byte => @push(byte))
    @interval = interval
    bit
  }
}

fn Encoder.push<capacity>(edit self, byte: u8) {
  if @size == capacity { return }
  @buffer[@size] = byte
  @size += 1
}

// The ends differ in their first byte, so the high one's, with zeros after it, is between them.
pub fn Encoder.finish<capacity>(edit self) -> edit [u8] {
  @push(u8(@interval.high >> 24))
  @buffer[..@size]
}

// Any bytes decode to something. Those past the end are taken as zeros.
pub type Decoder { interval: Interval = Interval {}, window: u32 = 0, rest: [u8] }

pub fn Decoder.new(code: [u8]) -> Decoder {
  var decoder = Decoder { rest: code }
  for _ in 0..4 { decoder.advance() }
  decoder
}

pub Decoder is Coder {
  inline fn code(edit self, _bit: Bit, chance: Chance) -> Bit {
    var interval = @interval
    middle = interval.middle(chance)
    bit = Int(@window <= middle)
    interval.narrow(bit, middle)
    interval.shift(_ => @advance())
    @interval = interval
    bit
  }
}

fn Decoder.advance(edit self) {
  @window = @window <<% 8
  if @rest.is_empty() { return }
  @window |= @rest[0]
  @rest = @rest[1..]
}
