// A binary arithmetic coder, which spends fewer bits on what's likelier. It doesn't use the heap.
part proofs/coder

pub type Bit = Int where 0 <= it <= 1

// The chance that a bit is 1, out of `certain`.
pub const certain = 4096

pub type Chance = Int where 0 <= it < certain

// An encoder writes the bit and returns it. A decoder ignores it, and returns the bit that it
// reads. So one model serves both, and the two can't disagree.
pub trait Coder {
  const is_encoder: Bool

  // The decoder that has got as far as this coder has, if the finished code can be these bytes.
  spec decoder_of(self, code: [u8]) -> Decoder?

  code(edit self, bit: Bit, chance: Chance) -> Bit
    claim if Self.is_encoder { result == bit }
    claim every code: List<u8> {
      if @decoder_of(code) is some(after) {
        (old self).decoder_of(code) is some(before) and before.read(chance) == (result, after)
      }
    }
}

// The numbers `low..=high`, which the next four bytes of the code lie among. The arithmetic is
// modulo 2^32.
type Interval { low: u32 = 0, high: u32 = u32.max_value() }

spec fn Interval.is_open(self) -> Bool { @low >> 24 < @high >> 24 }

fn Interval.middle(self, chance: Chance) -> u32 {
  claim if @low < @high { @low <= result < @high }

  @low +% u32.wrap(Int(@high -% @low) * chance / certain)
}

fn Interval.narrow(edit self, bit: Bit, middle: u32) {
  claim @high == if bit == 1 { middle } else { old @high }
  claim @low == if bit == 1 { old @low } else { middle +% 1 }

  // The bit is hard to predict, so this doesn't branch on it.
  ones = u32(0) -% u32(bit)
  @high = (middle & ones) | (@high & ~ones)
  @low = (@low & ones) | ((middle +% 1) & ~ones)
}

// Whether both ends have the same first byte, which is then the code's next.
fn Interval.is_settled(self) -> Bool { (@low ^ @high) >> 24 == 0 }

inline fn Interval.shift(edit self) -> u8 {
  first = u8(@low >> 24)
  (@low, @high) = (@low <<% 8, @high <<% 8 | 0xff)
  first
}

// Once its buffer is full, the code is too long to be of use, and the rest is dropped.
pub type Encoder<capacity> {
  interval: Interval = Interval {},
  buffer: [u8; capacity] = [0; capacity],
  size: Size = 0,
} where size <= capacity
  claim @interval.is_open()

pub fn Encoder.new<capacity>() -> Encoder<capacity> {
  claim every code: List<u8> {
    if result.decoder_of(code) is some(decoder) { decoder == Decoder(code) }
  }

  Encoder {}
}

pub Encoder<capacity> is Coder {
  is_encoder = true

  spec fn decoder_of(self, code: [u8]) -> Decoder? { @decoder_with(@interval, code) }

  inline fn code(edit self, bit: Bit, chance: Chance) -> Bit {
    var interval = @interval
    interval.narrow(bit, interval.middle(chance))
    @push_settled(edit interval)
    @interval = interval
    bit
  }
}

inline fn Encoder.push_settled<capacity>(edit self, edit interval: Interval) {
  proved require interval.low <= interval.high
  claim interval.is_open()
  claim every code: List<u8> {
    if @decoder_with(interval, code) is some(after) {
      (old self).decoder_with(old interval, code) is some(before) and before.shifted(4) == after
    }
  }

  for done in 0..4 {
    invariant interval.low <= interval.high and interval.has_shifted(done)
    invariant every code: List<u8> {
      if @decoder_with(interval, code) is some(now) {
        (old self).decoder_with(old interval, code) is some(before)
          and before.shifted(4) == now.shifted(4 - done)
      }
    }

    if not interval.is_settled() { return }
    spec (earlier, wider) = (self, interval)
    @push(interval.shift())
    prove every code: List<u8> {
      if @decoder_with(interval, code) is some(after) {
        earlier.decoder_with(wider, code) is some(before)
          and before.interval == wider
          and before.shifted_once() == after
      }
    } by {
      window_moves(code, earlier.size)
    }
  }
}

// The next bit, and the decoder that has read it.
pub spec fn Decoder.read(self, chance: Chance) -> (Bit, Decoder) {
  opaque

  middle = @interval.middle(chance)
  bit = Int(@window <= middle)
  var next = self
  next.interval.narrow(bit, middle)
  (bit, next.shifted(4))
}

fn Encoder.push<capacity>(edit self, byte: u8) {
  if @size == capacity { return }
  @buffer[@size] = byte
  @size += 1
}

// The ends differ in their first byte, so the high one's, with zeros after it, is between them.
pub fn Encoder.finish<capacity>(edit self) {
  claim @written().size == capacity or (old self).decoder_of(@written()) is not none

  @push(u8(@interval.high >> 24))
}

pub fn Encoder.written<capacity>(self) -> [u8] { @buffer[..@size] }

// Any bytes decode to something. Those past the end are taken as zeros.
pub type Decoder { interval: Interval = Interval {}, window: u32 = 0, rest: [u8] }

pub fn Decoder.new(code: [u8]) -> Decoder {
  claim result == decoder_at(code, 0, Interval {})

  var decoder = Decoder { rest: code }
  for done in 0..4 {
    invariant decoder == decoder_at(code, done - 4, Interval {})

    decoder.advance()
  }

  decoder
}

pub Decoder is Coder {
  is_encoder = false

  spec fn decoder_of(self, _code: [u8]) -> Decoder? { self }

  inline fn code(edit self, _bit: Bit, chance: Chance) -> Bit {
    var interval = @interval
    middle = interval.middle(chance)
    bit = Int(@window <= middle)
    interval.narrow(bit, middle)
    spec narrowed = Decoder { ..self, interval }
    for done in 0..4 {
      invariant narrowed.shifted(4) == Decoder { ..self, interval }.shifted(4 - done)

      if not interval.is_settled() { break }
      _ = interval.shift()
      @advance()
    }

    @interval = interval
    bit
  }
}

fn Decoder.advance(edit self) {
  @window = @window <<% 8
  if @rest.is_empty() { return }
  @window |= @rest[0]
  @rest = @rest[1..]
}
