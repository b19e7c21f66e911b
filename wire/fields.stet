// Writes and reads a message's fields, without using the heap. A byte takes a millisecond at 9,600
// baud, so fields are packed as bits, lowest first.
import ../board/pages { Page, Stretch, page_count }

part proofs/fields

type Width = Int where 0 <= it <= 32

// A count of pages or of bytes.
pub type Count = Int where 0 <= it <= page_count

const page_bits = 14

pub const max_count_bits = 2 * page_bits + 1
pub const max_number_bits = 5 + 31

// Bits are stored eight bytes at a time, so a buffer needs this much room after its message.
pub const slack = 8

pub type Writer<capacity> {
  buffer: [u8; capacity] = [0; capacity],
  pub readonly bit_count: Size = 0,
} where bit_count <= 8 * capacity
  claim is_padded(@buffer, @bit_count)

// The reader that has got as far as this writer has, if the message begins with what's written.
pub spec fn Writer.reader_of<capacity>(self, message: [u8]) -> Reader? {
  opaque

  is_begun = every at in 0..@bit_count { bit_at(@buffer, at) == bit_at(message, at) }
  if is_begun and @bit_count <= 8 * message.size {
    Reader { message, at: @bit_count }
  } else {
    none
  }
}

pub fn Writer.new<capacity>() -> Writer<capacity> { Writer {} }

pub fn Writer.written<capacity>(self) -> [u8] { @buffer[..(@bit_count + 7) / 8] }

pub fn Writer.clear<capacity>(edit self) {
  claim @bit_count == 0
  claim every message: List<u8> { @reader_of(message) == Reader(message) }

  @bit_count = 0
}

// This is in bits.
pub fn Writer.room<capacity>(self) -> Int { 8 * (capacity - slack) - @bit_count }

// Writes the value's lowest bits.
pub fn Writer.put_bits<capacity>(edit self, value: u32, width: Width) {
  require width <= @room()
  claim @bit_count == old @bit_count + width
  claim every message: List<u8> {
    if @reader_of(message) is some(after) {
      (old self).reader_of(message) is some(before)
        and next_bits(before, width) == (low_bits(value, width), after)
    }
  }

  @store_bits(value, width)
}

inline fn Writer.store_bits<capacity>(edit self, value: u32, width: Width) {
  spec start = old @bit_count
  require width <= @room()
  claim @bit_count == start + width
  claim every at in 0..@bit_count {
    bit_at(@buffer, at)
      == if at < start { bit_at(old @buffer, at) } else { has_bit(value, at - start) }
  }

  (at, used) = (@bit_count / 8, @bit_count % 8)
  @buffer.store_le64(at, low_bits(@buffer[at], used) | u64(low_bits(value, width)) << used)
  @bit_count += width
}

pub fn Writer.put_flag<capacity>(edit self, flag: Bool) {
  require 1 <= @room()
  claim @bit_count == old @bit_count + 1
  claim every message: List<u8> {
    if @reader_of(message) is some(after) {
      (old self).reader_of(message) is some(before) and next_flag(before) == (flag, after)
    }
  }

  @put_bits(u32(Int(flag)), 1)
}

// This is an Elias gamma code. 0 takes one bit, 1 and 2 take three, 3 to 6 take five, and so on.
pub fn Writer.put_count<capacity>(edit self, count: Count) {
  require max_count_bits <= @room()
  claim 2 * (@bit_count - old @bit_count) <= 3 * (count + 1)
  claim @bit_count <= old @bit_count + max_count_bits
  claim every message: List<u8> {
    if @reader_of(message) is some(after) {
      (old self).reader_of(message) is some(before) and next_count(before) == (count, after)
    }
  } by {
    width_reads_back(
      (old self).reader_of(message) else Reader(message),
      (count + 1).bit_width() - 1,
    )
  }

  width = (count + 1).bit_width() - 1
  prove low_bits(u32(1) << width, width + 1) == u32(1) << width
  prove (1 << width) + low_bits(u32(count + 1), width) == count + 1
  @put_bits(u32(1) << width, width + 1)
  @put_bits(u32(count + 1), width)
}

// Writes where the highest bit is, and then the bits below it. 0 and 1 share a width.
pub fn Writer.put_number<capacity>(edit self, number: u32) {
  require max_number_bits <= @room()
  claim @bit_count <= old @bit_count + max_number_bits
  claim every message: List<u8> {
    if @reader_of(message) is some(after) {
      (old self).reader_of(message) is some(before) and next_number(before) == (number, after)
    }
  }

  highest = max(number.bit_width() - 1, 0)
  prove number
    == if highest == 0 {
      low_bits(number, 1)
    } else {
      u32(1) << highest | low_bits(number, highest)
    }

  @put_bits(u32(highest), 5)
  @put_bits(number, max(highest, 1))
}

// A message's last number needs no width, since the frame says where the message ends.
pub fn Writer.put_last_number<capacity>(edit self, number: u64) {
  require number.bit_width() <= @room()
  claim (old self).reader_of(@written()) is some(before) and next_last_number(before).0 == number

  width = number.bit_width()
  @store_bits(u32.wrap(number), min(width, 32))
  if width > 32 { @store_bits(u32(number >> 32), width - 32) }

  prove every place in 0..72 {
    bit_at(@written(), old @bit_count + place) == has_bit(number, place)
  }

  proof last_number_reads_back(Reader { message: @written(), at: old @bit_count }, number)
}

// The page takes three bits if it's one of the four from `likely` on.
pub fn Writer.put_page<capacity>(edit self, page: Page, likely: Page) {
  require 1 + page_bits <= @room()
  claim @bit_count <= old @bit_count + 1 + page_bits
  claim every message: List<u8> {
    if @reader_of(message) is some(after) {
      (old self).reader_of(message) is some(before) and next_page(before, likely) == (page, after)
    }
  }

  is_near = 0 <= page - likely < 4
  @put_flag(is_near)
  if is_near { @put_bits(u32(page - likely), 2) } else { @put_bits(u32(page), page_bits) }
}

// Writes one of a set's stretches, which are in order and have gaps between them.
pub fn Writer.put_stretch<capacity>(edit self, stretch: Stretch, previous: Stretch?, likely: Page) {
  require 2 * max_count_bits <= @room()
  require if previous is some(before) { before.end < stretch.first } else { true }
  claim 2 * (@bit_count - old @bit_count) <= 3 * (stretch.end - (previous?.end else -10))
  claim @bit_count <= old @bit_count + 2 * max_count_bits
  claim every message: List<u8> {
    if @reader_of(message) is some(after) {
      (old self).reader_of(message) is some(before)
        and next_stretch(before, previous, likely) == (stretch, after)
    }
  }

  if previous is some(before) {
    @put_count(stretch.first - before.end - 1)
  } else {
    @put_page(stretch.first, likely)
  }

  @put_count(stretch.size() - 1)
}

// These start at a whole byte.
pub fn Writer.put_bytes<capacity>(edit self, bytes: [u8]) {
  require 8 * bytes.size <= @room()
  claim @bit_count <= old @bit_count + 7 + 8 * bytes.size
  claim every message: List<u8> {
    if @reader_of(message) is some(after) {
      (old self).reader_of(message) is some(before)
        and next_bytes(before, bytes.size) == (bytes, after)
    }
  }

  at = (@bit_count + 7) / 8
  @buffer[at..at + bytes.size].copy_from(bytes)
  @bit_count = 8 * (at + bytes.size)
  prove every message: List<u8> {
    if @reader_of(message) is not none { @written().is_prefix_of(message) }
  } by {
    whole_bytes_match(@buffer, message, at + bytes.size)
  }
}

// Each method returns none if the message ends too soon, or the field is out of range.
pub type Reader { message: [u8], at: Int = 0 } where 0 <= at <= 8 * message.size

pub fn Reader.new(message: [u8]) -> Reader { Reader { message } }

fn Reader.bits_left(self) -> Int { 8 * @message.size - @at }

// At least the next 57 bits, with zeros for any that are past the end.
fn Reader.peek(self) -> u64 {
  claim every place in 0..64 {
    has_bit(result, place) == (place + @at % 8 < 64 and bit_at(@message, @at + place))
  }

  word = @message[@at / 8..].first_items(8).load_le64_padded()
  prove every place in 0..64 {
    has_bit(word, place) == bit_at(@message, @at / 8 * 8 + place)
  }

  word >> (@at % 8)
}

// Whether all that's left is the zeros that fill the last byte.
pub fn Reader.is_finished(self) -> Bool { @bits_left() < 8 and @peek() == 0 }

pub fn Reader.bits(edit self, width: Width) -> u32? {
  claim (result is not none) == (width <= (old self).bits_left())
  claim if result is some(value) {
    self == Reader { ..old self, at: old @at + width } and every place in 0..64 {
      has_bit(value, place) == (place < width and bit_at(@message, old @at + place))
    }
  }

  if width > @bits_left() { return none }
  value = low_bits(@peek(), width)
  @at += width
  value
}

pub fn Reader.flag(edit self) -> Bool? { (try @bits(1)) == 1 }

pub fn Reader.count(edit self) -> Count? {
  width = @peek().trailing_zeros()
  if width > page_bits { return none }
  _ = try @bits(width + 1)
  Count.of((1 << width) + Int(try @bits(width)) - 1)
}

pub fn Reader.number(edit self) -> u32? {
  highest = try @bits(5)
  if highest == 0 { @bits(1) } else { u32(1) << highest | (try @bits(highest)) }
}

pub fn Reader.last_number(edit self) -> u64? {
  low = try @bits(min(@bits_left(), 32))
  high = try @bits(min(@bits_left(), 32))
  if @is_finished() { u64(high) << 32 | low } else { none }
}

pub fn Reader.page(edit self, likely: Page) -> Page? {
  Page.of(if try @flag() { likely + Int(try @bits(2)) } else { Int(try @bits(page_bits)) })
}

pub fn Reader.stretch(edit self, previous: Stretch?, likely: Page) -> Stretch? {
  first: Int = if previous is some(before) {
    before.end + 1 + (try @count())
  } else {
    try @page(likely)
  }

  end = first + 1 + (try @count())
  if end <= page_count { Stretch { first, end } } else { none }
}

pub fn Reader.bytes(edit self, size: Size) -> [u8]? {
  start = (@at + 7) / 8
  if size > @message.size - start { return none }
  @at = 8 * (start + size)
  @message[start..start + size]
}

// Reads one of a variant's cases, by its position.
pub fn Reader.one_of<T: Plain>(edit self, cases: [T]) -> T? { cases.get(try @count()) }

fn low_bits(value: u64, width: Width) -> u32 {
  claim result == value & ((u64(1) << width) - 1)
  claim every place in 0..64 {
    has_bit(result, place) == (place < width and has_bit(value, place))
  }

  u32.wrap(value & ((u64(1) << width) - 1))
}

// Moves the sign to the lowest bit, so that a small negative number is small too.
pub fn zigzag(value: u32) -> u32 {
  claim from_zigzag(result) == value

  (value <<% 1) ^ u32.wrap(i32.wrap(value) >> 31)
}

pub fn from_zigzag(code: u32) -> u32 { (code >> 1) ^ (u32(0) -% (code & 1)) }
