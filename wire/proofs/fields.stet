// Terms for the proof that each field reads back as it was written.
part of fields

spec fn bit_at(bytes: [u8], at: Int) -> Bool {
  at >= 0 and has_bit(bytes.get(at / 8) else 0, at % 8)
}

// Whether the rest of the last byte is zeros.
spec fn is_padded(bytes: [u8], bit_count: Int) -> Bool {
  every at in bit_count..(bit_count + 7) / 8 * 8 { not bit_at(bytes, at) }
}

proof fn same_bits_are_equal(a: u64, b: u64) {
  claim a == b or any place in 0..64 { has_bit(a, place) != has_bit(b, place) } by bits
}

proof fn whole_bytes_match(a: [u8], b: [u8], size: Int) {
  claim if size <= min(a.size, b.size)
      and (every at in 0..8 * size { bit_at(a, at) == bit_at(b, at) }) {
    every i in 0..size { a[i] == b[i] }
  }

  prove every i in 0..min(a.size, b.size) {
    a[i] == b[i] or any at in 8 * i..8 * i + 8 { bit_at(a, at) != bit_at(b, at) }
  } by {
    byte_differs(a, b, i)
  }
}

proof fn byte_differs(a: [u8], b: [u8], i: Int) {
  require 0 <= i < min(a.size, b.size)

  place = (a[i] ^ b[i]).trailing_zeros()
  claim a[i] == b[i] or (place < 8 and bit_at(a, 8 * i + place) != bit_at(b, 8 * i + place))
}

pub proof fn ends_where_written<capacity>(writer: Writer<capacity>) {
  claim writer.reader_of(writer.written()) is some(end) and end.is_finished()

  same_bits_are_equal(Reader { message: writer.written(), at: writer.bit_count }.peek(), 0)
}

// A count begins with as many zeros as it has more bits.
proof fn width_reads_back(reader: Reader, width: Int) {
  require 0 <= width <= page_bits
  claim if next_bits(reader, width + 1).0 == u32(1) << width {
    reader.peek().trailing_zeros() == width
  }

  unfold Reader.bits
}

// Past the bits that were written, a last number has only the zeros that fill its byte.
proof fn last_number_reads_back(reader: Reader, number: u64) {
  claim if reader.bits_left() < 72
      and (every place in 0..72 {
        bit_at(reader.message, reader.at + place) == has_bit(number, place)
      }) {
    next_last_number(reader).0 == number
  }

  (low, rest) = next_bits(reader, min(reader.bits_left(), 32))
  (high, end) = next_bits(rest, min(rest.bits_left(), 32))
  same_bits_are_equal(end.peek(), 0)
  same_bits_are_equal(u64(high else 0) <<% 32 | (low else 0), number)
}

// Each of these is what a reader returns, and the reader afterward.
pub inline spec fn next_bits(reader: Reader, width: Width) -> (u32?, Reader) {
  var rest = reader
  value = rest.bits(width)
  (value, rest)
}

pub inline spec fn next_flag(reader: Reader) -> (Bool?, Reader) {
  var rest = reader
  value = rest.flag()
  (value, rest)
}

pub inline spec fn next_count(reader: Reader) -> (Count?, Reader) {
  var rest = reader
  value = rest.count()
  (value, rest)
}

pub inline spec fn next_number(reader: Reader) -> (u32?, Reader) {
  var rest = reader
  value = rest.number()
  (value, rest)
}

pub inline spec fn next_last_number(reader: Reader) -> (u64?, Reader) {
  var rest = reader
  value = rest.last_number()
  (value, rest)
}

pub inline spec fn next_page(reader: Reader, likely: Page) -> (Page?, Reader) {
  var rest = reader
  value = rest.page(likely)
  (value, rest)
}

pub inline spec fn next_stretch(
  reader: Reader,
  previous: Stretch?,
  likely: Page,
) -> (Stretch?, Reader) {
  var rest = reader
  value = rest.stretch(previous, likely)
  (value, rest)
}

pub inline spec fn next_bytes(reader: Reader, size: Size) -> ([u8]?, Reader) {
  var rest = reader
  value = rest.bytes(size)
  (value, rest)
}

// The last of the first `count` stretches, and the reader after it.
pub spec fn nth_stretch(reader: Reader, count: Int, likely: Page) -> (Stretch?, Reader) {
  if count <= 0 { return (none, reader) }
  (previous, rest) = nth_stretch(reader, count - 1, likely)
  next_stretch(rest, previous, likely)
}

pub spec fn has_stretches(start: Reader, list: [Stretch], likely: Page, end: Reader) -> Bool {
  nth_stretch(start, list.size, likely).1 == end
    and every i in 0..list.size { nth_stretch(start, i + 1, likely).0 == list[i] }
}

// Whether the message has a count and then these stretches, from `start` to `end`.
pub spec fn spells_stretches(start: Reader, list: [Stretch], likely: Page, end: Reader) -> Bool {
  opaque

  next_count(start).0 == list.size and has_stretches(next_count(start).1, list, likely, end)
}
