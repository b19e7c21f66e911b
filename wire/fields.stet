// Writes and reads a message's fields, without using the heap. Numbers are little-endian.
import leb128

pub const max_varint_size = leb128.max_size

pub type Writer<capacity> { buffer: [u8; capacity] = [0; capacity], pub readonly size: Size = 0 }
  where size <= capacity

pub fn Writer.new<capacity>() -> Writer<capacity> { Writer {} }

pub fn Writer.written<capacity>(self) -> [u8] { @buffer[..@size] }

pub fn Writer.clear<capacity>(edit self) { @size = 0 }

pub fn Writer.put<capacity>(edit self, bytes: [u8]) {
  require bytes.size <= capacity - @size

  @buffer[@size..@size + bytes.size].copy_from(bytes)
  @size += bytes.size
}

// Seven bits go in each byte, so small numbers are short.
pub fn Writer.put_varint<capacity>(edit self, number: u64) {
  require max_varint_size <= capacity - @size

  var rest = number
  for _ in 1..max_varint_size {
    if rest < 0x80 { break }
    @put([u8.wrap(rest) | 0x80])
    rest >>= 7
  }

  @put([u8.wrap(rest)])
}

// Each method returns none if the message ends too soon.
pub data Reader { rest: [u8] }

pub fn Reader.bytes(edit self, size: Size) -> [u8]? {
  if size > @rest.size { return none }
  field = @rest[..size]
  @rest = @rest[size..]
  field
}

pub fn Reader.byte(edit self) -> u8? { (try @bytes(1))[0] }

pub fn Reader.le16(edit self) -> u16? { (try @bytes(2)).le16(0) }

pub fn Reader.le32(edit self) -> u32? { (try @bytes(4)).le32(0) }

pub fn Reader.le64(edit self) -> u64? { (try @bytes(8)).le64(0) }

pub fn Reader.varint(edit self) -> u64? {
  var size = 0
  number = try leb128.read(@rest, edit size)
  @rest = @rest[size..]
  number
}

// Reads one of a variant's cases, by its position.
pub fn Reader.one_of<T: Plain>(edit self, cases: [T]) -> T? { cases.get(try @byte()) }
