// Carries messages over a stream of bytes that may be damaged or have gaps.
//
// A frame is a message and its CRC-32, with a zero before and after. The zeros inside are removed
// by COBS, which costs at most one byte in 254. So after any noise, the next zero starts afresh.
// Nothing here uses the heap, since the agent shares it.
import crc

pub const checksum_size = 4

// A block is a count, and then one byte fewer than that. A zero follows, unless it's this long.
const longest_block = 255

// Passes a message's frame to `send`, in pieces, so that it needs no buffer.
pub fn send_frame(message: [u8], send: fn([u8])) {
  // The last block of the message runs on into the checksum, so that's joined to it here.
  var tail = [u8(0); longest_block + checksum_size]
  send([0])
  rest = send_whole_blocks(message, send)
  tail[..rest.size].copy_from(rest)
  tail.store_le32(rest.size, crc.crc32(0, message))
  last = send_whole_blocks(tail[..rest.size + checksum_size], send)
  send([u8(last.size + 1)])
  send(last)
  send([0])
}

// Returns the bytes at the end that are too few to fill a block, and have no zero to end one.
fn send_whole_blocks(bytes: [u8], send: fn([u8])) -> [u8] {
  var rest = bytes
  loop {
    decreases rest.size

    size = rest.first_items(longest_block - 1).find_or_end(0)
    is_full = size == longest_block - 1
    if size == rest.size and not is_full { return rest }
    send([u8(size + 1)])
    if size > 0 { send(rest[..size]) }
    rest = rest[if is_full { size } else { size + 1 }..]
  }
}

// Collects frames from a stream. Its capacity has to cover the longest message and its checksum.
pub type Receiver<capacity> {
  buffer: [u8; capacity] = [0; capacity],
  size: Size = 0,
  left_in_block: u8 = 0,
  owes_zero: Bool = false,
  has_overflowed: Bool = false,
} where size <= capacity

pub fn Receiver.new<capacity>() -> Receiver<capacity> { Receiver {} }

// Calls `deliver` with each intact message that these bytes complete. The rest are dropped.
pub fn Receiver.receive<capacity>(edit self, bytes: [u8], deliver: fn([u8])) {
  for byte in bytes {
    if byte == 0 {
      if @intact_size() is some(size) { deliver(@buffer[..size]) }
      (@size, @left_in_block, @owes_zero, @has_overflowed) = (0, 0, false, false)
    } else if @left_in_block > 0 {
      @left_in_block -= 1
      @push(byte)
    } else {
      if @owes_zero { @push(0) }
      @left_in_block = byte - 1
      @owes_zero = byte != longest_block
    }
  }
}

fn Receiver.push<capacity>(edit self, byte: u8) {
  if @size == capacity {
    @has_overflowed = true
    return
  }

  @buffer[@size] = byte
  @size += 1
}

// The size of the message in the buffer, if it's whole and its checksum is right.
fn Receiver.intact_size<capacity>(self) -> Size? {
  if @has_overflowed or @left_in_block > 0 { return none }
  size = try Size.of(@size - checksum_size)
  if crc.crc32(0, @buffer[..size]) == @buffer.load_le32(size) { size } else { none }
}
