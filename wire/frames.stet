// Carries messages over a stream of bytes that may be damaged or have gaps.
//
// A frame is a message and a CRC-32, and ends with a zero. The zeros inside are removed by COBS/R,
// which usually costs a short frame nothing. The checksum also covers the sender and the request's
// stamp, which aren't sent: each side knows which stamps to expect, and tries those.
// Nothing here uses the heap, since the agent shares it.
import crc

pub const checksum_size = 4

// A block is a count, and then one byte fewer than that. A zero follows, unless it's this long.
const longest_block = 255

// This goes before a frame that may follow noise, which would otherwise be taken as part of it.
pub const fresh_start: [u8; 1] = [0]

// Says which request a frame is or answers. Every board counts from the same start, so a number
// means something only within a session, which is named by the nonce of the attach that began it.
// The answer to a retry has that retry's round too.
pub data Stamp { session: u32, number: u64, round: u32 = 0 }

pub fn Stamp.new(session: u32, number: u64) -> Stamp { Stamp { session, number } }

// A frame has this stamp if its sender can't know which one the other side expects.
pub const unnumbered = Stamp(0, 0)

// The mark is mixed into a frame's number, so that neither side takes its own echo for the other.
pub table Sender | mark: u64 {
  host           | 0
  agent          | 0x8000_0000_0000_0000
}

pub data Frame { message: [u8], checksum: u32 }

pub fn Frame.new(sender: Sender, stamp: Stamp, message: [u8]) -> Frame {
  plain = Frame { message, checksum: crc_of(sender, stamp.number, message) }
  plain.scrambled(stamp.session ^ shuffled(stamp.round))
}

// A frame that has been damaged has no stamp that's expected.
pub fn Frame.is_from(self, sender: Sender, stamp: Stamp) -> Bool {
  Frame(sender, stamp, @message).checksum == @checksum
}

fn crc_of(sender: Sender, number: u64, message: [u8]) -> u32 {
  crc.crc32(crc.crc32(0, (number ^ sender.mark).le_bytes()), message)
}

// It takes two shuffles on average, and 256 for the rarest size, so this only bounds the loop.
const max_shuffles = 1 << 16

// A frame's size depends on its checksum, and a key mustn't cost a byte. So this shuffles the
// checksum until the size is as it was. That's cycle walking, which keeps different checksums
// apart.
fn Frame.scrambled(self, key: u32) -> Frame {
  open_block = send_whole_blocks(@message, _ => {}).size
  counts = counts_needed(open_block, @checksum)
  var checksum = @checksum
  for _ in 0..max_shuffles {
    checksum = shuffled(checksum ^ key)
    if counts_needed(open_block, checksum) == counts { break }
  }

  Frame { message: @message, checksum }
}

// This is MurmurHash3's finalizer, which is one to one.
fn shuffled(take word: u32) -> u32 {
  word = (word ^ word >> 16) *% 0x85eb_ca6b
  word = (word ^ word >> 13) *% 0xc2b2_ae35
  word ^ word >> 16
}

// How many bytes `send` adds for counts, if the checksum follows this many bytes of a block.
fn counts_needed(open_block: Size, checksum: u32) -> Int {
  var size: Int = open_block, full_blocks = 0
  for byte in checksum.le_bytes() {
    size = if byte == 0 { 0 } else { size + 1 }
    if size == longest_block - 1 { (size, full_blocks) = (0, 1) }
  }

  full_blocks + Int(size == 0 or (checksum >> 24) <= size)
}

// Passes the frame's bytes to `send`, in pieces, so that it needs no buffer. `counts_needed` has to
// agree with how this ends a frame, or scrambling would change a frame's size.
pub fn Frame.send(self, send: fn([u8])) {
  // The last block of the message runs on into the checksum, so that's joined to it here.
  var tail = [u8(0); longest_block + checksum_size]
  rest = send_whole_blocks(@message, send)
  tail[..rest.size].copy_from(rest)
  tail.store_le32(rest.size, @checksum)
  last = send_whole_blocks(tail[..rest.size + checksum_size], send)

  // A final byte that's too large to be this block's count is sent in place of the count.
  if last.last() is some(final) and final > last.size {
    send([final])
    send(last[..last.size - 1])
  } else {
    send([u8(last.size + 1)])
    send(last)
  }

  send([0])
}

// Returns the bytes at the end that are too few to fill a block, and have no zero to end one.
fn send_whole_blocks(bytes: [u8], send: fn([u8])) -> [u8] {
  var rest = bytes
  loop {
    decreases rest.size

    size = rest.first_items(longest_block - 1).find_or_end(0)
    is_full = size == longest_block - 1
    if size == rest.size and not is_full { return rest }
    send([u8(size + 1)])
    if size > 0 { send(rest[..size]) }
    rest = rest[if is_full { size } else { size + 1 }..]
  }
}

// Collects frames from a stream. Its capacity has to cover the longest message and its checksum.
pub type Receiver<capacity> {
  buffer: [u8; capacity] = [0; capacity],
  size: Size = 0,
  block_count: u8 = longest_block,
  left_in_block: u8 = 0,
  has_overflowed: Bool = false,
} where size <= capacity

pub fn Receiver.new<capacity>() -> Receiver<capacity> { Receiver {} }

// Calls `deliver` with each frame that these bytes complete, whether or not it's intact, or with
// none if it's too long or too short to be a frame.
pub fn Receiver.receive<capacity>(edit self, bytes: [u8], deliver: fn(Frame?)) {
  for byte in bytes {
    if byte == 0 {
      if @left_in_block > 0 { @push(@block_count) }
      if @size > 0 { deliver(@frame()) }
      (@size, @block_count, @left_in_block, @has_overflowed) = (0, longest_block, 0, false)
    } else if @left_in_block > 0 {
      @left_in_block -= 1
      @push(byte)
    } else {
      if @block_count != longest_block { @push(0) }
      (@block_count, @left_in_block) = (byte, byte - 1)
    }
  }
}

fn Receiver.push<capacity>(edit self, byte: u8) {
  if @size == capacity {
    @has_overflowed = true
    return
  }

  @buffer[@size] = byte
  @size += 1
}

fn Receiver.frame<capacity>(self) -> Frame? {
  if @has_overflowed { return none }
  size = try Size.of(@size - checksum_size)
  Frame { message: @buffer[..size], checksum: @buffer.load_le32(size) }
}
