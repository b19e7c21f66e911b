fn Frame.bytes(self) -> List<u8> {
  var out = List<u8>()
  @send(piece => out.extend(piece))
  out
}

pub fn framed(sender: Sender, message: [u8], stamp: Stamp = unnumbered) -> List<u8> {
  Frame(sender, stamp, message).bytes()
}

// The intact messages with this number in a stream, which is received `chunk_size` bytes at a time.
pub fn messages_in(
  sender: Sender,
  stream: [u8],
  chunk_size: Int = 7,
  stamp: Stamp = unnumbered,
) -> List<List<u8>> {
  var receiver = Receiver<5000>(), messages = List<List<u8>>()
  for chunk in stream.chunks(chunk_size) {
    receiver.receive(chunk, arrived => {
      if arrived is some(frame) and frame.is_from(sender, stamp) {
        messages.push(copy frame.message)
      }
    })
  }

  messages
}

// The number is the digits 1 to 8, so the CRC-32 is the standard check value, 0xcbf43926.
expect Frame { message: "9", checksum: crc_of(:host, "12345678".bytes.load_le64(0), "9") }.bytes()
  == [0xcb, '9', 0x26, 0x39, 0xf4, 0]

test "after a fresh start, a message that fits arrives, whatever noise came first" (
  noise: List<u8>,
  message: List<u8>,
  n: u8,
  stamp: Stamp,
) {
  messages = messages_in(
    :host,
    concat([noise, fresh_start, framed(:host, message, stamp)]),
    n + Int(1),
    stamp,
  )
  expect (messages.last() == message) == (message.size <= 4996)
}

test "neither side's frame passes for one that it expects of the other" (
  message: List<u8>,
  session: u32,
  n: u16,
) {
  (sender, other) = each((Sender.host, Sender.agent), (:agent, :host))
  stamps = [unnumbered, Stamp(session, n), Stamp(session, u64(n) + 1)]
  expect not Frame(sender, each(stamps), message).is_from(other, each(stamps))
}

// Otherwise a damaged copy of one request could run as the next. A CRC is linear, so all that
// matters is which bits differ.
test "no flipped bit makes a frame pass for the next one" {
  set_time_limit(120s)
  var message = List.filled(2400, u8(0))
  intact = crc_of(:host, 0, message)
  steps = Set.of(List.filled_by(64, i => crc_of(:host, u64.max_value() >> i, message)))
  expect not steps.has(intact)
  for at in 0..message.size {
    for bit in 0..8 {
      message[at] = u8(1) << bit
      expect not steps.has(crc_of(:host, 0, message))
    }

    message[at] = 0
  }
}

test "counts_needed agrees with what's sent" (word: u32, zeros: [Bool; checksum_size]) {
  var bytes = word.le_bytes()
  for i, is_zero in zeros {
    if is_zero { bytes[i] = 0 }
  }

  // Besides its counts, a frame has a zero at its end.
  checksum = bytes.load_le32(0)
  for open_block in 0..longest_block - 1 {
    frame = Frame { message: List.filled(open_block, u8(1)), checksum }
    expect frame.bytes().size
      == open_block + checksum_size + counts_needed(open_block, checksum) + 1
  }
}

test "scrambling keeps a frame's size, and keeps different checksums apart" (key: u32, first: u32) {
  message = List.filled(each(0, 3, 120, 249, 250, 251, 252, 253, 254, 507), u8(1))
  var checksums = Set<u32>()
  for i in 0..1000 {
    plain = Frame { message, checksum: first +% u32(i) *% 0x0101_0307 }
    expect plain.scrambled(key).bytes().size == plain.bytes().size
    checksums.add(plain.scrambled(key).checksum)
  }

  expect checksums.size == 1000
}

test "a frame doesn't pass for one of a session whose nonce is much the same" {
  for number in 1..100 {
    frame = Frame(:host, Stamp(0, u64(number)), [])
    for bit in 0..32 {
      for other in 1..100 {
        expect not frame.is_from(:host, Stamp(u32(1) << bit, u64(other)))
        expect not frame.is_from(:host, Stamp(u32.max_value() >> bit, u64(other)))
      }
    }
  }
}

test "a message of any size arrives, with little overhead" {
  filler = each(u8(0), 1)
  for size in 0..800 {
    message = List.filled(size, filler)
    frame = framed(:host, message)
    expect messages_in(:host, frame) == [message]
    expect frame.size <= size + 6 + (size + 4) / 254
  }
}

test "a frame with a flipped bit or a missing byte is dropped" {
  frame = framed(:host, [5, 0, 0, 200, 1])
  at = each(1..frame.size - 1)
  var flipped = copy frame
  flipped[at] ^= u8(1) << each(0..8)
  expect messages_in(:host, flipped).is_empty()
  expect messages_in(:host, frame[..at] + frame[at + 1..]).is_empty()
}

test "a frame that's too long is dropped, and the next one arrives" {
  longest = List.filled(4996, u8(3))
  expect messages_in(:host, framed(:host, longest + [u8(3)]) + framed(:host, longest)) == [longest]
}
