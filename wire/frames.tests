pub fn framed(message: [u8]) -> List<u8> {
  var out = List<u8>()
  send_frame(message, piece => out.extend(piece))
  out
}

// The intact messages in a stream, which is received `chunk_size` bytes at a time.
pub fn messages_in(stream: [u8], chunk_size: Int = 7) -> List<List<u8>> {
  var receiver = Receiver<5000>(), messages = List<List<u8>>()
  for chunk in stream.chunks(chunk_size) {
    receiver.receive(chunk, message => messages.push(copy message))
  }

  messages
}

// The CRC-32 of these digits is the standard check value, 0xcbf43926.
expect framed("123456789") == concat([[u8(0), 14], "123456789", [0x26, 0x39, 0xf4, 0xcb, 0]])

test "a message that fits arrives, whatever noise came first" (
  noise: List<u8>,
  message: List<u8>,
  n: u8,
) {
  messages = messages_in(noise + framed(message), n + Int(1))
  expect (messages.last() == message) == (message.size <= 4996)
}

test "a message of any size arrives, with little overhead" {
  filler = each(u8(0), 1)
  for size in 0..800 {
    message = List.filled(size, filler)
    frame = framed(message)
    expect messages_in(frame) == [message]
    expect frame.size <= size + 7 + (size + 4) / 254
  }
}

test "a frame with a flipped bit or a missing byte is dropped" {
  frame = framed([5, 0, 0, 200, 1])
  at = each(1..frame.size - 1)
  var flipped = copy frame
  flipped[at] ^= u8(1) << each(0..8)
  expect messages_in(flipped).is_empty()
  expect messages_in(frame[..at] + frame[at + 1..]).is_empty()
}

test "a frame that's too long is dropped, and the next one arrives" {
  longest = List.filled(4996, u8(3))
  expect messages_in(framed(longest + [u8(3)]) + framed(longest)) == [longest]
}
