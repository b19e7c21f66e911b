// The host's end of a cable. Bytes may be lost, damaged, repeated or late, but they stay in order,
// as they do on a serial line.
pub trait Link {
  type Failure

  // Returns once the bytes have left.
  send(edit self, bytes: [u8]) fails Self.Failure

  // Waits for some bytes, and returns none at all if the line stays quiet for too long. The host
  // then sends its request again. It has no clock, so any deadline for a noisy line goes here too.
  receive(edit self) -> List<u8> fails Self.Failure

  // Returns a number that no other attach has used, even on another line. It's how a host and a
  // board know each other. A real line can return `Random.bytes(4).load_le32(0)`.
  nonce(edit self) -> u32
}
