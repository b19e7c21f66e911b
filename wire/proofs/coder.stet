// Terms for the proof that a decoder keeps in step with the encoder that wrote its code.
part of coder

spec fn byte_at(code: [u8], at: Int) -> u8 { code.get(at) else 0 }

spec fn window_at(code: [u8], at: Int) -> u32 {
  u32(byte_at(code, at)) << 24
    | u32(byte_at(code, at + 1)) << 16
    | u32(byte_at(code, at + 2)) << 8
    | u32(byte_at(code, at + 3))
}

proof fn window_moves(code: [u8], at: Int) {
  claim window_at(code, at + 1) == window_at(code, at) <<% 8 | u32(byte_at(code, at + 4))
  claim window_at(code, at) >> 24 == byte_at(code, at)
}

spec fn decoder_at(code: [u8], at: Int, interval: Interval) -> Decoder {
  Decoder { interval, window: window_at(code, at), rest: code[(at + 4).clamp(0, code.size)..] }
}

// A code is still possible if it begins with what's been written, and goes on inside the interval.
spec fn Encoder.decoder_with<capacity>(self, interval: Interval, code: [u8]) -> Decoder? {
  opaque

  window = window_at(code, @size)
  is_begun = @size < capacity and every i in 0..@size { @buffer[i] == byte_at(code, i) }
  if not (is_begun and interval.low <= window <= interval.high) { return none }
  decoder_at(code, @size, interval)
}

spec fn Interval.has_shifted(self, count: Int) -> Bool {
  mask: u32 = match count {
    0 => 0
    1 => 0xff
    2 => 0xffff
    3 => 0xff_ffff
    else => 0xffff_ffff
  }

  (@low & mask) == 0 and (@high & mask) == mask
}

spec fn Decoder.shifted_once(self) -> Decoder {
  var next = self
  _ = next.interval.shift()
  next.advance()
  next
}

spec fn Decoder.shifted(self, count: Int) -> Decoder {
  if count > 0 and @interval.is_settled() { @shifted_once().shifted(count - 1) } else { self }
}
