import random
import ../board/samples { any_program }

// Sends the pieces each way in turn, checks that they arrive, and returns their packed size.
fn exchange(pieces: [List<u8>]) -> Int {
  var sender = Packer(), receiver = Packer(), total = 0
  for piece in pieces {
    bytes = piece.first_items(max_packed_size)
    var packed = copy bytes, unpacked = List.filled(bytes.size, u8(0))
    packed.truncate(sender.pack(edit packed))
    receiver.unpack(packed, edit unpacked)
    expect unpacked == bytes and sender == receiver
    total += packed.size
    swap(edit sender, edit receiver)
  }

  total
}

test "any bytes arrive" (pieces: List<List<u8>>) { _ = exchange(pieces) }

test "code, noise and blank pages arrive in any order" (seed: Int) {
  var rng = random.new(seed)
  _ = exchange(List.filled_by(6, _ => match rng.below(4) {
    0 => any_program(edit rng)
    1 => rng.bytes(rng.below(max_packed_size + 1))
    2 => List.filled_by(rng.below(500), i => u8(rng.below(if i % 4 == 0 { 20 } else { 256 })))
    else => List.filled(rng.below(max_packed_size + 1), u8(255 * rng.below(2)))
  }))
}

test "code shrinks by nearly half, repeats to nearly nothing, and noise doesn't grow" {
  var rng = random.new(1)
  programs = List.filled_by(20, _ => any_program(edit rng))
  expect exchange(programs) < programs.sum(program => program.size) * 55 / 100
  expect exchange([List.filled(2048, u8(0))]) < 8
  expect exchange([rng.bytes(16).repeat(128)]) < 40
  expect exchange([rng.bytes(2048)]) == 2048
}

test "any code unpacks to something" (code: List<u8>, size: u8) {
  var packer = Packer(), out = List.filled(size, u8(0))
  packer.unpack(code, edit out)
}
