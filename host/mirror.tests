fn Mirror.block_count(self) -> Int { @blocks.count(block => block is not none) }

test "blank pages take no memory" {
  var mirror = Mirror()
  for page in 0..1000 { mirror.hold(page, blank_page) }
  expect mirror.block_count() == 0 and mirror.get(Span { address: 4095, size: 2 }) == [0, 0]
  mirror.hold(64, [u8(1); page_size])
  expect mirror.block_count() == 1 and mirror.get(Span { address: 4095, size: 2 }) == [0, 1]
}

test "a mirror reads as a flat list of bytes does" (
  writes: List<(u8, u8, u8)>,
  from: u8,
  size: u8,
) {
  // These pages are on both sides of a block's edge.
  start = 4096 - 256
  var mirror = Mirror(), flat = List.filled(512, u8(0))
  for page in 60..68 { mirror.hold(page, blank_page) }
  for (offset, count, step) in writes {
    bytes = List.filled_by(count, i => u8.wrap(i * step))
    mirror.write_through(Write { address: start + offset, bytes }, mirror.held)
    flat[offset..offset + bytes.size].copy_from(bytes)
  }

  expect mirror.get(Span { address: start + from, size }) == copy flat[from..Int(from) + size]
}
