import random

// These are as many as fit, and far enough apart to take the most bits.
pub fn widest_stretches() -> Stretches {
  var stretches = no_stretches()
  for i in 0..max_stretches {
    stretches.push(Stretch { first: 512 * i + 256, end: 512 * i + 512 })
  }

  stretches
}

test "a page with any byte set isn't blank" {
  var ram = Ram.new([])
  ram.store_byte(64 + each(0..64), 1)
  expect Survey(ram, no_stretches()).blank.list()
    == [Stretch { first: 0, end: 1 }, Stretch { first: 2, end: page_count }]
}

test "short stretches don't crowd out a long one" {
  var ram = Ram.new([])
  for page in 0..=200 by 2 { ram.store_byte(page * page_size, 1) }
  blank = Survey(ram, no_stretches()).blank
  expect blank.is_full() and blank.list().last() == Stretch { first: 201, end: page_count }
}

test "the digest tells where a byte is, and covers only the remembered pages" {
  digests = [0, 1, 256, 257].map(page => {
    var ram = Ram.new([])
    ram.store_byte(page * page_size, 1)
    Survey(ram, widest_stretches()).digest
  })

  expect digests[0] == digests[1] and digests[1] != digests[2] and digests[2] != digests[3]
}

// The host and the agent share this code, so they'd agree on a digest that left something out.
test "the digest covers every byte of the remembered pages, and where it is" (seed: Int) {
  var rng = random.new(seed), ram = Ram.new([]), hashed = List<u8>()
  for stretch in widest_stretches().list() {
    for page in [stretch.first, stretch.first + 1 + rng.below(254), stretch.end - 1] {
      ram.store_byte(page * page_size + rng.below(page_size), u8(1 + rng.below(255)))
      hashed.put_le16(u16(page))
      hashed.extend(ram.bytes.chunk(page, page_size))
    }
  }

  expect ram_digest(ram, widest_stretches()) == sha256.sha256(hashed)
}
