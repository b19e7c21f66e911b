// RAM that records which pages have been written. Its bytes can't be changed from another module,
// so no write can skip the record.
import ./pages { Page, PageSet, Span, is_in_ram, page_size, ram_size }
import ./processor { Memory }

pub type Ram { pub readonly bytes: List<u8>, pub readonly changed: PageSet }
  where bytes.size == ram_size

// Every byte that differs from before is in a marked page, and no mark has been lost.
pub spec fn Ram.accounts_for(self, before: Ram) -> Bool {
  every address in 0..ram_size {
    page = address / page_size
    @changed.has(page)
      or (@bytes[address] == before.bytes[address] and not before.changed.has(page))
  }
}

// Whether it's as it was before, apart from these bytes.
pub spec fn Ram.differs_only_in(self, before: Ram, address: Int, size: Int) -> Bool {
  every at in 0..ram_size {
    address <= at < address + size or @bytes[at] == before.bytes[at]
  }
}

pub spec fn Ram.is_unmarked(self) -> Bool {
  every page: Page { not @changed.has(page) }
}

// Whether it has these bytes at the address, and is otherwise as it was before.
pub spec fn Ram.holds_write(self, before: Ram, address: Int, bytes: [u8]) -> Bool {
  every at in 0..ram_size {
    @bytes[at] == (bytes.get(at - address) else before.bytes[at])
  }
}

// The image goes at address 0, and the rest is zeros.
pub fn Ram.new(image: [u8]) -> Ram {
  require image.size <= ram_size

  var bytes = copy image
  bytes.grow_to(ram_size, 0)
  Ram { bytes, changed: PageSet {} }
}

pub fn Ram.store_byte(edit self, address: Int, byte: u8) {
  require is_in_ram(address, 1)
  claim @accounts_for(old self) and @differs_only_in(old self, address, 1)

  @changed.add(address / page_size)
  @bytes[address] = byte
}

pub fn Ram.store_word(edit self, address: Int, word: u32) {
  require is_in_ram(address, 4)
  claim @accounts_for(old self) and @differs_only_in(old self, address, 4)

  @changed.add(address / page_size)
  @changed.add((address + 3) / page_size)
  @bytes.store_le32(address, word)
}

pub fn Ram.store(edit self, address: Int, bytes: [u8]) {
  require is_in_ram(address, bytes.size)
  claim @accounts_for(old self)
  claim @holds_write(old self, address, bytes)

  span = Span { address, size: bytes.size }
  for page in span.first_page()..span.end_page() {
    invariant every done in span.first_page()..page { @changed.has(done) }

    @changed.add(page)
  }

  @bytes[address..span.end()].copy_from(bytes)
}

pub spec fn with_byte(ram: Ram, address: Int, byte: u8) -> Ram {
  require is_in_ram(address, 1)

  var stored = ram
  stored.store_byte(address, byte)
  stored
}

pub spec fn with_word(ram: Ram, address: Int, word: u32) -> Ram {
  require is_in_ram(address, 4)

  var stored = ram
  stored.store_word(address, word)
  stored
}

pub Ram is Memory {
  fn word_at(self, address: Int) -> u32? { @bytes.le32(address) }

  fn byte_at(self, address: Int) -> u8? { @bytes.get(address) }

  fn set_word(edit self, address: Int, word: u32) { @store_word(address, word) }

  fn set_byte(edit self, address: Int, byte: u8) { @store_byte(address, byte) }
}

// Returns the pages that were written since the last call, and starts a new record.
pub fn Ram.take_changes(edit self) -> PageSet { replace(edit @changed, PageSet {}) }
