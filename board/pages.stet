// The board's RAM is divided into pages, which are what the agent tracks and the host mirrors.

pub const ram_size = 1 << 20

// A page is small because a changed page is sent whole, and 64 bytes take 67 ms at 9,600 baud.
pub const page_size = 64
pub const page_count = ram_size / page_size

// Only RAM has page numbers, so nothing that works in pages can reach a device register.
pub type Page = Int where 0 <= it < page_count

// A group is the pages whose bits share a u64 in a PageSet.
pub const pages_per_group = 64
pub const group_count = page_count / pages_per_group

pub fn is_in_ram(address: Int, size: Size) -> Bool { 0 <= address <= ram_size - size }

pub inline fn is_blank(page: [u8]) -> Bool {
  require page.size == page_size
  claim if result {
    every byte in page { byte == 0 }
  }

  var bits: u64 = 0
  for i in 0..page_size / 8 { bits |= page.load_le64(8 * i) }
  bits == 0
}

// Some bytes that are all in RAM.
pub data Span { address: Int, size: Size } where is_in_ram(address, size)

pub fn Span.in_ram(address: Int, size: Size) -> Span? {
  if is_in_ram(address, size) { Span { address, size } } else { none }
}

pub fn Span.end(self) -> Int { @address + @size }

// The pages that a span touches are `first_page()..end_page()`, and an empty one touches none.
pub fn Span.first_page(self) -> Int { @address / page_size }

pub fn Span.end_page(self) -> Int {
  if @size == 0 { @first_page() } else { (@end() - 1) / page_size + 1 }
}

// The pages `first..end`.
pub data Stretch { first: Int, end: Int } where 0 <= first < end <= page_count

pub fn Stretch.size(self) -> Int { @end - @first }

pub spec fn covers(stretches: [Stretch], page: Int) -> Bool {
  any stretch in stretches { stretch.first <= page < stretch.end }
}

pub data PageSet { groups: [u64; group_count] = [0; group_count] }

pub fn PageSet.has(self, page: Page) -> Bool {
  (@groups[page / pages_per_group] & bit_of(page)) != 0
}

pub fn PageSet.add(edit self, page: Page) {
  claim every other: Page { @has(other) == (other == page or (old self).has(other)) }

  @groups[page / pages_per_group] |= bit_of(page)
}

pub fn PageSet.remove(edit self, page: Page) {
  claim every other: Page { @has(other) == (other != page and (old self).has(other)) }

  @groups[page / pages_per_group] &= ~bit_of(page)
}

// The set's next stretch, or its first if there's none before. It's as long as it can be.
pub fn stretch_after(set: PageSet, previous: Stretch?) -> Stretch? {
  claim if previous is some(before) and result is some(next) { next.first > before.end }
  claim if result is some(next) {
    (every page in next.first..next.end { set.has(page) })
      and (next.end == page_count or not set.has(next.end))
  }

  // No page is skipped.
  claim every page in (previous?.end else -1) + 1..(result?.first else page_count) {
    not set.has(page)
  }

  first = set.next_with(true, if previous is some(before) { before.end + 1 } else { 0 })
  if first == page_count { none } else { Stretch { first, end: set.next_with(false, first + 1) } }
}

// The first page from `from` on that's in the set, or isn't. If there's none, it's `page_count`.
inline fn PageSet.next_with(self, is_member: Bool, from: Size) -> Int {
  claim min(from, page_count) <= result <= page_count
  claim result == page_count or @has(result) == is_member
  claim every page in from..result { @has(page) != is_member }

  var skipped = from % pages_per_group
  for group in from / pages_per_group..group_count {
    invariant pages_per_group * group + skipped == max(from, pages_per_group * group)
    invariant every page in from..min(pages_per_group * group, page_count) {
      @has(page) != is_member
    }

    bits = (if is_member { @groups[group] } else { ~@groups[group] }) >> skipped
    offset = skipped + bits.trailing_zeros()
    prove every place in 0..pages_per_group {
      if skipped <= place < offset { ((@groups[group] & u64(1) << place) != 0) != is_member }
    } by bits

    if offset < pages_per_group { return pages_per_group * group + offset }
    skipped = 0
  }

  page_count
}

fn bit_of(page: Page) -> u64 { u64(1) << (page % pages_per_group) }
