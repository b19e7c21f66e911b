// The host's copy of the board's RAM. A page is held from when its contents arrive until a report
// says that it has changed.
import ../board/pages { Page, PageSet, Span, page_size, ram_size }
import ../wire/replies { Report }
import ../wire/requests { Write }

pub type Mirror { bytes: List<u8>, pub readonly held: PageSet } where bytes.size == ram_size

pub fn Mirror.new() -> Mirror {
  Mirror { bytes: List.filled(ram_size, u8(0)), held: PageSet {} }
}

// Every byte that's held is the same as in the board's RAM.
pub spec fn Mirror.agrees_with(self, ram: [u8]) -> Bool {
  ram.size == ram_size and every address in 0..ram_size {
    if @held.has(address / page_size) { @bytes[address] == ram[address] }
  }
}

// Whether a report lists every page in which two states of RAM differ, and has true contents.
pub spec fn describes(report: Report, before: [u8], after: [u8]) -> Bool {
  before.size == ram_size
    and after.size == ram_size
    and (every address in 0..ram_size {
      before[address] == after[address]
        or any stretch in report.changed { stretch.first <= address / page_size < stretch.end }
    })
    and every i in 0..report.pages.size {
      report.contents.chunk(i, page_size) == after.chunk(report.pages[i], page_size)
    }
}

// Returns none unless every byte is held.
pub fn Mirror.get(self, span: Span) -> [u8]? {
  claim (result is not none) == every page in span.first_page()..span.end_page() { @held.has(page) }
  claim every ram: List<u8> {
    if @agrees_with(ram) and result is some(bytes) { bytes == ram[span.address..span.end()] }
  }

  for page in span.first_page()..span.end_page() {
    if not @held.has(page) { return none }
  }

  @bytes[span.address..span.end()]
}

pub fn Mirror.forget_all(edit self) { @held = PageSet {} }

// A report's pages were read after its changes, so the changes have to be dropped first.
pub fn Mirror.update(edit self, report: Report) {
  tested claim every before: List<u8> {
    every after: List<u8> {
      if (old self).agrees_with(before) and describes(report, before, after) { @agrees_with(after) }
    }
  }

  tested claim every page in report.pages { @held.has(page) }

  for stretch in report.changed {
    for page in stretch.first..stretch.end { @held.remove(page) }
  }

  for i, page in report.pages { @hold(page, report.contents.chunk(i, page_size)) }
}

// Takes in a write of the host's own, after its report. The host knows what it wrote, so a page
// needn't be fetched again if it was held before the write, or if the write covers all of it.
pub fn Mirror.write_through(edit self, write: Write, held_before: PageSet) {
  span = Span { address: write.address, size: write.bytes.size }
  @bytes[span.address..span.end()].copy_from(write.bytes)
  for page in span.first_page()..span.end_page() {
    is_covered = span.address <= page * page_size and (page + 1) * page_size <= span.end()
    if is_covered or held_before.has(page) { @held.add(page) }
  }
}

fn Mirror.hold(edit self, page: Page, bytes: [u8]) {
  @bytes[page * page_size..(page + 1) * page_size].copy_from(bytes)
  @held.add(page)
}
