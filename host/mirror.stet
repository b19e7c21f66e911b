// The host's copy of the board's RAM. A page is held from when its contents arrive until a report
// says that it has changed.
import /board/pages { Page, PageSet, Span, page_size, ram_size }
import /wire/replies { Report }
import /wire/requests { Write }

pub type Mirror { bytes: List<u8>, pub readonly held: PageSet } where bytes.size == ram_size

pub fn Mirror.new() -> Mirror {
  Mirror { bytes: List.filled(ram_size, u8(0)), held: PageSet {} }
}

// Returns none unless every byte is held.
pub fn Mirror.get(self, span: Span) -> [u8]? {
  for page in span.first_page()..span.end_page() {
    if not @held.has(page) { return none }
  }

  @bytes[span.address..span.end()]
}

pub fn Mirror.forget_all(edit self) { @held = PageSet {} }

// A report's pages were read after its changes, so the changes have to be dropped first.
pub fn Mirror.update(edit self, report: Report) {
  for (group, bits) in report.changed_pages { @held.remove_group(group, bits) }
  for (page, bytes) in report.pages { @hold(page, bytes) }
}

// Takes in a write of the host's own, after its report. The host knows what it wrote, so a page
// needn't be fetched again if it was held before the write, or if the write covers all of it.
pub fn Mirror.write_through(edit self, write: Write, held_before: PageSet) {
  span = Span { address: write.address, size: write.bytes.size }
  @bytes[span.address..span.end()].copy_from(write.bytes)
  for page in span.first_page()..span.end_page() {
    is_covered = span.address <= page * page_size and (page + 1) * page_size <= span.end()
    if is_covered or held_before.has(page) { @held.add(page) }
  }
}

fn Mirror.hold(edit self, page: Page, bytes: [u8]) {
  @bytes[page * page_size..(page + 1) * page_size].copy_from(bytes)
  @held.add(page)
}
