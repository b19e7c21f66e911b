import ../board/pages { page_count }

test "a report has only what changed" (outcome: Outcome) {
  var out = ReplyBuffer(), registers = Registers {}, changed = PageSet {}
  registers.set(:pc, 4)
  changed.add(1)
  changed.add(page_count - 1)
  start_report(edit out, outcome, Registers {}, registers, changed)
  add_page(edit out, 1, Ram.new(List.filled(128, u8(7))))
  report = Report {
    outcome,
    registers: [(:pc, 4)],
    changed_pages: [(0, 2), (255, 1 << 63)],
    pages: [(1, List.filled(64, u8(7)))],
  }

  expect decode_report(out.written()) == report
}

test "the longest report fits" {
  var out = ReplyBuffer()
  ram = Ram.new([])
  stop = Stop { reason: :stepped, executed: u32.max_value() }
  everything = PageSet { groups: [u64.max_value(); group_count] }
  start_report(edit out, :stopped(stop), none, Registers {}, everything)
  for page in 0..max_wants { add_page(edit out, page, ram) }
  report = decode_report(out.written()) else panic("it should be a report")
  expect (report.registers.size, report.changed_pages.size, report.pages.size) == (16, 256, 32)
}

test "a notice reads back the same" (notice: Notice) {
  expect decode_notice(notice.encode().written()) == notice
}

test "a malformed reply is refused" {
  message = each(
    List<u8>(),
    [5, 0, 0, 0],                                                  // There's no such outcome.
    [0, 1, 0, 0],                                                  // A register's value is missing.
    [0, 0, 0, 1, 0],                                               // A group's bits are missing.
    [0, 0, 0, 0, 0, 0, 9],                                         // A page is cut short.
    [u8(0), 0, 0, 0, 0x00, 0x40].list() + List.filled(64, u8(0)),  // This page isn't in RAM.
  )
  expect decode_report(message) is none
}
