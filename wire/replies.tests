import ./fields { message_of }
import ./requests { no_pages }
import ./survey { widest_stretches }
import ../board/instructions { register_count }

pub fn encoded(report: Report, known: Registers = Registers {}) -> List<u8> {
  var out = ReplyBuffer(), changed = PageSet {}, pages = no_pages()
  for stretch in report.changed {
    for page in stretch.first..stretch.end { changed.add(page) }
  }

  for page in report.pages { pages.push(page) }
  encode_report(
    edit out,
    report.outcome,
    known,
    report.registers,
    changed,
    pages,
    report.contents,
    report.survey,
  )
  copy out.written()
}

test "a report reads back the same" (
  outcome: Outcome,
  known: Registers,
  other: Registers,
  mask: u16,
) {
  var report = Report { outcome: each(outcome, one_step), registers: known }
  for i in 0..register_count {
    if (mask >> i & 1) != 0 { report.registers.values[i] = other.values[i] }
  }

  if each(true, false) {
    report.changed = [
      Stretch { first: 1, end: 2 },
      Stretch { first: page_count - 1, end: page_count },
    ]
  }

  if each(true, false) {
    (report.pages, report.contents) = ([1], List.filled(64, u8(7)))
  }

  expect decode_report(encoded(report, known), known) == report
}

test "a hit's values read back in their places, and zeros aren't taken for none" (pair: Values) {
  var hit = Hit { instruction: 4, mask: 0b1111 }
  hit.values[each(0..max_watchpoints)] = each(pair, Values { before: 0, after: 0 })
  stop = Stop { reason: :watchpoint, executed: 2, hit }
  report = Report { outcome: :stopped(stop), registers: Registers {} }
  expect decode_report(encoded(report), Registers {}) == report
}

test "a step that clears a register, or changes the top of the stack, takes one byte" {
  known = Registers { values: [0x8000; register_count] }
  var report = Report { outcome: one_step, registers: known }
  report.registers.set(:pc, 0x8004)
  if each(true, false) {
    report.registers.set(:r0, 0)
  } else {
    report.changed = [Stretch { first: 0x200, end: 0x201 }]
  }

  expect encoded(report, known).size == 1
}

test "the longest report fits" {
  size = each(1, 2, 3, 4, page_count / 2)
  most = u32.max_value()
  values: [Values?; max_watchpoints] = [Values { before: most, after: most }; max_watchpoints]
  stop = each(
    Stop { reason: :bad_access, executed: most },
    Stop {
      reason: :watchpoint,
      executed: most,
      hit: Hit { instruction: most, mask: 0b1111, values },
    },
  )
  report = Report {
    outcome: :stopped(stop),
    registers: Registers { values: [1 << 31; register_count] },
    changed: List.filled_by(page_count / size / 2, i => Stretch {
      first: (2 * i + 1) * size,
      end: (2 * i + 2) * size,
    }),
    pages: List.filled_by(max_wants, i => Page(1000 - i)),
    contents: List.filled(max_wants * page_size, u8(1)),
    survey: Survey { blank: widest_stretches(), digest: [u8(9); 32] },
  }

  message = encoded(report)
  expect message.size <= max_reply_size and decode_report(message, Registers {}) == report
}

test "a notice reads back the same" (notice: Notice) {
  expect decode_notice(notice.encode().written()) == notice
}

test "a malformed reply is refused" {
  bits = each(
    "",
    "0 10 0001000 00000 0 0 1 1",                  // There's no such reason to stop.
    "0 10 00101 00000 1 00000 0 0000 0000 0 1 1",  // This hit has no watchpoint.
    "0 10 00101 00000 1 00000 0 1000 1 00000 1",   // This hit has only one value of a pair.
    "1 1 1 1 0 111",                               // A register's value is missing.
    "1 1 00001 1000 0 1",                          // There's no such register.
    "1 1 1 1 1" + "1".repeat(33),
    "1 010 1 00",                        // A stretch has no size.
    "1 010 0 11111111111111 010",        // This stretch leaves RAM.
    "0 00 0 010 1 00 011 000 10010000",  // A page is cut short.
    "0 00 0 011 0 11111111111111 1 10",  // The second page isn't in RAM.
  )
  expect decode_report(message_of(bits), Registers {}) is none
}
