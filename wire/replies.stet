// What the agent sends. Whatever the action was, its report has the registers and pages that it
// changed, and the contents of the pages that were wanted. Most steps' reports take 1 to 5 bytes.
import ./fields {
  Count, Reader, Writer, has_stretches, max_number_bits, next_bytes, next_count, next_flag,
  next_number, next_page, next_stretch, nth_stretch, slack, spells_stretches,
}
import ./packer { Packer }
import ./register_changes { max_registers_size, put_registers, read_registers }
import ./requests { Pages, max_wants }
import ./survey { Survey, max_survey_size, put_survey, read_survey }
import ../board/core { Change, Core }
import ../board/instructions { Registers, frame_record_size }
import ../board/machine { Stop }
import ../board/pages {
  Page, PageSet, Stretch, covers, page_count, page_size, ram_size, stretch_after,
}
import ../board/processor { StopReason }
import ../board/watchpoints { Hit, Values, max_watchpoints }

part proofs/replies

// `refused` means that a device wouldn't take the value that was written to it.
pub type Outcome = done | stopped(Stop) | value(u32) | refused

const one_step = Outcome.stopped(Stop { reason: :stepped, executed: 1 })

pub data Report {
  outcome: Outcome,
  registers: Registers,
  changed: List<Stretch> = [],
  pages: List<Page> = [],
  contents: List<u8> = [],  // These arrive packed, and the host unpacks them.
  survey: Survey? = none,
}

// Whether a report's outcome and survey are true of a request, all of whose changes are marked.
pub spec fn Report.describes(self, change: Change) -> Bool {
  (before, after) = (change.before, change.after)
  before.ram.is_unmarked()
    and after.ram.accounts_for(before.ram)
    and (if @outcome is :stopped(stop) { before.runs_to(after, stop.executed) })
    and (if @survey is some(survey) { survey.has_true_blanks(before.ram.bytes) })
}

// Whether it has these registers, lists exactly the marked pages, and has true contents.
pub spec fn Report.ends_at(self, end: Core) -> Bool {
  @registers == end.registers
    and (every page: Page { covers(@changed, page) == end.ram.changed.has(page) })
    and @has_true_contents(end.ram.bytes)
}

// The same, for a report that `packer` has yet to unpack, and that will leave it like `after`.
pub spec fn Report.unpacks_to(self, end: Core, packer: Packer, after: Packer) -> Bool {
  opaque

  any contents: List<u8> {
    @contents.size <= contents.size
      and packer.unpacks(@contents, contents, after)
      and Report { ..self, contents }.ends_at(end)
  }
}

pub spec fn Report.has_survey(self, survey: Survey?) -> Bool {
  match survey {
    some(sent) => @survey is some(found) and found.is_like(sent)
    none => @survey is none
  }
}

pub spec fn Report.has_true_contents(self, ram: [u8]) -> Bool {
  ram.size == ram_size and @contents.size == @pages.size * page_size and every i in 0..@pages.size {
    @contents.chunk(i, page_size) == ram.chunk(@pages[i], page_size)
  }
}

// Says that the frame with this checksum didn't run, since it was damaged or had the wrong session
// or number. A notice's own frame is unnumbered.
pub data Notice { checksum: u32, session: u32, last_number: u64 }

const notice_buffer_size = 4 + 5 + 8 + slack

pub fn Notice.encode(self) -> Writer<notice_buffer_size> {
  var out = Writer<notice_buffer_size>()
  out.put_bits(@checksum, 32)
  out.put_number(@session)
  out.put_last_number(@last_number)
  out
}

pub fn decode_notice(message: [u8]) -> Notice? {
  var reader = Reader(message)
  checksum = try reader.bits(32)
  Notice { checksum, session: try reader.number(), last_number: try reader.last_number() }
}

const max_flags_size = 1
const max_values_bits = max_watchpoints * (1 + 2 * max_number_bits)
const max_outcome_size = 11 + (max_values_bits + 7) / 8
const max_pages_size = 8 + max_wants * (2 + page_size)

// The worst case is stretches and gaps of two pages, which take three bits each.
const max_changes_size = 16 + page_count * 3 / 16

// There's room for a run that changes any set of pages, so no change is ever left out.
pub const max_reply_size = max_flags_size
  + max_outcome_size
  + max_survey_size
  + max_pages_size
  + max_changes_size
  + max_registers_size

const buffer_size = max_reply_size + slack

pub type ReplyBuffer = Writer<buffer_size>

// `known` is the registers as the host last heard of them.
pub fn encode_report(
  edit out: ReplyBuffer,
  outcome: Outcome,
  known: Registers,
  registers: Registers,
  changed: PageSet,
  pages: Pages,
  contents: [u8],
  survey: Survey?,
) {
  require contents.size <= pages.size * page_size
  claim decode_report(out.written(), known) is some(report)
    and report.outcome == outcome
    and report.registers == registers
    and (every page: Page { covers(report.changed, page) == changed.has(page) })
    and report.pages == pages.list()
    and report.contents == contents
    and report.has_survey(survey)

  out.clear()
  is_bare_step = outcome == one_step and pages.size == 0 and survey is none
  out.put_flag(is_bare_step)
  if not is_bare_step {
    put_outcome(edit out, outcome)
    out.put_flag(survey is not none)
    if survey is some(found) { put_survey(edit out, found) }
    put_pages(edit out, pages.list(), contents)
  }

  put_changes(edit out, changed, top_page(known))
  put_registers(edit out, expected_after(outcome, known), registers)
}

pub fn decode_report(message: [u8], known: Registers) -> Report? {
  claim never panics
  claim terminates

  var reader = Reader(message), report = Report { outcome: one_step, registers: known }
  is_bare_step = try reader.flag()
  if not is_bare_step {
    report.outcome = try read_outcome(edit reader)
    if try reader.flag() { report.survey = try read_survey(edit reader) }
    (report.pages, report.contents) = try read_pages(edit reader)
  }

  report.changed = try read_changes(edit reader, top_page(known))
  report.registers = try read_registers(edit reader, expected_after(report.outcome, known))
  report
}

fn put_outcome(edit out: ReplyBuffer, outcome: Outcome) {
  require 8 * max_outcome_size <= out.room()
  claim out.bit_count <= old out.bit_count + 8 * max_outcome_size
  claim every message: List<u8> {
    if out.reader_of(message) is some(after) {
      (old out).reader_of(message) is some(before) and next_outcome(before) == (outcome, after)
    }
  }

  match outcome {
    :done => out.put_bits(0, 2)
    :stopped(stop) => {
      out.put_bits(1, 2)
      out.put_count(Int(stop.reason))
      out.put_number(stop.executed)
      if stop.hit is some(hit) {
        out.put_number(hit.instruction)
        out.put_bits(hit.mask, max_watchpoints)
        put_values(edit out, hit.values)
      }
    }
    :value(value) => {
      out.put_bits(2, 2)
      out.put_number(value)
    }
    :refused => out.put_bits(3, 2)
  }
}

fn read_outcome(edit reader: Reader) -> Outcome? {
  match try reader.bits(2) {
    0 => :done
    1 => :stopped(try read_stop(edit reader))
    2 => :value(try reader.number())
    else => :refused
  }
}

fn read_stop(edit reader: Reader) -> Stop? {
  reason = try reader.one_of(StopReason.all)
  executed = try reader.number()
  if reason is not :watchpoint { return Stop { reason, executed } }
  instruction = try reader.number()
  mask = try reader.bits(max_watchpoints)
  if mask == 0 { return none }
  Stop { reason, executed, hit: Hit { instruction, mask, values: try read_values(edit reader) } }
}

// Each place has a flag, and then its two values if it has any.
fn put_values(edit out: ReplyBuffer, values: [Values?; max_watchpoints]) {
  require max_values_bits <= out.room()
  claim out.bit_count <= old out.bit_count + max_values_bits
  claim every message: List<u8> {
    if out.reader_of(message) is some(after) {
      (old out).reader_of(message) is some(before) and spells_values(before, values, after)
    }
  }

  for place in 0..max_watchpoints {
    invariant out.bit_count <= old out.bit_count + place * (1 + 2 * max_number_bits)
    invariant every message: List<u8> {
      if out.reader_of(message) is some(after) {
        (old out).reader_of(message) is some(before)
          and spells_values(before, values[..place], after)
      }
    }

    out.put_flag(values[place] is not none)
    if values[place] is some(pair) {
      out.put_number(pair.before)
      out.put_number(pair.after)
    }
  }
}

fn read_values(edit reader: Reader) -> [Values?; max_watchpoints]? {
  claim every sent: [Values?; max_watchpoints] {
    every end: Reader {
      if spells_values(old reader, sent, end) { result == sent and reader == end }
    }
  }

  var values: [Values?; max_watchpoints] = [none; max_watchpoints]
  for place in 0..max_watchpoints {
    invariant spells_values(old reader, values[..place], reader)

    prove nth_values(old reader, place + 1) == next_values(reader)
    values[place] = if try reader.flag() {
      Values { before: try reader.number(), after: try reader.number() }
    } else {
      none
    }
  }

  values
}

fn put_pages(edit out: ReplyBuffer, pages: [Page], contents: [u8]) {
  require 8 * max_pages_size <= out.room()
  require pages.size <= max_wants, contents.size <= pages.size * page_size
  claim out.bit_count <= old out.bit_count + 8 * max_pages_size
  claim every message: List<u8> {
    if out.reader_of(message) is some(after) {
      (old out).reader_of(message) is some(before) and spells_pages(before, pages, contents, after)
    }
  }

  out.put_count(pages.size)
  if pages.is_empty() { return }
  for i, page in pages {
    invariant every message: List<u8> {
      if out.reader_of(message) is some(after) {
        (old out).reader_of(message) is some(before)
          and next_count(before).0 == pages.size
          and has_pages(next_count(before).1, pages[..i])
          and nth_page(next_count(before).1, i).1 == after
      }
    }

    out.put_page(page, pages.get(i - 1) else 0)
  }

  out.put_count(contents.size)
  out.put_bytes(contents)
}

fn read_pages(edit reader: Reader) -> (List<Page>, List<u8>)? {
  claim every sent: List<Page> {
    every packed: List<u8> {
      every end: Reader {
        if spells_pages(old reader, sent, packed, end) {
          result == (sent, packed) and reader == end
        }
      }
    }
  }

  var pages = List<Page>(), contents = List<u8>()
  count = try reader.count()
  if count > max_wants { return none }
  spec start = reader
  for i in 0..count {
    invariant pages.size == i and has_pages(start, pages) and nth_page(start, i).1 == reader

    prove nth_page(start, i + 1) == next_page(reader, pages.last() else 0)
    pages.push(try reader.page(pages.last() else 0))
  }

  if count > 0 { contents.extend(try reader.bytes(try reader.count())) }
  if contents.size <= count * page_size { (pages, contents) } else { none }
}

// A step most often stores in the innermost frame, or just below it.
fn top_page(known: Registers) -> Page {
  Page.of((Int(known.get(:sp)) - frame_record_size) / page_size) else 0
}

// The changed-page bits are sent as the lengths of their runs.
fn put_changes(edit out: ReplyBuffer, changed: PageSet, likely: Page) {
  require 8 * max_changes_size <= out.room()
  claim out.bit_count <= old out.bit_count + 8 * max_changes_size
  claim every message: List<u8> {
    if out.reader_of(message) is some(after) {
      (old out).reader_of(message) is some(before)
        and spells_stretches(before, stretches_of(changed), likely, after)
    }
  }

  out.put_count(count_stretches(changed))
  spec var done = 0
  var previous: Stretch? = none
  while stretch_after(changed, previous) is some(stretch) {
    decreases page_count - (previous?.end else 0)
    invariant 2 * (out.bit_count - old out.bit_count) <= 96 + 3 * (previous?.end else -10)
    invariant has_reached(changed, done, previous)
    invariant every message: List<u8> {
      if out.reader_of(message) is some(after) {
        (old out).reader_of(message) is some(before)
          and next_count(before).0 == stretches_of(changed).size
          and has_stretches(next_count(before).1, stretches_of(changed)[..done], likely, after)
      }
    }

    out.put_stretch(stretch, previous, likely)
    previous = stretch
    spec done += 1
  }
}

fn count_stretches(set: PageSet) -> Count {
  claim result == stretches_of(set).size

  var count = 0, previous: Stretch? = none
  while stretch_after(set, previous) is some(stretch) {
    decreases page_count - count
    invariant 0 <= count <= (previous?.end else 0)
    invariant has_reached(set, count, previous)

    (count, previous) = (count + 1, stretch)
  }

  count
}

fn read_changes(edit reader: Reader, likely: Page) -> List<Stretch>? {
  claim every list: List<Stretch> {
    every end: Reader {
      if spells_stretches(old reader, list, likely, end) { result == list and reader == end }
    }
  }

  var changed = List<Stretch>()
  count = try reader.count()
  spec start = reader
  for i in 0..count {
    invariant changed.size == i and has_stretches(start, changed, likely, reader)

    prove nth_stretch(start, i + 1, likely) == next_stretch(reader, changed.last(), likely)
    changed.push(try reader.stretch(changed.last(), likely))
  }

  changed
}

// A report lists the registers that differ from these.
fn expected_after(outcome: Outcome, take known: Registers) -> Registers {
  if outcome == one_step { known.set(:pc, known.get(:pc) +% 4) }
  known
}
