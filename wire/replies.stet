// What the agent sends. Whatever the action was, its report has the registers and pages that it
// changed, and then the contents of the pages that were wanted.
import ./fields { Reader, Writer, max_varint_size }
import ./requests { max_wants }
import ../board/instructions { Register, Registers, register_count }
import ../board/machine { Stop, StopReason }
import ../board/pages { Group, Page, PageSet, group_count, page_size }
import ../board/ram { Ram }

// `refused` means that a device wouldn't take the value that was written to it.
pub type Outcome = done | stopped(Stop) | value(u32) | refused

pub data Report {
  outcome: Outcome,
  registers: List<(Register, u32)>,
  changed_pages: List<(Group, u64)>,
  pages: List<(Page, List<u8>)>,
}

// Says that the frame with this checksum didn't run, since it was damaged or out of step. A
// notice's own frame is unnumbered.
pub data Notice { checksum: u32, last_number: u64 }

const max_outcome_size = 2 + max_varint_size
const max_registers_size = 2 + 4 * register_count
const max_changes_size = max_varint_size + 9 * group_count
const page_entry_size = 2 + page_size

// There's room for a run that changes every page, so no change is ever left out.
pub const max_reply_size =
  max_outcome_size + max_registers_size + max_changes_size + max_wants * page_entry_size

pub type ReplyBuffer = Writer<max_reply_size>

const max_notice_size = 4 + max_varint_size

pub fn Notice.encode(self) -> Writer<max_notice_size> {
  var out = Writer<max_notice_size>()
  out.put(@checksum.le_bytes())
  out.put_varint(@last_number)
  out
}

pub fn decode_notice(message: [u8]) -> Notice? {
  var reader = Reader { rest: message }
  Notice { checksum: try reader.le32(), last_number: try reader.varint() }
}

// Writes all of a report but its pages. It lists the registers that differ from those that the host
// knows, or all of them if it knows none.
pub fn start_report(
  edit out: ReplyBuffer,
  outcome: Outcome,
  known: Registers?,
  registers: Registers,
  changed: PageSet,
) {
  out.clear()
  match outcome {
    :done => out.put([0])
    :stopped(stop) => {
      out.put([1, u8(Int(stop.reason))])
      out.put_varint(stop.executed)
    }
    :value(value) => {
      out.put([2])
      out.put(value.le_bytes())
    }
    :refused => out.put([3])
  }

  var mask: u16 = 0
  for i, value in registers.values {
    if known is some(before) and before.values[i] == value { continue }
    mask |= u16(1) << i
  }

  out.put(mask.le_bytes())
  for i, value in registers.values {
    if (mask >> i & 1) != 0 { out.put(value.le_bytes()) }
  }

  out.put_varint(u64(changed.groups.count(bits => bits != 0)))
  for group, bits in changed.groups {
    if bits == 0 { continue }
    out.put([u8(group)])
    out.put(bits.le_bytes())
  }
}

pub fn add_page(edit out: ReplyBuffer, page: Page, ram: Ram) {
  out.put(u16(page).le_bytes())
  out.put(ram.bytes[page * page_size..(page + 1) * page_size])
}

pub fn decode_report(message: [u8]) -> Report? {
  var reader = Reader { rest: message }
  outcome: Outcome = match try reader.byte() {
    0 => :done
    1 => {
      reason = try reader.one_of(StopReason.all)
      :stopped(Stop { reason, executed: try u32.of(try reader.varint()) })
    }
    2 => :value(try reader.le32())
    3 => :refused
    else => return none
  }

  var report = Report { outcome, registers: [], changed_pages: [], pages: [] }
  mask = try reader.le16()
  for i, register in Register.all {
    if (mask >> i & 1) != 0 { report.registers.push((register, try reader.le32())) }
  }

  count = try reader.varint()
  if count > group_count { return none }
  for _ in 0..Int(count) {
    report.changed_pages.push((try reader.byte(), try reader.le64()))
  }

  for _ in 0..reader.rest.size.ceil_div(page_entry_size) {
    report.pages.push((try Page.of(try reader.le16()), copy try reader.bytes(page_size)))
  }

  report
}
