// Guesses which pages the caller will read next. A wrong guess only costs time, since all that it
// can do is ask for a page of RAM.
import ./mirror { Mirror }
import ../board/instructions { Registers, frame_record_size }
import ../board/pages { Page, Span, page_size, ram_size }
import ../wire/requests { Want, Wants, max_wants, no_wants }

// How many bytes of the stack to fetch ahead. More than this wouldn't fit in a reply.
pub type Lookahead = Int where 0 <= it <= max_wants * page_size

// A caller is taken to read this much code from pc on, and this many bytes of a frame's locals.
const likely_code_size = 32
const likely_locals_size = 32

// The chain of frames is followed this far. Past that, a read that misses fetches the stack above.
const likely_frame_count = 8

pub type Predictor { lookahead: Lookahead, read_at_this_stop: Wants = no_wants() }

// With no lookahead, it guesses nothing.
pub fn Predictor.new(lookahead: Lookahead) -> Predictor { Predictor { lookahead } }

// A debugger shows the same things at each stop, so what it reads now it will read at the next. A
// read that no reply could hold is a dump, and isn't likely to be repeated.
pub fn Predictor.note_read(edit self, span: Span) {
  if @lookahead == 0 or span.end_page() - span.first_page() > max_wants { return }
  for page in span.first_page()..span.end_page() {
    add(edit @read_at_this_stop, Want { page, is_held: true })
  }
}

// The pages to have sent with the next stop.
pub fn Predictor.wants_for_run(edit self, registers: Registers, mirror: Mirror) -> Wants {
  var wants = no_wants()
  if @lookahead == 0 { return wants }

  // The next instruction may push a frame record, or change the innermost frame.
  sp = Int(registers.get(:sp))
  top = part_in_ram(sp - frame_record_size, sp + likely_locals_size)
  for page in top.first_page()..top.end_page() { watch(edit wants, page, mirror) }
  for want in replace(edit @read_at_this_stop, no_wants()).list() {
    watch(edit wants, want.page, mirror)
  }

  @add_likely(edit wants, registers, mirror)
  wants
}

// Fills the spare room in a fetch that has to be made anyway.
pub fn Predictor.top_up(self, edit wants: Wants, registers: Registers, mirror: Mirror) {
  if @lookahead == 0 { return }
  missed = wants.list().last() else return

  // Whoever reads the stack is probably walking up it.
  above = (missed.page + 1) * page_size
  if above > registers.get(:sp) { add_missing(edit wants, above, above + @lookahead, mirror) }
  @add_likely(edit wants, registers, mirror)
}

fn Predictor.add_likely(self, edit wants: Wants, registers: Registers, mirror: Mirror) {
  pc = Int(registers.get(:pc))
  sp = Int(registers.get(:sp))
  add_missing(edit wants, pc, pc + likely_code_size, mirror)
  add_missing(edit wants, sp, sp + @lookahead, mirror)

  // Large frames put their callers' beyond the lookahead, so follow the chain as far as it's held.
  // It ends at 0, or wherever a damaged one stops leading up the stack.
  var record = Int(registers.get(:fp)), floor = max(sp, 1)
  for _ in 0..likely_frame_count {
    if record < floor { return }
    span = Span.in_ram(record, frame_record_size) else return
    add_missing(edit wants, record - likely_locals_size, span.end(), mirror)
    bytes = mirror.get(span) else return
    (record, floor) = (bytes.load_le32(0), span.end())
  }
}

// A guess may run past either end of RAM. Above it are the device registers.
fn part_in_ram(from: Int, to: Int) -> Span {
  address = from.clamp(0, ram_size)
  Span { address, size: to.clamp(address, ram_size) - address }
}

fn add_missing(edit wants: Wants, from: Int, to: Int, mirror: Mirror) {
  span = part_in_ram(from, to)
  for page in span.first_page()..span.end_page() {
    if not mirror.held.has(page) { add(edit wants, Want { page, is_held: false }) }
  }
}

// Asks that a page be up to date after the run, which costs two bytes if it already is.
fn watch(edit wants: Wants, page: Page, mirror: Mirror) {
  add(edit wants, Want { page, is_held: mirror.held.has(page) })
}

// Once a request is full, the later and less likely guesses are dropped.
fn add(edit wants: Wants, want: Want) {
  if wants.is_full() or wants.list().any(other => other.page == want.page) { return }
  wants.push(want)
}
