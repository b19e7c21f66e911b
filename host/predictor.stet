// Guesses which pages the caller will read next. A wrong guess only costs time, since all that it
// can do is ask for a page of RAM.
import ./mirror { Mirror }
import ../board/instructions { Registers, frame_record_size }
import ../board/pages { Page, Span, page_size, ram_size }
import ../wire/requests { Pages, Want, Wants, max_wants, no_pages, no_wants }

// How many bytes of the stack to fetch ahead. More than this wouldn't fit in a reply.
pub type Lookahead = Int where 0 <= it <= max_wants * page_size

// A caller is taken to read this much code from pc on, and this many bytes of a frame's locals.
const likely_code_size = 32
const likely_locals_size = 32

// The chain of frames is followed this far. Past that, a read that misses fetches the stack above.
const likely_frame_count = 8

pub type Predictor {
  lookahead: Lookahead,
  read_at_this_stop: Pages = no_pages(),
  read_at_last_stop: Pages = no_pages(),
  was_last_run_followed: Bool = true,
}

// With no lookahead, it guesses nothing.
pub fn Predictor.new(lookahead: Lookahead) -> Predictor { Predictor { lookahead } }

// A debugger shows the same things at each stop, so what it reads now it will read at the next. A
// read that no reply could hold is a dump, and isn't likely to be repeated.
pub fn Predictor.note_read(edit self, span: Span) {
  if @lookahead == 0 or span.end_page() - span.first_page() > max_wants { return }
  for page in span.first_page()..span.end_page() {
    if @read_at_this_stop.is_full() { return }
    if not @read_at_this_stop.list().has(page) { @read_at_this_stop.push(page) }
  }
}

// Says whether the mirror kept up with a run by itself. One step says little about a longer run.
pub fn Predictor.note_run(edit self, executed: u32, is_followed: Bool) {
  if executed > 1 { @was_last_run_followed = is_followed }
}

// The pages to have sent with the next stop.
pub fn Predictor.wants_for_run(
  edit self,
  limit: u32,
  registers: Registers,
  mirror: Mirror,
) -> Wants {
  var wants = no_wants()
  @read_at_last_stop = replace(edit @read_at_this_stop, no_pages())

  // The survey will probably bring back all that was held.
  is_remembered = mirror.remembered is some(stretches) and stretches.size > 0
  if @lookahead == 0 or is_remembered { return wants }

  // Watching a page that's held costs bytes, and is no use if the mirror will follow the run.
  has_code = Page.of(registers.get(:pc) / page_size) is some(page) and mirror.held.has(page)
  will_follow = has_code and (limit <= 1 or @was_last_run_followed)

  // The next instruction may push a frame record, or change the innermost frame.
  sp = Int(registers.get(:sp))
  top = part_in_ram(sp - frame_record_size, sp + likely_locals_size)
  for page in top.first_page()..top.end_page() { watch(edit wants, page, mirror, will_follow) }
  for page in @read_at_last_stop.list() { watch(edit wants, page, mirror, will_follow) }
  @add_likely(edit wants, registers, mirror)
  wants
}

// Fills the spare room in a fetch that has to be made anyway.
pub fn Predictor.top_up(self, edit wants: Wants, registers: Registers, mirror: Mirror) {
  if @lookahead == 0 { return }
  missed = wants.list().last() else return

  // Whoever reads the stack is probably walking up it.
  above = (missed.page + 1) * page_size
  if above > registers.get(:sp) { add_missing(edit wants, above, above + @lookahead, mirror) }
  for page in @read_at_last_stop.list() { add_if_missing(edit wants, page, mirror) }
  @add_likely(edit wants, registers, mirror)
}

fn Predictor.add_likely(self, edit wants: Wants, registers: Registers, mirror: Mirror) {
  pc = Int(registers.get(:pc))
  sp = Int(registers.get(:sp))
  add_missing(edit wants, pc, pc + likely_code_size, mirror)
  add_missing(edit wants, sp, sp + @lookahead, mirror)

  // Large frames put their callers' beyond the lookahead, so follow the chain as far as it's held.
  // It ends at 0, or wherever a damaged one stops leading up the stack.
  var record = Int(registers.get(:fp)), floor = max(sp, 1)
  for _ in 0..likely_frame_count {
    if record < floor { return }
    span = Span.in_ram(record, frame_record_size) else return
    add_missing(edit wants, record - likely_locals_size, span.end(), mirror)
    (record, floor) = (mirror.word_at(record) else return, span.end())
  }
}

// A guess may run past either end of RAM. Above it are the device registers.
fn part_in_ram(from: Int, to: Int) -> Span {
  address = from.clamp(0, ram_size)
  Span { address, size: to.clamp(address, ram_size) - address }
}

fn add_missing(edit wants: Wants, from: Int, to: Int, mirror: Mirror) {
  span = part_in_ram(from, to)
  for page in span.first_page()..span.end_page() { add_if_missing(edit wants, page, mirror) }
}

fn add_if_missing(edit wants: Wants, page: Page, mirror: Mirror) {
  if not mirror.held.has(page) { add_guess(edit wants, page, is_held: false) }
}

// Sees that a page will be up to date after the run.
fn watch(edit wants: Wants, page: Page, mirror: Mirror, will_follow: Bool) {
  is_held = mirror.held.has(page)
  if not (is_held and will_follow) { add_guess(edit wants, page, is_held) }
}

// Once a request is full, the later and less likely guesses are dropped.
fn add_guess(edit wants: Wants, page: Page, is_held: Bool) {
  if wants.is_full() or wants.list().any(other => other.page == page) { return }
  wants.push(Want { page, is_held, is_guess: true })
}
