// The host's copy of the board's RAM. A page is held from when its contents arrive until a report
// says that it has changed, or longer if the host can work out the change for itself.
import ../board/core { Change, Core }
import ../board/instructions { Registers, decode }
import ../board/pages {
  Page, PageSet, Span, Stretch, covers, group_count, is_in_ram, page_size, pages_per_group,
  ram_size,
}
import ../board/processor { Memory, execute }
import ../board/ram { Ram, with_byte, with_word }
import ../wire/replies { Report }
import ../wire/survey { Digest, Stretches, Survey, digest_of, hash_page, longest_stretches }

type PageBytes = [u8; page_size]

const blank_page: PageBytes = [0; page_size]

// Most of RAM is blank or never read, so a group of pages has no block until it needs one.
pub type Mirror {
  blocks: List<Box<[PageBytes; pages_per_group]>?>,
  pub readonly held: PageSet,
  pub readonly remembered: Stretches? = none,  // This is there from an attach until its survey.
  rewritten: PageSet = PageSet {},  // These are the pages that the latest replay stored in.
} where blocks.size == group_count

pub fn Mirror.new() -> Mirror {
  Mirror { blocks: List.filled_by(group_count, _ => none), held: PageSet {} }
}

// The last that was known of a page, which is out of date unless it's held.
fn Mirror.contents(self, page: Page) -> read PageBytes {
  if @blocks[page / pages_per_group] is some(block) {
    block.value[page % pages_per_group]
  } else {
    blank_page
  }
}

spec fn Mirror.byte(self, address: Int) -> u8 {
  require 0 <= address < ram_size

  @contents(address / page_size)[address % page_size]
}

// Every byte that's held is the same as in the board's RAM.
pub spec fn Mirror.agrees_with(self, ram: [u8]) -> Bool {
  ram.size == ram_size and every address in 0..ram_size {
    if @held.has(address / page_size) { @byte(address) == ram[address] }
  }
}

spec fn Mirror.agrees_outside(self, changed: [Stretch], ram: [u8]) -> Bool {
  ram.size == ram_size and every address in 0..ram_size {
    page = address / page_size
    if @held.has(page) and not covers(changed, page) { @byte(address) == ram[address] }
  }
}

pub spec fn Mirror.holds_nothing(self) -> Bool {
  every page: Page { not @held.has(page) }
}

// Whether the change is a run of `count` instructions, from where this mirror and `known` are.
spec fn Mirror.starts(self, change: Change, known: Registers, count: u32) -> Bool {
  @agrees_with(change.before.ram.bytes)
    and change.before.registers == known
    and change.before.ram.is_unmarked()
    and change.before.runs_to(change.after, count)
}

// Returns none unless every byte is held.
pub fn Mirror.get(self, span: Span) -> List<u8>? {
  claim (result is not none) == every page in span.first_page()..span.end_page() { @held.has(page) }
  claim every ram: List<u8> {
    if @agrees_with(ram) and result is some(bytes) { bytes == ram[span.address..span.end()] }
  }

  var bytes = List<u8>()
  bytes.reserve(span.size)
  for page in span.first_page()..span.end_page() {
    invariant bytes.size == (page * page_size - span.address).clamp(0, span.size)
    invariant every i in 0..bytes.size { bytes[i] == @byte(span.address + i) }

    if not @held.has(page) { return none }
    start = page * page_size
    bytes.extend(@contents(page)[max(span.address - start, 0)..min(span.end() - start, page_size)])
  }

  bytes
}

// Stops trusting every page. Their bytes are kept, in case a survey shows that they're still true.
pub fn Mirror.distrust_all(edit self) {
  claim @holds_nothing()

  if @remembered is none { @remembered = longest_stretches(@held) }
  @held = PageSet {}
}

// Whether a survey's digest matches the remembered pages only if they're the same as in RAM. That
// rests on SHA-256, and on tests of what's hashed.
pub spec fn Mirror.is_digest_sound(self, digest: Digest?, ram: [u8]) -> Bool {
  stretches = @remembered else return true
  @digest(stretches) != digest
    or (ram.size == ram_size and every address in 0..ram_size {
      if covers(stretches.list(), address / page_size) { @byte(address) == ram[address] }
    })
}

pub fn Mirror.take_survey(edit self, survey: Survey) {
  claim every ram: List<u8> {
    is_true = survey.has_true_blanks(ram) and (old self).is_digest_sound(survey.digest, ram)
    if is_true and (old self).agrees_with(ram) { @agrees_with(ram) }
  }

  if @remembered.take() is some(stretches) and @digest(stretches) == survey.digest {
    add_all(edit @held, stretches.list())
  }

  for stretch in survey.blank.list() {
    for page in stretch.first..stretch.end { @hold(page, blank_page) }
  }
}

fn add_all(edit held: PageSet, stretches: [Stretch]) {
  claim every page: Page {
    if held.has(page) { (old held).has(page) or covers(stretches, page) }
  }

  for stretch in stretches {
    for page in stretch.first..stretch.end { held.add(page) }
  }
}

fn Mirror.digest(self, stretches: Stretches) -> Digest? {
  digest_of(stretches, (edit hash, page) => hash_page(edit hash, page, @contents(page)))
}

// A report's pages were read after its changes, so the changes have to be dropped first.
pub fn Mirror.update(edit self, report: Report) {
  claim every ram: List<u8> {
    if (old self).agrees_outside(report.changed, ram) and report.has_true_contents(ram) {
      @agrees_with(ram)
    }
  }

  claim every page in report.pages { @held.has(page) }
  claim if report.pages.is_empty() {
    identical(@blocks, old @blocks)
      and every page: Page { (old @held).has(page) or not @held.has(page) }
  }

  drop_changed(edit @held, report.changed)
  for i, page in report.pages { @hold(page, report.contents.chunk(i, page_size)) }
}

fn drop_changed(edit held: PageSet, changed: [Stretch]) {
  claim every page: Page {
    if held.has(page) { (old held).has(page) and not covers(changed, page) }
  }

  for stretch in changed {
    spec before = held
    for page in stretch.first..stretch.end {
      invariant every other: Page {
        held.has(other) == (before.has(other) and not (stretch.first <= other < page))
      }

      held.remove(page)
    }
  }
}

// Replaying this many instructions takes about as long as a page takes at 115,200 baud.
const instructions_per_page = 1 << 19

// `followed` means that no page was dropped. `contradicted` means that the replay and the report
// differ, so this isn't the board that was mirrored.
pub type Following = followed | dropped | contradicted

// Takes in the report of a run that started from the `known` registers. The processor is
// deterministic, so if the run read only pages that are held, replaying it here gives exactly what
// it stored.
pub fn Mirror.follow_run(
  edit self,
  known: Registers,
  executed: u32,
  take report: Report,
) -> Following {
  // This holds whether the replay finishes, stops part of the way or isn't tried.
  claim every change: Change {
    if (old self).starts(change, known, executed) and report.ends_at(change.after) {
      @agrees_with(change.after.ram.bytes) and result is not :contradicted
    }
  }

  spec whole = report
  at_stake = count_changed(report, page => @held.has(page))
  is_worth_it = at_stake > 0 and executed <= at_stake * instructions_per_page
  if is_worth_it and @replay(known, executed) is some(registers) {
    unexplained = count_changed(report, page => not @rewritten.has(page))
    if registers != report.registers or unexplained > 0 { return :contradicted }
    report.changed.clear()
  }

  // The mirror now shows some point in the run, and what's left of the report lists all that has
  // changed since that point.
  prove every change: Change {
    if (old self).starts(change, known, executed) and whole.ends_at(change.after) {
      @agrees_outside(report.changed, change.after.ram.bytes)
    }
  }

  @update(report)
  if at_stake == 0 or report.changed.is_empty() { :followed } else { :dropped }
}

fn count_changed(report: Report, counts: fn(Page) -> Bool) -> Int {
  claim result == 0 or any page: Page { covers(report.changed, page) and counts(page) }

  var count = 0
  for stretch in report.changed {
    for page in stretch.first..stretch.end { count += Int(counts(page)) }
  }

  count
}

// Returns none on reaching a device, or reading a page that isn't held. What it has stored by then
// was stored on the board too, so the report drops those pages.
fn Mirror.replay(edit self, take registers: Registers, count: u32) -> Registers? {
  claim every change: Change {
    if (old self).starts(change, registers, count) {
      match result {
        some(end) => end == change.after.registers and @keeps_up_with(change.after.ram)
        none => @agrees_where_unmarked(change.after.ram)
      }
    }
  }

  spec known = registers
  @rewritten = PageSet {}
  for done in 0..count {
    invariant every change: Change {
      if (old self).starts(change, known, count) {
        change.before.after(done) is some(core)
          and core.registers == registers
          and @keeps_up_with(core.ram)
      }
    }

    if not @replay_one(edit registers) { return none }
  }

  registers
}

// An instruction that can be replayed does what it does on the board, and any other stores nothing.
inline fn Mirror.replay_one(edit self, edit registers: Registers) -> Bool {
  claim result or identical(self, old self)
  claim every ram: Ram {
    if result and (old self).keeps_up_with(ram) {
      Core { registers: old registers, ram }.next() is some(next)
        and registers == next.registers
        and @keeps_up_with(next.ram)
    }
  } by {
    cases decode(ram.word_at((old registers).get(:pc)) else 0) else :halt
  }

  pc = registers.get(:pc)
  execute(edit registers, edit self, pc) is none
}

spec fn Mirror.agrees_where_unmarked(self, ram: Ram) -> Bool {
  every address in 0..ram_size {
    page = address / page_size
    if @held.has(page) and not ram.changed.has(page) { @byte(address) == ram.bytes[address] }
  }
}

spec fn Mirror.keeps_up_with(self, ram: Ram) -> Bool {
  opaque

  @agrees_with(ram.bytes) and every page: Page {
    if ram.changed.has(page) { @rewritten.has(page) }
  }
}

pub Mirror is Memory {
  inline fn word_at(self, address: Int) -> u32? {
    claim every ram: Ram {
      if @keeps_up_with(ram) and result is not none { result == ram.word_at(address) }
    }

    if not is_in_ram(address, 4) or not @held.has(address / page_size) { return none }
    @contents(address / page_size).le32(address % page_size) else @split_word_at(address)
  }

  inline fn byte_at(self, address: Int) -> u8? {
    claim every ram: Ram {
      if @keeps_up_with(ram) and result is not none { result == ram.byte_at(address) }
    }

    if not is_in_ram(address, 1) or not @held.has(address / page_size) { return none }
    @contents(address / page_size)[address % page_size]
  }

  inline fn set_word(edit self, address: Int, word: u32) {
    claim every ram: Ram {
      if (old self).keeps_up_with(ram) { @keeps_up_with(with_word(ram, address, word)) }
    }

    if address % page_size <= page_size - 4 { return @rewrite(address, word.le_bytes()) }
    for i, byte in word.le_bytes() { @rewrite(address + i, [byte]) }
  }

  inline fn set_byte(edit self, address: Int, byte: u8) {
    claim every ram: Ram {
      if (old self).keeps_up_with(ram) { @keeps_up_with(with_byte(ram, address, byte)) }
    }

    @rewrite(address, [byte])
  }
}

fn Mirror.split_word_at(self, address: Int) -> u32? {
  require is_in_ram(address, 4)

  var word: u32 = 0
  for i in 0..4 { word |= u32(try @byte_at(address + i)) << (8 * i) }
  word
}

inline fn Mirror.rewrite(edit self, address: Int, bytes: [u8]) {
  require is_in_ram(address, 1)
  claim every at in 0..ram_size {
    @byte(at) == (bytes.get(at - address) else (old self).byte(at))
  }

  claim every page: Page {
    @rewritten.has(page) == ((old @rewritten).has(page) or page == address / page_size)
  }

  page = address / page_size
  @rewritten.add(page)
  @put(page, address % page_size, bytes)
}

pub data Write { address: Int, bytes: [u8] } where is_in_ram(address, bytes.size)

fn Write.fills(self, page: Page) -> Bool {
  @address <= page * page_size and (page + 1) * page_size <= @address + @bytes.size
}

pub spec fn Write.makes(self, change: Change) -> Bool {
  change.after.ram.holds_write(change.before.ram, @address, @bytes)
}

// Takes in the report of a write of the host's own. The host knows what it wrote, so a page needn't
// be fetched again if it was held before the write, or if the write covers all of it.
pub fn Mirror.follow_write(edit self, write: Write, report: Report) {
  // A write's request wants no pages, so its report has none.
  claim every change: Change {
    if (old self).agrees_with(change.before.ram.bytes)
        and write.makes(change)
        and report.pages.is_empty() {
      @agrees_with(change.after.ram.bytes)
    }
  }

  held_before = @held
  @update(report)
  @write_through(write, held_before)
}

fn Mirror.write_through(edit self, write: Write, held_before: PageSet) {
  claim every address in 0..ram_size {
    @byte(address) == (write.bytes.get(address - write.address) else (old self).byte(address))
  }

  claim every page: Page {
    if @held.has(page) {
      (old @held).has(page) or held_before.has(page) or write.fills(page)
    }
  }

  span = Span { address: write.address, size: write.bytes.size }
  for page in span.first_page()..span.end_page() {
    invariant every address in 0..ram_size {
      is_done = span.address <= address < min(span.end(), page * page_size)
      @byte(address)
        == if is_done { write.bytes[address - span.address] } else { (old self).byte(address) }
    }

    from = max(span.address, page * page_size)
    to = min(span.end(), (page + 1) * page_size)
    @put(page, from % page_size, write.bytes[from - span.address..to - span.address])
    if write.fills(page) or held_before.has(page) { @held.add(page) }
  }
}

fn Mirror.hold(edit self, page: Page, bytes: [u8]) {
  require bytes.size == page_size
  claim every ram: List<u8> {
    if (old self).agrees_with(ram) and bytes == ram.chunk(page, page_size) { @agrees_with(ram) }
  }

  @put(page, 0, bytes)
  @held.add(page)
}

inline fn Mirror.put(edit self, page: Page, offset: Size, bytes: [u8]) {
  require offset + bytes.size <= page_size
  claim every address in 0..ram_size {
    @byte(address) == (bytes.get(address - page * page_size - offset) else (old self).byte(address))
  }

  edit slot = @blocks[page / pages_per_group]
  if slot is none and bytes != blank_page[..bytes.size] {
    slot = Box.of([blank_page; pages_per_group])
  }

  if edit slot is some(block) {
    block.value[page % pages_per_group][offset..offset + bytes.size].copy_from(bytes)
  }
}
