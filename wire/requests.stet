// What the host sends. A request is one action, and then the pages that the host wants
// back once the action is done. So a step and the reads that follow it can share a round trip.
import ./few { Few }
import ./fields { Reader, Writer, slack }
import ./frames { Frame, Stamp, unnumbered }
import ./survey { Stretches, max_stretches_size, put_stretches, read_stretches }
import ../board/devices { Device }
import ../board/instructions { Register }
import ../board/machine { Motion, max_breakpoints }
import ../board/pages { Page, is_in_ram, page_size }
import ../board/watchpoints { WatchKind, Watchpoint, max_watchpoints }

// These two limits set the size of the agent's buffers. Longer reads and writes are split up.
pub const max_wants = 32
pub const max_write_size = max_wants * page_size

const max_retry_size = 5

// The longest action is a write, which has a tag, an address and two sizes before its bytes.
pub const max_request_size =
  16 + max_write_size + 2 * max_wants + max_stretches_size + max_retry_size

pub type Breakpoints = Few<u32, max_breakpoints>

pub fn no_breakpoints() -> Breakpoints { Breakpoints(0) }

pub type Watchpoints = Few<Watchpoint, max_watchpoints>

pub fn no_watchpoints() -> Watchpoints {
  Watchpoints(Watchpoint { address: 0, size: 0, kind: :read })
}

// A run leaves out its limit or its breakpoints if they're the same as the last run's. Its
// watchpoints and its motion are never kept for the next.
pub data RunOrder {
  limit: u32? = none,
  breakpoints: Breakpoints? = none,
  watchpoints: Watchpoints = no_watchpoints(),
  motion: Motion = :run,
}

// If the host already holds a page, it's only sent if the action changes it. A guess is a page that
// the host can do without. The agent isn't told which those are.
pub data Want { page: Page, is_held: Bool, is_guess: Bool = false }

pub type Wants = Few<Want, max_wants>

pub fn no_wants() -> Wants { Wants(Want { page: 0, is_held: false }) }

pub type Pages = Few<Page, max_wants>

pub fn no_pages() -> Pages { Pages(0) }

pub data PackedWrite { address: Int, size: Size, packed: [u8] }
  where packed.size <= size <= max_write_size, is_in_ram(address, size)

// `fetch` does nothing, and is sent for its wants. `attach` asks for every register.
pub type Action =
  | fetch
  | attach
  | step
  | run(RunOrder)
  | write(PackedWrite)
  | set_register(Register, u32)
  | read_device(Device)
  | write_device(Device, u32)

// An action's message begins with its tag's place in this list. An attach has no tag, and a plain
// run has one of its own, so that it spends no bits on watchpoints or a motion.
type Tag = step | fetch | plain_run | write | set_register | read_device | write_device | full_run

const tag_bits = (Tag.all.size - 1).bit_width()

// A request that's sent again may end with this. If it has already run, the agent either sends a
// receipt, which is an empty message, or rewrites its report for the retry's wants. The host starts
// a new round whenever the replies that are already on their way will no longer do.
pub data Retry { round: u32, wants_receipt: Bool }

// A request asks for a survey by saying which pages the host remembers, which may be no pages.
pub data Request {
  session: u32,
  number: u64,
  action: Action,
  wants: Wants,
  remembered: Stretches? = none,
}

// What the agent reads from a frame.
pub data Received { request: Request, retry: Retry? = none }

// A probe is an attach with this number. It never runs, and just asks which number the agent has
// reached.
pub const probe_number: u64 = 0

// Whether a request runs. A host attaches by skipping a number. That shuts out any request that an
// earlier host left on its way, and means that a board that has been reset runs nothing more until
// a host attaches again.
pub fn is_next(number: u64, is_attach: Bool, last_number: u64) -> Bool {
  if number <= last_number { return false }
  ahead = number - last_number
  if is_attach { ahead <= 2 } else { ahead == 1 and last_number > 0 }
}

const buffer_size = max_request_size + slack

type RequestBuffer = Writer<buffer_size>

// The agent can't know an attach's session or number, so those are all that its message holds.
pub fn Request.frame_stamp(self) -> Stamp {
  if @action is :attach { unnumbered } else { Stamp(@session, @number) }
}

// A request's message, kept in such a way that it can be sent whole or with any retry.
pub type Encoded {
  whole: RequestBuffer = RequestBuffer(),
  before_retry: RequestBuffer = RequestBuffer(),
}

pub fn Encoded.new() -> Encoded { Encoded {} }

pub fn Encoded.set(edit self, request: Request) {
  request.encode(edit @whole, is_whole: true)
  request.encode(edit @before_retry, is_whole: false)
}

pub fn Encoded.message(self) -> [u8] { @whole.written() }

// An attach is never sent with a retry.
pub fn Encoded.with_retry(self, retry: Retry) -> RequestBuffer {
  var out = copy @before_retry
  out.put_flag(true)  // Without this, it could pass for the zeros that fill the last byte.
  out.put_number(retry.round)
  out.put_flag(retry.wants_receipt)
  out
}

// What goes before a retry isn't whole. It leaves out the survey and the guesses, since the line
// may be too noisy for them.
fn Request.encode(self, edit out: RequestBuffer, is_whole: Bool) {
  out.clear()

  // The commonest request is an empty message.
  if is_whole and @action is :step and @wants.size == 0 and @remembered is none { return }
  match @action {
    :attach => {
      out.put_number(@session)
      return out.put_last_number(@number)
    }
    :step => put_tag(edit out, :step)
    :fetch => put_tag(edit out, :fetch)
    :run(order) => put_run(edit out, order)
    :write(write) => {
      put_tag(edit out, :write)
      out.put_number(u32(write.address))
      out.put_count(write.size)
      out.put_count(write.packed.size)
      out.put_bytes(write.packed)
    }
    :set_register(register, value) => {
      put_tag(edit out, :set_register)
      out.put_count(Int(register))
      out.put_number(value)
    }
    :read_device(device) => {
      put_tag(edit out, :read_device)
      out.put_count(Int(device))
    }
    :write_device(device, value) => {
      put_tag(edit out, :write_device)
      out.put_count(Int(device))
      out.put_number(value)
    }
  }

  out.put_flag(is_whole and @remembered is not none)
  if is_whole and @remembered is some(stretches) { put_stretches(edit out, stretches) }
  put_wants(edit out, @wants.list(), want => is_whole or not want.is_guess)
}

fn put_tag(edit out: RequestBuffer, tag: Tag) { out.put_bits(u32(Int(tag)), tag_bits) }

fn put_wants(edit out: RequestBuffer, wants: [Want], is_sent: fn(Want) -> Bool) {
  out.put_count(wants.count(is_sent))
  var previous: Page = 0
  for want in wants {
    if not is_sent(want) { continue }
    out.put_page(want.page, replace(edit previous, want.page))
    out.put_flag(want.is_held)
  }
}

fn put_run(edit out: RequestBuffer, order: RunOrder) {
  is_plain = order.watchpoints.size == 0 and order.motion is :run
  put_tag(edit out, if is_plain { :plain_run } else { :full_run })
  out.put_flag(order.limit is not none)
  if order.limit is some(number) { out.put_number(number) }
  out.put_flag(order.breakpoints is not none)
  if order.breakpoints is some(addresses) {
    out.put_count(addresses.size)
    for address in addresses.list() { out.put_number(address) }
  }

  if is_plain { return }
  out.put_count(Int(order.motion))
  out.put_count(order.watchpoints.size)
  for watchpoint in order.watchpoints.list() {
    out.put_number(watchpoint.address)
    out.put_number(u32(watchpoint.size))
    out.put_count(Int(watchpoint.kind))
  }
}

// The whole request is checked here, so the agent never acts on part of a bad one. Only an attach,
// the next request or a copy of the last one can be read.
pub fn decode_request(frame: Frame, last: Stamp) -> Received? {
  if last.number.checked_add(1) is some(next) and frame.is_from(:host, Stamp(last.session, next)) {
    return decode_numbered(last.session, next, frame.message)
  }

  if frame.is_from(:host, unnumbered) {
    var reader = Reader(frame.message)
    session = try reader.number()
    number = try reader.last_number()
    return Received { request: Request { session, number, action: :attach, wants: no_wants() } }
  }

  if not frame.is_from(:host, last) { return none }
  decode_numbered(last.session, last.number, frame.message)
}

fn decode_numbered(session: u32, number: u64, message: [u8]) -> Received? {
  if message.is_empty() {
    return Received { request: Request { session, number, action: :step, wants: no_wants() } }
  }

  var reader = Reader(message)
  action = try read_action(edit reader)
  var remembered: Stretches? = none
  if try reader.flag() { remembered = try read_stretches(edit reader) }
  wants = try read_wants(edit reader)
  var retry: Retry? = none
  if not reader.is_finished() { retry = try read_retry(edit reader) }
  if not reader.is_finished() { return none }
  Received { request: Request { session, number, action, wants, remembered }, retry }
}

fn read_retry(edit reader: Reader) -> Retry? {
  if not (try reader.flag()) { return none }
  Retry { round: try reader.number(), wants_receipt: try reader.flag() }
}

fn read_action(edit reader: Reader) -> Action? {
  match try Tag.all.get(try reader.bits(tag_bits)) {
    :step => :step
    :fetch => :fetch
    :plain_run => :run(try read_run(edit reader, is_plain: true))
    :write => :write(try read_write(edit reader))
    :set_register => :set_register(try reader.one_of(Register.all), try reader.number())
    :read_device => :read_device(try reader.one_of(Device.all))
    :write_device => :write_device(try reader.one_of(Device.all), try reader.number())
    :full_run => :run(try read_run(edit reader, is_plain: false))
  }
}

fn read_run(edit reader: Reader, is_plain: Bool) -> RunOrder? {
  var order = RunOrder {}
  if try reader.flag() { order.limit = try reader.number() }
  if try reader.flag() { order.breakpoints = try read_breakpoints(edit reader) }
  if is_plain { return order }
  order.motion = try reader.one_of(Motion.all)
  order.watchpoints = try read_watchpoints(edit reader)
  order
}

fn read_breakpoints(edit reader: Reader) -> Breakpoints? {
  var breakpoints = no_breakpoints()
  count = try reader.count()
  if count > max_breakpoints { return none }
  for _ in 0..count { breakpoints.push(try reader.number()) }
  breakpoints
}

fn read_watchpoints(edit reader: Reader) -> Watchpoints? {
  var watchpoints = no_watchpoints()
  count = try reader.count()
  if count > max_watchpoints { return none }
  for _ in 0..count {
    address = try reader.number()
    size = try reader.number()
    watchpoint = Watchpoint { address, size, kind: try reader.one_of(WatchKind.all) }
    if not watchpoint.is_valid() { return none }
    watchpoints.push(watchpoint)
  }

  watchpoints
}

fn read_write(edit reader: Reader) -> PackedWrite? {
  address = try reader.number()
  size = try reader.count()
  packed = try reader.bytes(try reader.count())
  if packed.size > size or size > max_write_size or not is_in_ram(address, size) { return none }
  PackedWrite { address, size, packed }
}

fn read_wants(edit reader: Reader) -> Wants? {
  var wants = no_wants(), page: Page = 0
  count = try reader.count()
  if count > max_wants { return none }
  for _ in 0..count {
    page = try reader.page(page)
    wants.push(Want { page, is_held: try reader.flag() })
  }

  wants
}
