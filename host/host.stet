// The debugger's side of the cable.
import ./channel { Answer, Attempts, Channel, Traffic }
import ./mirror { Mirror, Write }
import ./predictor { Lookahead, Predictor }
import ../board/core { Change, Core }
import ../board/devices { Device }
import ../board/instructions { Register, Registers }
import ../board/machine { Motion, Stop, max_breakpoints }
import ../board/pages { Span, is_in_ram, page_size }
import ../board/watchpoints { Watchpoint, max_watchpoints }
import ../wire/link { Link }
import ../wire/packer { Packer }
import ../wire/replies { Outcome, Report }
import ../wire/requests {
  Action, Breakpoints, PackedWrite, Request, RunOrder, Want, Wants, max_write_size, no_breakpoints,
  no_wants, probe_number,
}

part proofs/exchanges

pub data Options {
  attempts: Attempts = 8,  // A call fails once a request has been sent this often with no answer.
  lookahead: Lookahead = 256,  // This is in bytes of stack, and 0 turns all guessing off.
}

pub type Problem =
  | no_answer
  | needs_recovery
  | not_attached
  | bad_reply
  | too_many_breakpoints
  | bad_address
  | refused
  | too_many_watchpoints

Problem is Shown {
  fn text(self) -> LogLine {
    match self {
      :no_answer => "the board didn't answer within Options.attempts, and the request may have run"
      :needs_recovery => "an earlier request is still unanswered, so call recover or attach"
      :not_attached => "the host hasn't attached, or the board has been reset, so call attach"
      :bad_reply => "the board's reply doesn't fit the request, so call attach"
      :too_many_breakpoints => "the processor has only {max_breakpoints} breakpoints"
      :bad_address => "the bytes have to be all in RAM or one whole device register, a watchpoint needs at least one, and read_many and change watchpoints take only RAM"
      :refused => "the device refused that value"
      :too_many_watchpoints => "a run can have only {max_watchpoints} watchpoints"
    }
  }
}

// What the host knows of the board can be trusted only while it's `ready`. It's `waiting` from when
// a request is sent until the report has been taken in, however the call ends.
type State = detached | waiting | ready

// As much of a write as fits in one request.
type Piece { address: Int, bytes: List<u8> }
  where bytes.size <= max_write_size, is_in_ram(address, bytes.size)

// It's unique because a copy wouldn't hear of the changes that the original was told about.
pub unique type Host<L: Link> {
  channel: Channel<L>,
  state: State = :detached,
  registers: Registers = Registers {},
  last_limit: u32? = none,
  last_breakpoints: Breakpoints? = none,
  unsent: Deque<Piece> = Deque(),  // This is the rest of a write that was held up.
  packer: Packer = Packer(),
  mirror: Mirror,
  predictor: Predictor,
}
  // A call that's refused isn't sent, so it mustn't teach the packer or change the remembered run.
  claim every pub method except [attach, recover, link] {
    if old @state is not :ready { fails and identical(self, old self) }
  }

// Sends nothing. Call `attach` next.
pub fn Host.new(take link: L, options: Options = Options {}) -> Host<L> {
  Host {
    channel: Channel(link, options.attempts),
    mirror: Mirror(),
    predictor: Predictor(options.lookahead),
  }
}

// The host has to be the only one that sends requests on its link.
pub fn Host.link(self) -> edit L { @channel.link }

pub fn Host.traffic(self) -> Traffic { @channel.traffic }

// Whether its registers, and all the bytes that it holds, are the board's.
spec fn Host.knows(self, board: Core) -> Bool {
  @registers == board.registers and @mirror.agrees_with(board.ram.bytes)
}

pub spec fn Host.knows_nothing(self) -> Bool {
  @mirror.holds_nothing()
    and @registers == Registers {}
    and @packer == Packer()
    and @last_limit is none
    and @last_breakpoints is none
    and not @has_unsent_write()
}

pub spec fn Host.has_unsent_write(self) -> Bool { not @unsent.is_empty() }

pub spec fn Host.is_ready(self) -> Bool { @state is :ready }

pub spec fn Host.is_last_request(self, bytes: [u8]) -> Bool { @channel.outgoing.is_sent_as(bytes) }

pub spec fn Host.has_same_request(self, other: Host<L>) -> Bool {
  @channel.outgoing == other.channel.outgoing
}

// Starts afresh, and trusts nothing that was known of the board. This takes two round trips, and
// leaves the board's program where it was. It gives up the rest of a write that failed. If it
// fails, call it again.
pub fn Host.attach(edit self) fails Problem | L.Failure {
  claim succeeds == (@state is :ready)

  @forget()

  // Each probe has its own session, so once it's answered, no older reply is still on its way.
  session = @channel.link.nonce()
  probe = Request { session, number: probe_number, action: :attach, wants: no_wants() }
  answer = @channel.ask(probe) else fail Problem.no_answer
  :rejected(last) = answer else fail Problem.bad_reply
  number = last.checked_add(2) else fail Problem.bad_reply
  _ = @take_in(@channel.ask(Request { ..probe, number }))
}

fn Host.forget(edit self) {
  @state = :detached
  (@registers, @last_limit, @last_breakpoints) = (Registers {}, none, none)
  @unsent.clear()
  @packer = Packer()
  @mirror.distrust_all()
}

// Finishes a request whose call failed with `no_answer`, or with the link's own failure. The board
// runs it now if it hasn't already, and either way this returns its outcome. If it was part of a
// long write, the rest is written too. Returns none if no request is unanswered.
pub fn Host.recover(edit self) -> Outcome? fails Problem | L.Failure {
  claim succeeds == (@state is :ready)

  match @state {
    :detached => fail Problem.not_attached
    :waiting => {
      outcome = @take_in(@channel.ask_again())
      @send_unsent()
      outcome
    }
    :ready => none
  }
}

pub fn Host.step(edit self) -> Stop fails Problem | L.Failure { @run(1) }

// Runs up to `limit` instructions in one round trip. It stops early on arriving at a breakpoint, or
// just after an instruction that hits a watchpoint.
pub fn Host.run(
  edit self,
  limit: u32,
  breakpoints: [u32] = [],
  watchpoints: [Watchpoint] = [],
) -> Stop fails Problem | L.Failure {
  @resume(limit, breakpoints, watchpoints, :run)
}

// Runs one instruction, and if that's a call, goes on through its matching leave. It stops sooner
// wherever a run would.
pub fn Host.step_over(
  edit self,
  limit: u32,
  breakpoints: [u32] = [],
  watchpoints: [Watchpoint] = [],
) -> Stop fails Problem | L.Failure {
  @resume(limit, breakpoints, watchpoints, :step_over)
}

// Runs through the first leave that matches no call made since it began. It stops sooner wherever a
// run would.
pub fn Host.step_out(
  edit self,
  limit: u32,
  breakpoints: [u32] = [],
  watchpoints: [Watchpoint] = [],
) -> Stop fails Problem | L.Failure {
  @resume(limit, breakpoints, watchpoints, :step_out)
}

fn Host.resume(
  edit self,
  limit: u32,
  breakpoints: [u32],
  watchpoints: [Watchpoint],
  motion: Motion,
) -> Stop fails Problem | L.Failure {
  if breakpoints.size > max_breakpoints { fail Problem.too_many_breakpoints }
  if watchpoints.size > max_watchpoints { fail Problem.too_many_watchpoints }
  if not watchpoints.all(watchpoint => watchpoint.is_valid()) { fail Problem.bad_address }
  @check_ready()
  wants = @predictor.wants_for_run(limit, @registers, @mirror)
  action = @run_action(limit, breakpoints, watchpoints, motion)
  :stopped(stop) = @perform(action, wants) else fail @reject_reply()
  stop
}

// The agent keeps the last run's limit and breakpoints, so they're sent only if they differ. Unless
// the host attaches again, a request that's sent does run before the next.
fn Host.run_action(
  edit self,
  limit: u32,
  breakpoints: [u32],
  watchpoints: [Watchpoint],
  motion: Motion,
) -> Action {
  if limit == 1 and breakpoints.is_empty() and watchpoints.is_empty() and motion is :run {
    return :step
  }

  var comparators = no_breakpoints(), order = RunOrder { motion }
  comparators.extend(breakpoints)
  order.limit = if_changed(edit @last_limit, limit)
  order.breakpoints = if_changed(edit @last_breakpoints, comparators)
  order.watchpoints.extend(watchpoints)
  :run(order)
}

fn if_changed<T: Plain + Equal>(edit last: T?, take value: T) -> T? {
  if last == value { return none }
  last = value
  value
}

// This never needs a round trip, since each report has the registers that changed.
pub fn Host.register(self, register: Register) -> u32 fails Problem {
  claim succeeds == (@state is :ready)
  claim every board: Core {
    if succeeds and @knows(board) { result == board.registers.get(register) }
  }

  @check_ready()
  @registers.get(register)
}

pub fn Host.set_register(edit self, register: Register, value: u32) fails Problem | L.Failure {
  if @perform(:set_register(register, value)) is not :done { fail @reject_reply() }
}

// Reads RAM, from the mirror if it can. If the bytes are exactly one device register, this reads
// that on the board, once for each call.
pub fn Host.read(edit self, address: u32, size: Size) -> List<u8> fails Problem | L.Failure {
  claim if succeeds { old @state is :ready }
  claim every board: Core {
    if succeeds and is_in_ram(address, size) and @knows(board) {
      shows(result, board, address, size)
    }
  }

  if device_at(address, size) is some(device) {
    :value(value) = @perform(:read_device(device)) else fail @reject_reply()
    return value.le_bytes().list()
  }

  span = Span.in_ram(address, size) else fail Problem.bad_address
  @fetch([span])
  @fetched(span)
}

spec fn shows(bytes: [u8], board: Core, address: Int, size: Size) -> Bool {
  is_in_ram(address, size) and bytes == board.ram.bytes[address..address + size]
}

pub fn Host.read_word(edit self, address: u32) -> u32 fails Problem | L.Failure {
  @read(address, 4).load_le32(0)
}

// Reads several ranges of RAM, each given as an address and a size. Their missing pages share round
// trips, so this is quicker than a `read` of each.
pub fn Host.read_many(edit self, ranges: [(u32, Size)]) -> List<List<u8>>
    fails Problem | L.Failure {
  claim if succeeds { old @state is :ready }
  claim every board: Core {
    if succeeds and @knows(board) {
      result.size == ranges.size
        and every i, range in ranges { shows(result[i], board, range.0, range.1) }
    }
  }

  spans = ranges.map(((address, size)) => Span.in_ram(address, size) else fail Problem.bad_address)
  @fetch(spans)
  spans.map(span => @fetched(span))
}

// Writes RAM, or exactly one device register. RAM takes a round trip for each 2,048 bytes, in order
// of address.
pub fn Host.write(edit self, address: u32, bytes: [u8]) fails Problem | L.Failure {
  if device_at(address, bytes.size) is some(device) {
    match @perform(:write_device(device, bytes.load_le32(0))) {
      :done => return
      :refused => fail Problem.refused
      :stopped(_) | :value(_) => fail @reject_reply()
    }
  }

  if not is_in_ram(address, bytes.size) { fail Problem.bad_address }
  @check_ready()
  for offset in 0..bytes.size by max_write_size {
    piece = bytes[offset..].first_items(max_write_size)
    @unsent.push_back(Piece { address: address + offset, bytes: piece })
  }

  @send_unsent()
}

// A piece leaves `unsent` as it becomes the channel's request, so `recover` can always carry on.
fn Host.send_unsent(edit self) fails Problem | L.Failure {
  claim if old @state is :ready { succeeds == (@state is :ready) }
  claim if succeeds { not @has_unsent_write() }

  while @unsent.pop_front() is some(piece) {
    write = Write { address: piece.address, bytes: piece.bytes }
    packed = @pack(write.bytes)
    if @perform(write_action(write, packed), written: write) is not :done { fail @reject_reply() }
  }
}

fn Host.pack(edit self, bytes: [u8]) -> List<u8> {
  claim result.size <= bytes.size and (old @packer).unpacks(result, bytes, @packer)

  var packed = copy bytes
  packed.truncate(@packer.pack(edit packed))
  packed
}

fn write_action(write: Write, packed: [u8]) -> Action {
  :write(PackedWrite { address: write.address, size: write.bytes.size, packed })
}

pub fn Host.write_word(edit self, address: u32, word: u32) fails Problem | L.Failure {
  @write(address, word.le_bytes())
}

fn device_at(address: u32, size: Size) -> Device? {
  claim if result is some(device) { address == device.address and size == 4 }

  if size == 4 { Device.at(address) } else { none }
}

// Brings the spans' pages into the mirror, in as few requests as they fit in.
fn Host.fetch(edit self, spans: [Span]) fails Problem | L.Failure {
  claim if succeeds { old @state is :ready }

  @check_ready()
  var wants = no_wants()
  for span in spans {
    @predictor.note_read(span)
    for page in span.first_page()..span.end_page() {
      if @mirror.held.has(page) or wants.list().any(want => want.page == page) { continue }
      wants.push(Want { page, is_held: false })
      if wants.is_full() { _ = @perform(:fetch, replace(edit wants, no_wants())) }
    }
  }

  if wants.size == 0 { return }
  @predictor.top_up(edit wants, @registers, @mirror)
  _ = @perform(:fetch, wants)
}

fn Host.fetched(edit self, span: Span) -> List<u8> fails Problem {
  claim every board: Core {
    if succeeds and @knows(board) { shows(result, board, span.address, span.size) }
  }

  @mirror.get(span) else fail @reject_reply()
}

fn Host.check_ready(self) fails Problem {
  match @state {
    :detached => fail :not_attached
    :waiting => fail :needs_recovery
    :ready => {}
  }
}

fn Host.perform(
  edit self,
  action: Action,
  wants: Wants = no_wants(),
  written: Write? = none,
) -> Outcome fails Problem | L.Failure {
  claim succeeds == (@state is :ready)

  @check_ready()
  number = @channel.last_number().checked_add(1) else fail @reject_reply()
  @state = :waiting
  @take_in(@channel.ask(@request(number, action, wants), @registers), written)
}

fn Host.request(self, number: u64, action: Action, wants: Wants) -> Request {
  from action

  Request { session: @channel.session(), number, action, wants, remembered: @mirror.remembered }
}

// An unanswered write's bytes aren't kept, so once it's recovered its pages are fetched again.
fn Host.take_in(edit self, take answer: Answer?, written: Write? = none) -> Outcome fails Problem {
  claim every change: Change {
    every after: Packer {
      if answer is some(:report(report))
          and (old self).can_believe(report, written, change)
          and report.unpacks_to(change.after, old @packer, after) {
        succeeds and result == report.outcome and @knows(change.after) and @packer == after
      }
    }
  }

  match answer else fail Problem.no_answer {
    :rejected(_) => {
      @state = :detached
      fail :not_attached
    }
    :report(report) => {
      outcome = report.outcome
      @apply(unpacked(report, edit @packer), written)
      @state = :ready
      outcome
    }
  }
}

fn unpacked(take report: Report, edit packer: Packer) -> Report {
  claim result.outcome == report.outcome
    and result.survey == report.survey
    and result.pages == report.pages
  claim every end: Core {
    every after: Packer {
      if report.unpacks_to(end, old packer, after) { result.ends_at(end) and packer == after }
    }
  }

  if not report.pages.is_empty() {
    packed = replace(edit report.contents, List.filled(report.pages.size * page_size, u8(0)))
    packer.unpack(packed, edit report.contents)
  }

  report
}

spec fn Host.can_believe(self, report: Report, written: Write?, change: Change) -> Bool {
  @mirror.agrees_with(change.before.ram.bytes)
    and (if report.outcome is :stopped(_) { @registers == change.before.registers })
    and report.describes(change)
    and (if written is some(write) { write.makes(change) and report.pages.is_empty() })
    and (if report.survey is some(survey) {
      @mirror.is_digest_sound(survey.digest, change.before.ram.bytes)
    })
}

fn Host.apply(edit self, take report: Report, written: Write?) fails Problem {
  // A host that knew the board before a request knows it afterward.
  claim every change: Change {
    if (old self).can_believe(report, written, change) and report.ends_at(change.after) {
      succeeds and @knows(change.after)
    }
  }

  known = replace(edit @registers, report.registers)
  if report.survey is some(survey) { @mirror.take_survey(survey) }
  if report.outcome is :stopped(stop) {
    following = @mirror.follow_run(known, stop.executed, report)
    if following is :contradicted { fail @reject_reply() }
    @predictor.note_run(stop.executed, following is :followed)
  } else if written is some(write) {
    @mirror.follow_write(write, report)
  } else {
    @mirror.update(report)
  }
}

// After a reply that no agent should send, nothing that came from the board is trusted.
fn Host.reject_reply(edit self) -> Problem {
  @state = :detached
  :bad_reply
}
