// The part that runs on the board. It has a fixed size and no heap, and never speaks first.
//
// Requests are numbered, and one runs only if it's the next of the latest attach's session. A copy
// of the last request never runs. It gets the report that was kept, or if it has a retry, either a
// receipt or a report that's rewritten for its wants. Any other frame gets a notice.
import ../board/core { Change, Core }
import ../board/devices { Devices }
import ../board/instructions { Registers }
import ../board/machine { Machine, core_of }
import ../board/pages { PageSet, page_size, ram_size }
import ../wire/frames { Frame, Receiver, Stamp, checksum_size, fresh_start, unnumbered }
import ../wire/packer { Packer }
import ../wire/replies { Notice, Outcome, ReplyBuffer, decode_report, encode_report }
import ../wire/requests {
  Action, Breakpoints, Received, Request, Retry, RunOrder, Wants, decode_request, is_next,
  max_request_size, max_wants, max_write_size, no_breakpoints, no_pages, probe_number,
}
import ../wire/survey { Survey, ram_digest }

const inbox_size = max_request_size + checksum_size

pub type Agent { inbox: Receiver<inbox_size>, executor: Executor }

// Only a request can change the machine, so every change is in some request's report.
pub type Executor {
  pub readonly machine: Machine,
  last_probe: u32? = none,  // This is the one session that may attach.
  pub readonly last: LastRequest = LastRequest {},
  pub readonly last_run: Run = Run {},
  pub readonly packer: Packer = Packer(),
}
  claim @machine.ram.is_unmarked()

// The last request that ran, with all that's needed to know a copy of it and to answer that. Its
// number is 0 until a host attaches.
pub data LastRequest {
  session: u32 = 0,
  number: u64 = 0,
  is_attach: Bool = false,
  effect: Effect = Effect {},
  report: ReplyBuffer = ReplyBuffer(),
}

// What a report is written from, besides the machine. `known` is the registers that the host had,
// and `packer` hasn't yet learned from the report's pages.
pub data Effect {
  outcome: Outcome = :done,
  known: Registers = Registers {},
  changed: PageSet = PageSet {},
  packer: Packer = Packer(),
}

// Whether `end` is this machine, with the marks that the action left.
pub spec fn Effect.left(self, machine: Machine, end: Core) -> Bool {
  end.registers == machine.registers
    and end.ram.bytes == machine.ram.bytes
    and end.ram.changed == @changed
}

pub data Run { limit: u32 = 0, breakpoints: Breakpoints = no_breakpoints() }

fn Run.with_changes(self, order: RunOrder) -> Run {
  Run { limit: order.limit else @limit, breakpoints: order.breakpoints else @breakpoints }
}

// Starts a board, stopped at the first instruction of the image.
pub fn Agent.new(image: [u8]) -> Agent {
  require image.size <= ram_size

  Agent { inbox: Receiver<inbox_size>(), executor: Executor { machine: Machine.new(image) } }
}

// Shows what's really on the board, for comparing with what a host says.
pub fn Agent.machine(self) -> read Machine { @executor.machine }

// Takes bytes from the cable, split in any way, and passes the bytes of any replies to `send`.
pub fn Agent.receive(edit self, bytes: [u8], send: fn([u8])) {
  edit executor = @executor
  @inbox.receive(bytes, frame => executor.answer(frame, send))
}

fn Executor.answer(edit self, arrived: Frame?, send: fn([u8])) {
  // Whatever the frame is, the board changes only if a new number is used up.
  claim @last.number > old @last.number or identical(@machine, old @machine)

  frame = arrived else return @send_notice(0, send)
  Received { request, retry } = decode_request(frame, Stamp(@last.session, @last.number))
    else return @send_notice(frame.checksum, send)
  match @accept(request) {
    :next => @reply(@last.report.written(), retry, send)
    :repeat => @answer_copy(request.wants, retry, send)
    :probe => {
      @last_probe = request.session
      @send_notice(frame.checksum, send)
    }
    :stranger => @send_notice(frame.checksum, send)
  }
}

// What a request is to this agent. A `repeat` is a copy of the last one. A `stranger` has another
// session, or a number that's too old or too far ahead.
type Standing = probe | next | repeat | stranger

fn Executor.standing_of(self, request: Request) -> Standing {
  is_attach = request.action is :attach
  if is_attach and request.number == probe_number { return :probe }

  // An attach has to follow its own probe. Otherwise a late copy of it could join a board that has
  // since been reset, and its host would never know.
  is_same_session = request.session == @last.session
  may_run = if is_attach { @last_probe == request.session } else { is_same_session }
  if may_run and is_next(request.number, is_attach, @last.number) { return :next }

  is_last = is_same_session and request.number == @last.number and is_attach == @last.is_attach
  if is_last and @last.number > 0 { :repeat } else { :stranger }
}

// Runs the request if it's the next one, and says what it was.
fn Executor.accept(edit self, request: Request) -> Standing {
  spec gets_report = result is :next | :repeat

  // A number that has been used does nothing at all, and whatever runs uses up its number.
  claim if request.number <= old @last.number { identical(self, old self) }
  claim identical(self, old self) or @last.number == request.number
  claim @last.number >= old @last.number

  // Another session's request does nothing and gets no report, unless it attaches.
  claim if request.session != old @last.session and request.action is not :attach {
    identical(self, old self)
  }

  claim if gets_report { @last.session == request.session }

  // Once a host has attached, its next request does run.
  claim if old @last.number > 0
      and request.session
        == (if request.action is :attach { old @last_probe } else { old @last.session })
      and request.number == old @last.number + 1 {
    result is :next and Executor.run.calls.size == 1
  }

  // Only an attach's report has every register, so no other is given in answer to one.
  claim if gets_report { (request.action is :attach) == @last.is_attach }

  // No page that's wanted, whether it was guessed or asked for, disturbs a device.
  claim if request.action is :fetch | :attach | :write(_) | :set_register(_, _) {
    @machine.devices == old @machine.devices
  }

  standing = @standing_of(request)
  if standing is :next { @run(request) }
  standing
}

fn Executor.answer_copy(edit self, wants: Wants, retry: Retry?, send: fn([u8])) {
  claim @differs_only_in_report(old self)

  // The host may be asking again because only part of the report reached it.
  send(fresh_start)
  if retry is some(again) {
    if again.wants_receipt { return @reply([], retry, send) }
    @rewrite_report(wants)
  }

  @reply(@last.report.written(), retry, send)
}

// The message is the last request's report, or is empty for a receipt.
fn Executor.reply(self, message: [u8], retry: Retry?, send: fn([u8])) {
  stamp = Stamp { session: @last.session, number: @last.number, round: retry?.round else 0 }
  Frame(:agent, stamp, message).send(send)
}

fn Executor.send_notice(self, checksum: u32, send: fn([u8])) {
  notice = Notice { checksum, session: @last.session, last_number: @last.number }
  send(fresh_start)
  Frame(:agent, unnumbered, notice.encode().written()).send(send)
}

// The packer may differ too, since it learns from a report's pages.
spec fn Executor.differs_only_in_report(self, before: Executor) -> Bool {
  last = LastRequest { ..before.last, report: @last.report }
  identical(self, Executor { ..before, last, packer: @packer })
}

// How things stand after an action, and before its report.
pub spec data Performed { outcome: Outcome, machine: Machine, last_run: Run, packer: Packer }

pub inline spec fn Executor.performed(self, action: Action) -> Performed {
  var machine = @machine, last_run = @last_run, packer = @packer
  outcome = perform(edit machine, edit last_run, edit packer, action)
  Performed { outcome, machine, last_run, packer }
}

// The registers that a host already has when it sends this action.
fn Executor.known_before(self, action: Action) -> Registers {
  if action is :attach { Registers {} } else { @machine.registers }
}

pub fn Executor.run(edit self, request: Request) {
  spec done = (old self).performed(request.action)
  spec change = Change { before: core_of(old @machine), after: core_of(done.machine) }
  claim decode_report(@last.report.written(), (old self).known_before(request.action))
      is some(report)
    and report.outcome == done.outcome
    and report.describes(change)
    and report.unpacks_to(change.after, done.packer, @packer)
    and report.pages.size <= request.wants.size
    and if report.survey is some(found) {
      request.remembered is some(stretches)
        and found.digest == ram_digest(old @machine.ram, stretches)
    }

  claim @machine.registers == done.machine.registers and @machine.devices == done.machine.devices
  claim @machine.ram.bytes == done.machine.ram.bytes and @last_run == done.last_run
  claim @last.number == request.number and @last.is_attach == (request.action is :attach)
  claim @last.session == request.session
  claim @last.effect.outcome == done.outcome
    and @last.effect.known == (old self).known_before(request.action)
    and @last.effect.packer == done.packer
    and @last.effect.left(@machine, change.after)

  @last.effect.known = @known_before(request.action)
  survey = request.remembered.map(stretches => Survey(@machine.ram, stretches))
  @last.effect.outcome = perform(edit @machine, edit @last_run, edit @packer, request.action)
  @last.effect.changed = @machine.ram.take_changes()
  @last.effect.packer = @packer
  write_report(edit @last.report, edit @packer, @machine, @last.effect, request.wants, survey)
  (@last.session, @last.number) = (request.session, request.number)
  @last.is_attach = request.action is :attach
}

// Writes the last report as it would have been with just these wants, and no survey.
pub fn Executor.rewrite_report(edit self, wants: Wants) {
  claim decode_report(@last.report.written(), @last.effect.known) is some(report)
    and report.outcome == @last.effect.outcome
    and report.survey is none
    and report.pages.size <= wants.size
    and every end: Core {
      if @last.effect.left(@machine, end) { report.unpacks_to(end, @last.effect.packer, @packer) }
    }

  claim @differs_only_in_report(old self)

  @packer = @last.effect.packer
  write_report(edit @last.report, edit @packer, @machine, @last.effect, wants, none)
}

fn write_report(
  edit out: ReplyBuffer,
  edit packer: Packer,
  machine: Machine,
  effect: Effect,
  wants: Wants,
  survey: Survey?,
) {
  // What the host will read from these bytes is the truth about the machine.
  claim decode_report(out.written(), effect.known) is some(report)
    and report.outcome == effect.outcome
    and report.has_survey(survey)
    and report.pages.size <= wants.size
    and every end: Core {
      if effect.left(machine, end) { report.unpacks_to(end, old packer, packer) }
    }

  (outcome, known, changed) = (effect.outcome, effect.known, effect.changed)
  var pages = no_pages(), contents = [u8(0); max_wants * page_size]
  for done, want in wants.list() {
    invariant pages.size <= done
    invariant every i in 0..pages.size {
      contents.chunk(i, page_size) == machine.ram.bytes.chunk(pages.list()[i], page_size)
    }

    if want.is_held and not changed.has(want.page) { continue }
    contents.chunk(pages.size, page_size).copy_from(machine.ram.bytes.chunk(want.page, page_size))
    pages.push(want.page)
  }

  packed_size = packer.pack(edit contents[..pages.size * page_size])
  sent = contents[..packed_size]
  encode_report(edit out, outcome, known, machine.registers, changed, pages, sent, survey)
}

fn perform(edit machine: Machine, edit run: Run, edit packer: Packer, action: Action) -> Outcome {
  claim machine.ram.accounts_for(old machine.ram)
  claim if result is :stopped(stop) {
    core_of(old machine).runs_to(core_of(machine), stop.executed)
  }

  claim if action is :fetch | :attach | :write(_) | :set_register(_, _) {
    result is :done and machine.devices == old machine.devices
  }

  claim if action is :read_device(device) {
    Devices.read.calls.size == 1
      and any Devices.read(_, which) returned value { which == device and result == :value(value) }
  }

  claim run == if action is :run(order) { (old run).with_changes(order) } else { old run }

  claim match action {
    :attach => packer == Packer()
    :write(write) => every bytes: List<u8> {
      every after: Packer {
        if (old packer).unpacks(write.packed, bytes, after) and bytes.size == write.size {
          packer == after and machine.ram.holds_write(old machine.ram, write.address, bytes)
        }
      }
    }
    else => packer == old packer
  }

  claim never panics
  claim terminates

  match action {
    :fetch => {}
    :attach => packer = Packer()
    :step => return :stopped(machine.run(1))
    :run(order) => {
      run = run.with_changes(order)
      stop = machine.run(run.limit, run.breakpoints.list(), order.watchpoints.list(), order.motion)
      return :stopped(stop)
    }
    :write(write) => {
      var bytes = [u8(0); max_write_size]
      packer.unpack(write.packed, edit bytes[..write.size])
      machine.ram.store(write.address, bytes[..write.size])
    }
    :set_register(register, value) => machine.registers.set(register, value)
    :read_device(device) => return :value(machine.devices.read(device))
    :write_device(device, value) => {
      if not machine.devices.write(device, value, edit machine.ram) { return :refused }
    }
  }

  :done
}
