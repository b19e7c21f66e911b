// The part that runs on the board. It has a fixed size and no heap, and never speaks first.
//
// Requests are numbered, and one runs only if it's the next of the latest attach's session. The
// last report is kept, so a request that's sent again gets its reply without running again.
import ../board/core { Change, Core }
import ../board/devices { Devices }
import ../board/instructions { Registers }
import ../board/machine { Machine, core_of }
import ../board/pages { PageSet, page_size, ram_size }
import ../wire/frames { Frame, Receiver, Stamp, checksum_size, fresh_start, unnumbered }
import ../wire/packer { Packer }
import ../wire/replies { Notice, Outcome, ReplyBuffer, decode_report, encode_report }
import ../wire/requests {
  Action, Breakpoints, Received, Request, Retry, RunOrder, Wants, decode_request, is_next,
  max_request_size, max_wants, max_write_size, no_breakpoints, no_pages, probe_number,
}
import ../wire/survey { Survey, ram_digest }

const inbox_size = max_request_size + checksum_size

pub type Agent { inbox: Receiver<inbox_size>, executor: Executor }

// Only a request can change the machine, so every change is in some request's report.
pub type Executor {
  pub readonly machine: Machine,
  session: u32 = 0,
  last_probe: u32? = none,  // This is the one session that may attach.
  last_number: u64,
  pub readonly last_report: ReplyBuffer,
  pub readonly last_effect: Effect = Effect {},
  was_last_an_attach: Bool = false,
  pub readonly last_run: Run = Run {},
  pub readonly packer: Packer = Packer(),
}
  claim @machine.ram.is_unmarked()

// What a report is written from, besides the machine. `known` is the registers that the host had,
// and `packer` hasn't yet learned from the report's pages.
pub data Effect {
  outcome: Outcome = :done,
  known: Registers = Registers {},
  changed: PageSet = PageSet {},
  packer: Packer = Packer(),
}

// Whether `end` is this machine, with the marks that the action left.
pub spec fn Effect.left(self, machine: Machine, end: Core) -> Bool {
  end.registers == machine.registers
    and end.ram.bytes == machine.ram.bytes
    and end.ram.changed == @changed
}

pub data Run { limit: u32 = 0, breakpoints: Breakpoints = no_breakpoints() }

fn Run.with_changes(self, order: RunOrder) -> Run {
  Run { limit: order.limit else @limit, breakpoints: order.breakpoints else @breakpoints }
}

// Starts a board, stopped at the first instruction of the image.
pub fn Agent.new(image: [u8]) -> Agent {
  require image.size <= ram_size

  executor = Executor { machine: Machine.new(image), last_number: 0, last_report: ReplyBuffer() }
  Agent { inbox: Receiver<inbox_size>(), executor }
}

// Shows what's really on the board, for comparing with what a host says.
pub fn Agent.machine(self) -> read Machine { @executor.machine }

// Takes bytes from the cable, split in any way, and passes the bytes of any replies to `send`.
pub fn Agent.receive(edit self, bytes: [u8], send: fn([u8])) {
  edit executor = @executor
  @inbox.receive(bytes, frame => executor.answer(frame, send))
}

fn Executor.answer(edit self, arrived: Frame?, send: fn([u8])) {
  // Whatever the frame is, the board changes only if a new number is used up.
  claim @last_number > old @last_number or identical(@machine, old @machine)

  number_before = @last_number
  if arrived is some(frame)
      and decode_request(frame, Stamp(@session, number_before))
        is some(Received { request, retry }) {
    if request.action is :attach and request.number == probe_number {
      @last_probe = request.session
    }

    if @accept(request) {
      return @reply(request, retry, is_copy: @last_number == number_before, send: send)
    }
  }

  checksum = arrived?.checksum else 0
  notice = Notice { checksum, session: @session, last_number: @last_number }
  send(fresh_start)
  Frame(:agent, unnumbered, notice.encode().written()).send(send)
}

fn Executor.reply(edit self, request: Request, retry: Retry?, is_copy: Bool, send: fn([u8])) {
  claim identical(self, Executor { ..old self, last_report: @last_report, packer: @packer })

  // The host may be asking again because only part of the report reached it.
  if is_copy { send(fresh_start) }
  stamp = Stamp { session: @session, number: @last_number, round: retry?.round else 0 }
  if is_copy and retry is some(again) {
    if again.wants_receipt { return Frame(:agent, stamp, []).send(send) }
    @rewrite_report(request.wants)
  }

  Frame(:agent, stamp, @last_report.written()).send(send)
}

// An attach has to follow its own probe. Otherwise a late copy of it could join a board that has
// since been reset, and its host would never know.
fn Executor.is_own(self, request: Request) -> Bool {
  if request.action is :attach {
    @last_probe == request.session
  } else {
    @session == request.session
  }
}

// Runs the request if it's the next one. Returns whether `last_report` is its reply.
fn Executor.accept(edit self, request: Request) -> Bool {
  // A number that has been used does nothing at all, and whatever runs uses up its number.
  claim if request.number <= old @last_number { identical(self, old self) }
  claim identical(self, old self) or @last_number == request.number
  claim @last_number >= old @last_number

  // Another session's request does nothing and gets no report, unless it attaches.
  claim if request.session != old @session and request.action is not :attach {
    identical(self, old self)
  }

  claim if result { @session == request.session }

  // Once a host has attached, its next request does run.
  claim if old @last_number > 0
      and (old self).is_own(request)
      and request.number == old @last_number + 1 {
    result and Executor.run.calls.size == 1
  }

  // Only an attach's report has every register, so no other is given in answer to one.
  claim if result { (request.action is :attach) == @was_last_an_attach }

  // No page that's wanted, whether it was guessed or asked for, disturbs a device.
  claim if request.action is :fetch | :attach | :write(_) | :set_register(_, _) {
    @machine.devices == old @machine.devices
  }

  is_attach = request.action is :attach
  if @is_own(request) and is_next(request.number, is_attach, @last_number) { @run(request) }
  is_last = request.session == @session and request.number == @last_number
  is_last and @last_number > 0 and is_attach == @was_last_an_attach
}

// How things stand after an action, and before its report.
pub spec data Performed { outcome: Outcome, machine: Machine, last_run: Run, packer: Packer }

pub inline spec fn Executor.performed(self, action: Action) -> Performed {
  var machine = @machine, last_run = @last_run, packer = @packer
  outcome = perform(edit machine, edit last_run, edit packer, action)
  Performed { outcome, machine, last_run, packer }
}

// The registers that a host already has when it sends this action.
fn Executor.known_before(self, action: Action) -> Registers {
  if action is :attach { Registers {} } else { @machine.registers }
}

pub fn Executor.run(edit self, request: Request) {
  spec done = (old self).performed(request.action)
  spec change = Change { before: core_of(old @machine), after: core_of(done.machine) }
  claim decode_report(@last_report.written(), (old self).known_before(request.action))
      is some(report)
    and report.outcome == done.outcome
    and report.describes(change)
    and report.unpacks_to(change.after, done.packer, @packer)
    and report.pages.size <= request.wants.size
    and if report.survey is some(found) {
      request.remembered is some(stretches)
        and found.digest == ram_digest(old @machine.ram, stretches)
    }

  claim @machine.registers == done.machine.registers and @machine.devices == done.machine.devices
  claim @machine.ram.bytes == done.machine.ram.bytes and @last_run == done.last_run
  claim @last_number == request.number and @was_last_an_attach == (request.action is :attach)
  claim @session == request.session
  claim @last_effect.outcome == done.outcome
    and @last_effect.known == (old self).known_before(request.action)
    and @last_effect.packer == done.packer
    and @last_effect.left(@machine, change.after)

  @last_effect.known = @known_before(request.action)
  survey = request.remembered.map(stretches => Survey(@machine.ram, stretches))
  @last_effect.outcome = perform(edit @machine, edit @last_run, edit @packer, request.action)
  @last_effect.changed = @machine.ram.take_changes()
  @last_effect.packer = @packer
  write_report(edit @last_report, edit @packer, @machine, @last_effect, request.wants, survey)
  (@session, @last_number) = (request.session, request.number)
  @was_last_an_attach = request.action is :attach
}

// Writes the last report as it would have been with just these wants, and no survey.
pub fn Executor.rewrite_report(edit self, wants: Wants) {
  claim decode_report(@last_report.written(), @last_effect.known) is some(report)
    and report.outcome == @last_effect.outcome
    and report.survey is none
    and report.pages.size <= wants.size
    and every end: Core {
      if @last_effect.left(@machine, end) { report.unpacks_to(end, @last_effect.packer, @packer) }
    }

  claim identical(self, Executor { ..old self, last_report: @last_report, packer: @packer })

  @packer = @last_effect.packer
  write_report(edit @last_report, edit @packer, @machine, @last_effect, wants, none)
}

fn write_report(
  edit out: ReplyBuffer,
  edit packer: Packer,
  machine: Machine,
  effect: Effect,
  wants: Wants,
  survey: Survey?,
) {
  // What the host will read from these bytes is the truth about the machine.
  claim decode_report(out.written(), effect.known) is some(report)
    and report.outcome == effect.outcome
    and report.has_survey(survey)
    and report.pages.size <= wants.size
    and every end: Core {
      if effect.left(machine, end) { report.unpacks_to(end, old packer, packer) }
    }

  (outcome, known, changed) = (effect.outcome, effect.known, effect.changed)
  var pages = no_pages(), contents = [u8(0); max_wants * page_size]
  for done, want in wants.list() {
    invariant pages.size <= done
    invariant every i in 0..pages.size {
      contents.chunk(i, page_size) == machine.ram.bytes.chunk(pages.list()[i], page_size)
    }

    if want.is_held and not changed.has(want.page) { continue }
    contents.chunk(pages.size, page_size).copy_from(machine.ram.bytes.chunk(want.page, page_size))
    pages.push(want.page)
  }

  packed_size = packer.pack(edit contents[..pages.size * page_size])
  sent = contents[..packed_size]
  encode_report(edit out, outcome, known, machine.registers, changed, pages, sent, survey)
}

fn perform(edit machine: Machine, edit run: Run, edit packer: Packer, action: Action) -> Outcome {
  claim machine.ram.accounts_for(old machine.ram)
  claim if result is :stopped(stop) {
    core_of(old machine).runs_to(core_of(machine), stop.executed)
  }

  claim if action is :fetch | :attach | :write(_) | :set_register(_, _) {
    result is :done and machine.devices == old machine.devices
  }

  claim if action is :read_device(device) {
    Devices.read.calls.size == 1
      and any Devices.read(_, which) returned value { which == device and result == :value(value) }
  }

  claim run == if action is :run(order) { (old run).with_changes(order) } else { old run }

  claim match action {
    :attach => packer == Packer()
    :write(write) => every bytes: List<u8> {
      every after: Packer {
        if (old packer).unpacks(write.packed, bytes, after) and bytes.size == write.size {
          packer == after and machine.ram.holds_write(old machine.ram, write.address, bytes)
        }
      }
    }
    else => packer == old packer
  }

  claim never panics
  claim terminates

  match action {
    :fetch => {}
    :attach => packer = Packer()
    :step => return :stopped(machine.run(1))
    :run(order) => {
      run = run.with_changes(order)
      stop = machine.run(run.limit, run.breakpoints.list(), order.watchpoints.list(), order.motion)
      return :stopped(stop)
    }
    :write(write) => {
      var bytes = [u8(0); max_write_size]
      packer.unpack(write.packed, edit bytes[..write.size])
      machine.ram.store(write.address, bytes[..write.size])
    }
    :set_register(register, value) => machine.registers.set(register, value)
    :read_device(device) => return :value(machine.devices.read(device))
    :write_device(device, value) => {
      if not machine.devices.write(device, value, edit machine.ram) { return :refused }
    }
  }

  :done
}
