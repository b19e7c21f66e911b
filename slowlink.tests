// Compares a host on a bad cable with the plain version: a machine that's used directly, with no
// cable, mirror or guessing. Any stale byte, extra step or extra device read makes the two differ.
//
// A reset or a second host is here only as one of the generated calls. Tests that are about those
// go in tests/sessions.tests.
import random
import ./board/samples { any_program, any_watchpoints }
import ./tests/helpers { attach_until_answered, check_run, recovered }
import ./wire/frames { fresh_start }

// Recurses to a depth of 24, for ever. Each call pushes a sample, stores a word that crosses two
// pages, has the sensor capture into RAM, and rewrites one of its own instructions.
fn busy_program() -> List<u8> {
  assemble([
    :set_high(:r4, 0x10),
    :set(:r0, 24),
    :call(2),
    :jump(-2),
    :load(:r1, :r4, 0),
    :push(:r1),
    :store(:r1, :r2, 0x1fe),
    :store_byte(:r1, :r2, 34),
    :set(:r3, 0),
    :add_number(:r3, :r3, 0x220),
    :store(:r3, :r4, 4),
    :add_number(:r0, :r0, -1),
    :jump_if_equal(:r0, :r2, 2),
    :call(-9),
    :leave,
  ])
}

// The addresses are few, so that reads, writes and the program keep meeting.
type Place = variables(u8) | heap(u8) | stack(u8) | code(u8) | sample | capture

fn Place.address(self) -> u32 {
  match self {
    :variables(offset) => 0x1c0 + 2 * u32(offset)
    :heap(offset) => heap + 20 * u32(offset)
    :stack(depth) => ram_size - 2 * u32(depth)
    :code(offset) => offset
    :sample => ram_size
    :capture => ram_size + 4
  }
}

type Call =
  | step
  | run(u8, Place)
  | usual_run(Usual, Usual)
  | watched_run(Usual, Usual, Motion, u8)
  | read(Place, u8)
  | read_many(Place, Place, u8)
  | write(Place, u8, u8)
  | long_write(u8, u16)
  | set_register(Register, Place)
  | attach
  | interrupt(Unfinished, Interruption)

// These runs often have the last one's limit or breakpoints, which then aren't sent.
type Usual = Int where 0 <= it < 3

const usual_limits: [u32; 3] = [1, 9, 200]
const usual_breakpoints: [u32; 2] = [24, 44]

// The program hits each of these. A watched run has those whose bits are set in its last number.
const usual_watchpoints = [
  Watchpoint { address: 0x1ff, size: 2, kind: :write },
  Watchpoint { address: 0x250, size: 100, kind: :change },
  Watchpoint { address: ram_size - 200, size: 100, kind: :read },
  Watchpoint { address: ram_size, size: 4, kind: :read },
]

// A call whose reply is still on its way when the host gives up on it.
type Unfinished = nothing | run(Usual, Usual) | write(u8) | read | attach

// What happens to the board before the host attaches again.
type Interruption = nothing | reset | second_host(u8)

// What a real line does and Cable doesn't. It can hand the host back all that it sends, or cut up
// and mangle what it carries.
type Quirk = nothing | echo | rough(random.Rng)

// Counts what really crosses the cable, and can hold replies back until later.
type Meter {
  cable: Cable,
  quirk: Quirk = :nothing,
  sendings: Int = 0,
  bytes: Int = 0,
  is_holding_replies: Bool = false,
  held: List<u8> = [],
}

Meter is Link {
  fn send(edit self, bytes: [u8]) {
    @sendings += 1
    @bytes += bytes.size
    if @quirk is :echo { @held.extend(bytes) }
    if not @is_holding_replies { return @cable.send(@quirk.mangled(bytes)) }

    // With no reply to go by, the request has to be sure to arrive.
    @cable.plan([:intact])
    @cable.send(concat([fresh_start, bytes]))
  }

  fn receive(edit self) -> List<u8> {
    @held.append(@quirk.mangled(@cable.receive()))
    if @is_holding_replies { return [] }
    later = @held.split_off(@quirk.read_size(@held.size))
    bytes = replace(edit @held, later)
    @bytes += bytes.size
    bytes
  }

  fn nonce(edit self) -> u32 { @cable.nonce() }
}

// Zeros and ones are the likeliest bytes to be taken for framing.
fn Quirk.mangled(edit self, take bytes: List<u8>) -> List<u8> {
  :rough(rng) = edit self else return bytes
  while not bytes.is_empty() and rng.below(5) == 0 {
    at = rng.below(bytes.size)
    match rng.below(5) {
      0 => bytes.truncate(at)
      1 => bytes.remove_range(0, at)
      2 => _ = bytes.remove(at)
      3 => bytes.insert(at, u8(rng.below(2)))
      else => bytes[at] = u8(rng.below(2))
    }
  }

  bytes
}

// How many of the bytes that have arrived one read returns.
fn Quirk.read_size(edit self, arrived: Size) -> Int {
  if edit self is :rough(rng) { min(arrived, 1 + rng.below(100)) } else { arrived }
}

fn check_reads(edit debugger: Host<Meter>, plain: Machine, ranges: [(u32, Size)]) {
  if ranges.any(((address, size)) => address + size > ram_size) {
    expect debugger.read_many(ranges) fails :bad_address
    return
  }

  loop {
    found = debugger.read_many(ranges) catch :no_answer {
      expect recovered(edit debugger) == :done
      continue
    }

    expect found == ranges.map(((address, size)) => copy plain.ram.bytes[address..address + size])
    return
  }
}

fn check_write(edit debugger: Host<Meter>, edit plain: Machine, address: u32, bytes: [u8]) {
  plain.ram.store(address, bytes)
  debugger.write(address, bytes) catch :no_answer { expect recovered(edit debugger) == :done }
}

const heap: u32 = 0x400
const heap_size = 6000

// Code packs well, noise is sent as it is, and zeros make blank pages.
fn mixed_bytes(size: Size, seed: Int) -> List<u8> {
  var rng = random.new(seed), bytes = List<u8>()
  while bytes.size < size {
    bytes.append(match rng.below(3) {
      0 => any_program(edit rng)
      1 => rng.bytes(rng.below(2500))
      else => List.filled(rng.below(500), u8(0))
    })
  }

  bytes.truncate(size)
  bytes
}

// The request reaches the board, but no reply comes back in time.
fn leave_unfinished(edit debugger: Host<Meter>, edit plain: Machine, call: Unfinished) {
  debugger.link().is_holding_replies = true
  match call {
    :nothing => {}
    :run(limit, count) => {
      expect debugger.run(usual_limits[limit], usual_breakpoints[..count]) fails :no_answer
      _ = plain.run(usual_limits[limit], usual_breakpoints[..count])
    }
    :write(seed) => {
      expect debugger.write(heap, mixed_bytes(300, seed)) fails :no_answer
      plain.ram.store(heap, mixed_bytes(300, seed))
    }
    :read => _ = debugger.read(0, 1024) catch :no_answer {}
    :attach => expect debugger.attach() fails :no_answer
  }

  debugger.link().is_holding_replies = false
}

fn interrupt(edit debugger: Host<Meter>, edit plain: Machine, interruption: Interruption) {
  match interruption {
    :nothing => {}
    :reset => {
      debugger.link().cable.agent = Agent.new(busy_program())
      plain = Machine.new(busy_program())
      expect debugger.step() fails :not_attached | :needs_recovery | :no_answer
    }
    :second_host(choices) => {
      var second = Host(copy debugger.link())
      attach_until_answered(edit second)
      calls = [Call.usual_run(2, 1), :write(:variables(choices), 1, 7), :long_write(choices, 900)]
      for i, call in calls {
        if (choices >> i & 1) == 1 { check_call(edit second, edit plain, call) }
      }

      // The second host's traffic isn't counted.
      debugger.link().cable = second.link().cable
      debugger.link().held = second.link().held
    }
  }
}

fn check_call(edit debugger: Host<Meter>, edit plain: Machine, call: Call) {
  match call {
    :step => check_run(edit debugger, edit plain, 1, [])
    :run(limit, place) => check_run(edit debugger, edit plain, limit, [place.address()])
    :usual_run(limit, count) =>
      check_run(edit debugger, edit plain, usual_limits[limit], usual_breakpoints[..count])
    :watched_run(limit, count, motion, choices) => {
      var watchpoints = List<Watchpoint>()
      for i, watchpoint in usual_watchpoints {
        if (choices >> i & 1) == 1 { watchpoints.push(watchpoint) }
      }

      breakpoints = usual_breakpoints[..count]
      check_run(edit debugger, edit plain, usual_limits[limit], breakpoints, watchpoints, motion)
    }
    :read(:sample, _) => {
      outcome = Outcome.value(debugger.read_word(ram_size)) catch :no_answer {
        recovered(edit debugger)
      }

      expect outcome == :value(plain.devices.read(:sample))
    }
    :read(place, size) => check_reads(edit debugger, plain, [(place.address(), size)])
    :read_many(a, b, size) =>
      check_reads(edit debugger, plain, [(a.address(), size), (b.address(), 4)])
    :write(:capture, _, offset) => {
      debugger.write_word(ram_size + 4, 0x1c0 + u32(offset)) catch :no_answer {
        _ = recovered(edit debugger)
      }

      expect plain.devices.write(:capture, 0x1c0 + u32(offset), edit plain.ram)
    }
    :write(place, size, byte) => {
      bytes = List.filled(min(Int(size), ram_size - Int(place.address())), byte)
      check_write(edit debugger, edit plain, place.address(), bytes)
    }
    :long_write(offset, size) => {
      bytes = mixed_bytes(2047 + size % 3000, Int(size) + offset)
      check_write(edit debugger, edit plain, heap + offset, bytes)
    }
    :set_register(register, place) => {
      debugger.set_register(register, place.address()) catch :no_answer {
        _ = recovered(edit debugger)
      }

      plain.registers.set(register, place.address())
    }
    :attach => attach_until_answered(edit debugger)
    :interrupt(unfinished, interruption) => {
      leave_unfinished(edit debugger, edit plain, unfinished)
      interrupt(edit debugger, edit plain, interruption)
      attach_until_answered(edit debugger)
    }
  }
}

fn check_session(calls: [Call], options: Options, line: CableOptions, quirk: Quirk = :nothing) {
  var plain = Machine.new(busy_program())
  var debugger = Host(Meter { cable: Cable(Agent.new(busy_program()), line), quirk }, options)
  attach_until_answered(edit debugger)
  for call in calls {
    check_call(edit debugger, edit plain, call)
    for register in Register.all {
      expect debugger.register(register) == plain.registers.get(register)
    }

    // A call that has returned, or has been recovered, has had all of its effect.
    expect debugger.link().cable.agent.machine().devices == plain.devices
    expect debugger.link().cable.agent.machine().ram.bytes == plain.ram.bytes
  }

  check_reads(edit debugger, plain, [(0, 1024), (heap, heap_size), (ram_size - 512, 512)])
  traffic = debugger.traffic()
  expect traffic.round_trips == debugger.link().sendings
  expect traffic.bytes_sent + traffic.bytes_received == debugger.link().bytes
}

test "a host agrees with a machine that's used directly" (
  calls: List<Call>,
  seed: Int,
  is_eager: Bool,
) {
  options = Options { attempts: 2, lookahead: if is_eager { 256 } else { 0 } }
  check_session(calls, options, CableOptions { mishap_percent: 30, seed })
}

test "they agree on a line that echoes" (calls: List<Call>, seed: Int, is_eager: Bool) {
  options = Options { attempts: 2, lookahead: if is_eager { 256 } else { 0 } }
  check_session(calls, options, CableOptions { mishap_percent: 10, seed }, :echo)
}

test "they agree on a line that cuts up and mangles frames" (calls: List<Call>, seed: Int) {
  line = CableOptions { mishap_percent: 10, seed }
  check_session(calls, Options { attempts: 2 }, line, :rough(random.new(~seed)))
}

// Generated calls soon wreck the program. These leave it running, so it keeps changing RAM.
test "they agree through a long session" {
  seed = each(0..6)
  var rng = random.new(seed)
  calls: List<Call> = List.filled_by(2000, _ => {
    byte = u8(rng.below(256))
    size = u8(rng.below(130))
    match rng.below(10) {
      0 | 1 | 2 => Call.step
      3 => :run(size, :code(byte))
      4 => :read(:variables(byte), size)
      5 => :read(:stack(byte), size)
      6 => :read_many(:code(byte), :stack(size), size)
      7 => :read(:sample, 4)
      8 => :write(:variables(byte), size, byte)
      else => if byte < 10 { :attach } else { :write(:capture, 4, byte) }
    }
  })

  options = Options { attempts: 1 + seed % 3, lookahead: [0, 256][seed % 2] }
  check_session(calls, options, CableOptions { mishap_percent: 10 * seed, seed })
}

test "they agree through resets, other hosts and long writes" (seed: Int) {
  var rng = random.new(seed)
  calls: List<Call> = List.filled_by(40, _ => {
    (byte, limit, count) = (u8(rng.below(256)), Usual(rng.below(3)), Usual(rng.below(3)))
    match rng.below(10) {
      0 | 1 | 2 => Call.usual_run(limit, count)
      3 | 4 => :read_many(:variables(byte), :stack(byte), 200)
      5 => :read_many(:heap(byte), :code(0), 255)
      6 => :long_write(byte, u16(rng.below(3000)))
      7 => :write(:heap(byte), byte, byte)
      else => :interrupt(
        [Unfinished.nothing, :run(limit, count), :write(byte), :read, :attach][rng.below(5)],
        [Interruption.nothing, :reset, :second_host(byte)][rng.below(3)],
      )
    }
  })

  options = Options { attempts: 1 + rng.below(3), lookahead: 256 * rng.below(2) }
  check_session(calls, options, CableOptions { mishap_percent: 15 * rng.below(3), seed })
}

// The host holds the program and a changing part of its data, so some runs are replayed, and some
// replays stop part of the way through.
test "they agree on generated programs" (seed: Int) {
  var rng = random.new(seed)
  image = rng.bytes(4200)
  line = CableOptions { mishap_percent: 10, seed }
  var plain = Machine.new(image), debugger = Host(Meter { cable: Cable(Agent.new(image), line) })
  attach_until_answered(edit debugger)
  program = any_program(edit rng)
  check_write(edit debugger, edit plain, 0, program)
  ranges: List<(u32, Size)> = [(0, 1024), (3968, 64), (4032, 64), (4096, 64), (ram_size - 512, 512)]
  for _ in 0..40 {
    check_run(edit debugger, edit plain, u32(rng.below(30)), [u32(4 * rng.below(3))])
    check_run(edit debugger, edit plain, 1, [])
    (watchpoints, motion) = (any_watchpoints(edit rng), Motion.all[rng.below(3)])
    check_run(edit debugger, edit plain, u32(rng.below(30)), [], watchpoints, motion)
    check_reads(edit debugger, plain, ranges.filter(_ => rng.below(3) > 0))
    if rng.below(3) == 0 {
      check_call(edit debugger, edit plain, :set_register(:pc, :code(u8(4 * rng.below(64)))))
    }

    if rng.below(20) == 0 { attach_until_answered(edit debugger) }
  }

  check_reads(edit debugger, plain, [(0, ram_size)])
  expect debugger.link().cable.agent.machine().devices == plain.devices
}

test "the busy program never stops" {
  var plain = Machine.new(busy_program())
  expect plain.run(100_000).reason == :stepped
}

test "a run that changes every page leaves nothing stale" {
  // This stores the address in the last word of each page.
  program = assemble([:store(:r0, :r0, 60), :add_number(:r0, :r0, 64), :jump(-2)])
  var plain = Machine.new(program), debugger = Host(Cable(Agent.new(program)))
  debugger.attach()
  expect debugger.read(0, ram_size) == plain.ram.bytes
  expect debugger.run(100_000) == plain.run(100_000)
  expect debugger.read(0, ram_size) == plain.ram.bytes
  expect debugger.read_word(ram_size - 4) == ram_size - 64
}
