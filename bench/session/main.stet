// Times a long debugging session as its user waits for it, on four cables.
import crc
import random
import slowlink { Agent, Cable, CableOptions, Host, Problem, Register, Stop, assemble, ram_size }
import ./programs { Program, draw_program, globals_address, globals_size }

// Besides the usual session, there's one whose program reads the sensor in every function, one
// whose program is on the board before the host attaches, and one of just two steps.
type Kind = usual | sensor | preloaded | tiny

// What a session needs of a host. The tests give it a machine that's used directly.
trait Target {
  join(edit self) fails Problem
  advance(edit self, limit: u32, breakpoints: [u32]) -> Stop fails Problem
  value_of(self, register: Register) -> u32 fails Problem
  peek(edit self, address: u32, size: Size) -> List<u8> fails Problem
  poke(edit self, address: u32, bytes: [u8]) fails Problem
}

type Remote { host: Host<Cable> }

Remote is Target {
  fn join(edit self) fails Problem { @host.attach() }

  fn advance(edit self, limit: u32, breakpoints: [u32]) -> Stop fails Problem {
    @host.run(limit, breakpoints)
  }

  fn value_of(self, register: Register) -> u32 fails Problem { @host.register(register) }

  fn peek(edit self, address: u32, size: Size) -> List<u8> fails Problem {
    @host.read(address, size)
  }

  fn poke(edit self, address: u32, bytes: [u8]) fails Problem { @host.write(address, bytes) }
}

data Session { kind: Kind, program: Program, is_run: List<Bool> }

fn Session.new(kind: Kind, seed: Int) -> Session {
  var rng = random.new(seed), is_run = List.filled_by(2200, stop => stop < 200)
  rng.shuffle(edit is_run)
  Session { kind, program: draw_program(edit rng, kind is :sensor), is_run }
}

fn Session.first_image(self) -> [u8] {
  if @kind is :preloaded { @program.image } else { [] }
}

// Returns a checksum of all that the user was shown.
fn Session.play<T: Target>(self, edit target: T) -> u32 {
  target.join()
  if @kind is :tiny {
    target.poke(0, assemble([:set(:r0, 42), :push(:r0), :halt]))
    for _ in 0..2 { _ = target.advance(1, []) }
    return crc.crc32(0, target.peek(target.value_of(:sp), 4))
  }

  if @kind is not :preloaded { target.poke(0, @program.image) }
  var checksum: u32 = 0, screen = List<u8>()
  for i, is_run in @is_run {
    if i == @is_run.size / 2 { target.join() }
    stop = if is_run {
      target.advance(1_000_000, @program.breakpoints)
    } else {
      target.advance(1, [])
    }

    screen.clear()
    screen.push(u8(Int(stop.reason)))
    screen.put_le32(stop.executed)
    look(edit target, @program.watched, edit screen)
    if i % 100 == 99 { screen.append(target.peek(globals_address, globals_size)) }
    checksum = crc.crc32(checksum, screen)
  }

  crc.crc32(checksum, target.peek(0, ram_size))
}

fn look<T: Target>(edit target: T, watched: [u32], edit screen: List<u8>) {
  for register in Register.all { screen.put_le32(target.value_of(register)) }
  screen.append(target.peek(target.value_of(:pc), 32))
  var frame = target.value_of(:fp)
  while frame != 0 {
    record = target.peek(frame, 8)
    screen.extend(record)
    screen.append(target.peek(frame - 16, 16))
    frame = record.load_le32(0)
  }

  for address in watched { screen.append(target.peek(address, 4)) }
}

// Prints what a session costs, on average.
fn measure(kind: Kind, count: Int, line: CableOptions) {
  var own = 0s, cable = 0s, round_trips = 0, sent = 0, received = 0, checksum: u32 = 0
  for seed in 0..count {
    session = Session(kind, seed)
    start = Clock.monotonic()
    agent = Agent(session.first_image())
    var remote = Remote { host: Host(Cable(agent, CableOptions { ..line, seed })) }
    checksum = crc.crc32(checksum, session.play(edit remote).le_bytes())
    own += Clock.monotonic() - start
    cable += remote.host.link().elapsed
    traffic = remote.host.traffic()
    round_trips += traffic.round_trips
    sent += traffic.bytes_sent
    received += traffic.bytes_received
  }

  wait = ((own + cable) / count).float_seconds().to_fixed(3)
  work = ((own / count).float_seconds() * 1000.0).to_fixed(2)
  Console.print(
    "{line.baud} baud, {line.mishap_percent}% mishaps: {wait} s, {work} ms of it own work"
  )
  Console.print(
    "  {round_trips / count} round trips, {sent / count} bytes out, {received / count} back, "
      + "checksum {checksum.hex(8)}"
  )
}

type BadArguments {}

BadArguments is Shown {
  fn text(self) -> LogLine { "usage: main SESSIONS [usual | sensor | preloaded | tiny]" }
}

fn main() {
  args = Env.args()
  count = args.first()?.to_int() else fail BadArguments {}
  if count < 1 { fail BadArguments {} }
  kind = Kind.from_name(args.get(1)?.utf8_lossy() else "usual") else fail BadArguments {}
  for baud in [9600, 115_200] {
    for mishap_percent in [0, 2] { measure(kind, count, CableOptions { baud, mishap_percent }) }
  }
}
