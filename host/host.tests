// The host's calls. Tests of resets, takeovers and other boards go in tests/sessions.tests.
import ../agent/agent { Agent }
import ../board/instructions { assemble }
import ../board/pages { ram_size }
import ../board/samples { base_case, count_address, counter, factorial }
import ../tests/helpers { attached, one_step, round_trips }
import ../wire/cable { Cable, Mishap }
import ../wire/frames { Frame, Stamp, framed, unnumbered }
import ../wire/replies { Notice, Report, encoded }

test "a run and its registers take one round trip" {
  var host = attached(factorial(3))
  expect host.traffic().round_trips == 2
  expect host.run(1000, [base_case]).reason == :breakpoint
  expect host.register(:pc) == base_case and host.register(:fp) == 0xf_ffd4
  expect host.traffic().round_trips == 3
  host.set_register(:pc, base_case + 4)
  host.set_register(:r1, 10)
  expect host.run(1000).reason == :halted and host.register(:r1) == 60
}

test "a step runs once, whatever happens to four transmissions" {
  var host = attached(counter())
  host.link().plan([each(Mishap.all), each(Mishap.all), each(Mishap.all), each(Mishap.all)])
  expect host.step() == one_step and host.register(:pc) == 4
  expect host.step() == one_step and host.register(:pc) == 8
  expect host.link().agent.machine().registers.get(:pc) == 8
}

test "after an unanswered step, nothing is trusted until it's recovered" {
  var host = attached(counter(), Options { attempts: 1 })
  host.link().plan([each(Mishap.lost, :intact), :lost])
  expect host.step() fails :no_answer
  expect host.register(:pc) fails :needs_recovery
  expect host.step() fails :needs_recovery

  host.link().is_plugged_in = false
  expect host.recover() fails :no_answer
  host.link() = Cable(host.link().agent)
  expect host.recover() == :stopped(one_step)
  expect host.register(:pc) == 4 and host.link().agent.machine().registers.get(:pc) == 4
  expect host.recover() is none
}

test "a recovery counts as a resend" {
  var host = attached(counter(), Options { attempts: 1 })
  host.link().plan([:lost])
  expect host.step() fails :no_answer
  _ = host.recover()
  expect host.traffic().round_trips == 4 and host.traffic().resends == 1
}

// A host with three attempts, whose next request gets two lost replies and then a receipt. After
// that, this many of its sendings are lost.
fn with_losses_after_receipt(losses: Size) -> Host<Cable> {
  var host = attached(counter(), Options { attempts: 3 })
  host.link().plan([:intact, :lost, :intact, :lost, :intact, :intact])
  host.link().plan(List.filled(losses, Mishap.lost))
  host
}

const thirty_steps = Stop { reason: :stepped, executed: 30 }

test "a receipt starts the attempts over" {
  (losses, trips) = each((0, 4), (2, 6))
  var host = with_losses_after_receipt(losses)
  expect round_trips(edit host, (edit h) => { expect h.run(30) == thirty_steps }) == trips
  expect host.register(:r0) == 10
}

test "the attempts can run out after a receipt, and recovering then takes one round trip" {
  var host = with_losses_after_receipt(3)
  expect round_trips(edit host, (edit h) => { expect h.run(30) fails :no_answer }) == 6
  expect round_trips(edit host, (edit h) => { expect h.recover() == :stopped(thirty_steps) }) == 1
  expect host.register(:r0) == 10
}

test "a host has to attach first" {
  var host = Host(Cable(Agent.new([])))
  expect host.step() fails :not_attached
  expect host.recover() fails :not_attached
  expect host.traffic().round_trips == 0
}

test "a run's breakpoints are checked first, then its watchpoints, and then the host's state" {
  var host = Host(Cable(Agent.new(counter())))
  empty = Watchpoint { address: count_address, size: 0, kind: :write }
  expect host.run(9, [u32(8); 17], [empty; 5]) fails :too_many_breakpoints
  expect host.run(9, [u32(8); 16], [empty; 5]) fails :too_many_watchpoints
  expect host.run(9, [u32(8); 16], [empty; 4]) fails :bad_address
  expect host.run(9, [u32(8); 16]) fails :not_attached
  expect host.traffic() == Traffic {}
}

test "there are 16 breakpoints" {
  var host = attached(counter())
  expect host.run(9, [u32(8); 17]) fails :too_many_breakpoints
  expect host.run(9, [u32(8); 16]) == Stop { reason: :breakpoint, executed: 2 }
}

type Unplugged {}

// How much of a request has gone out when a driver fails.
type Gone = nothing | two_bytes | everything

// A cable whose driver fails once, when it's told to.
type Flaky { cable: Cable, fails_after: Gone? = none }

Flaky is Link {
  fn send(edit self, bytes: [u8]) fails Unplugged {
    if @fails_after is none | some(:everything) { return @cable.send(bytes) }
    if @fails_after.take() == :two_bytes { @cable.send(bytes[..2]) }
    fail Unplugged {}
  }

  fn receive(edit self) -> List<u8> fails Unplugged {
    bytes = @cable.receive()
    if @fails_after.take() is not none { fail Unplugged {} }
    bytes
  }

  fn nonce(edit self) -> u32 { @cable.nonce() }
}

test "a link's own failure reaches the caller, who can recover" {
  var host = Host(Flaky { cable: Cable(Agent.new(counter())) })
  host.attach()
  host.link().fails_after = :everything
  expect host.step() fails Unplugged {}
  expect host.register(:pc) fails Problem.needs_recovery
  expect host.recover() == :stopped(one_step) and host.register(:pc) == 4
}

test "a request that was cut off is recovered at the first attempt" {
  var host = Host(Flaky { cable: Cable(Agent.new(counter())) }, Options { attempts: 1 })
  host.attach()
  host.link().fails_after = :two_bytes
  expect host.step() fails Unplugged {}
  expect host.recover() == :stopped(one_step) and host.register(:pc) == 4
}

test "a sending that the link fails to make is no round trip, and the next is no resend" {
  var host = Host(Flaky { cable: Cable(Agent.new(counter())) })
  host.attach()
  host.link().fails_after = :nothing
  expect host.step() fails Unplugged {}
  expect host.traffic().round_trips == 2
  expect host.recover() == :stopped(one_step) and host.register(:r0) == 1
  expect host.traffic().round_trips == 3 and host.traffic().resends == 0
}

// A cable that adds a stray byte whenever it changes direction.
type Glitchy { cable: Cable }

Glitchy is Link {
  fn send(edit self, bytes: [u8]) { @cable.send(concat([[u8(0xff)], bytes])) }

  fn receive(edit self) -> List<u8> {
    bytes = @cable.receive()
    if bytes.is_empty() { bytes } else { concat([[u8(0xff)], bytes]) }
  }

  fn nonce(edit self) -> u32 { @cable.nonce() }
}

test "noise before every frame costs a resend, and nothing else" {
  var host = Host(Glitchy { cable: Cable(Agent.new(counter())) }, Options { attempts: 2 })
  host.attach()
  for _ in 0..6 { expect host.step() == one_step }
  expect host.read_word(count_address) == 2
}

// A cable that hands back what the host sends, as one with a single wire does.
type Echoing { cable: Cable, echo: List<u8> = [] }

Echoing is Link {
  fn send(edit self, bytes: [u8]) {
    @echo.extend(bytes)
    @cable.send(bytes)
  }

  fn receive(edit self) -> List<u8> {
    if @echo.is_empty() { @cable.receive() } else { replace(edit @echo, []) }
  }

  fn nonce(edit self) -> u32 { @cable.nonce() }
}

test "the echo of a request isn't taken for its report" {
  var host = Host(Echoing { cable: Cable(Agent.new(counter())) })
  host.attach()
  expect host.run(1105, [8, 136]) == Stop { reason: :breakpoint, executed: 2 }
}

test "a page is read from the mirror until the program changes it" {
  var host = attached(counter())
  expect round_trips(edit host, (edit h) => { expect h.read_word(count_address) == 0 }) == 1
  _ = host.step()
  expect round_trips(edit host, (edit h) => { expect h.read_word(count_address + 60) == 0 }) == 0
  _ = host.step()
  expect host.read_word(count_address) == 1
}

test "an unanswered step hides the mirror, and recovering it drops what changed" {
  var host = attached(counter(), Options { attempts: 1 })
  expect host.read_word(count_address) == 0
  host.link().plan([:intact, :lost])
  expect host.run(3) fails :no_answer
  expect host.read_word(count_address) fails :needs_recovery
  if each(true, false) { _ = host.recover() } else { host.attach() }
  expect host.read_word(count_address) == 1
}

test "what a run stores in a held page is known without fetching it" {
  var host = attached(counter(), Options { lookahead: 0 })
  _ = host.read(0, 12)
  _ = host.run(3000)
  expect round_trips(edit host, (edit h) => { expect h.read_word(count_address) == 1000 }) == 0
}

test "a run that's slower to replay than to fetch isn't replayed" {
  var host = attached(counter(), Options { lookahead: 0 })
  _ = host.read(0, 12)
  _ = host.run(600_000)
  expect round_trips(edit host, (edit h) => { expect h.read_word(count_address) == 200_000 }) == 1
}

test "a replay that differs from the report isn't believed" {
  var host = attached(counter())
  _ = host.read(0, 12)

  // This board has the host's session and number, but counts by twos, or at another address.
  (increment, address) = each((i16(2), i16(count_address)), (1, 0x2000))
  var other = attached(assemble([:add_number(:r0, :r0, increment), :store(:r0, :r1, address)]))
  _ = other.read(0, 12)
  host.link().agent = other.link().agent
  expect host.run(2) fails :bad_reply
  expect host.read(0, 4) fails :not_attached
  host.attach()
  expect host.read(0, 0x3000) == host.link().agent.machine().ram.bytes[..0x3000]
}

test "blank RAM is learned of in one round trip" {
  var host = attached(counter())
  expect round_trips(edit host, (edit h) => {
    expect h.read(0, ram_size) == h.link().agent.machine().ram.bytes
  }) == 1
}

test "a survey that a retry leaves out goes with the next request" {
  var host = attached(counter())
  host.link().plan([:lost, :lost])
  expect round_trips(edit host, (edit h) => { expect h.step() == one_step }) == 3
  expect host.register(:pc) == 4
  expect round_trips(edit host, (edit h) => {
    expect h.read(0, ram_size) == h.link().agent.machine().ram.bytes
  }) == 1
}

test "after attaching again, pages that haven't changed aren't fetched again" {
  image = List.filled_by(50_000, i => u8(i % 251))
  var host = attached(image)
  _ = host.read(0, image.size)
  for _ in 0..each(1, 2) { host.attach() }
  expect round_trips(edit host, (edit h) => { expect h.read(0, image.size) == image }) == 1
}

// Returns the round trips for reading this many scattered words again, after a second attach.
fn cost_of_rereading(words: Size) -> Int {
  image = List.filled_by(100_000, i => u8(1 + i % 251))
  var host = attached(image)
  check_scattered_words(edit host, image, words)
  host.attach()
  round_trips(edit host, (edit h) => check_scattered_words(edit h, image, words))
}

fn check_scattered_words(edit host: Host<Cable>, image: [u8], words: Size) {
  for address in 0..2048 * words by 2048 {
    expect host.read_word(u32(address)) == image.load_le32(address)
  }
}

// A survey covers 32 of the stretches that were held.
test cost_of_rereading {
  32 => 1
  33 => 2
  40 => 9
}

test "after attaching again, a change to any byte is seen" {
  var image = List.filled_by(50_000, i => if i < 40_000 { u8(i % 251) } else { 0 })
  var host = attached(image)
  _ = host.read(0, image.size)
  if each(true, false) { image[each(3000, 39_999, 45_000)] ^= 1 } else { image[6400..6464].fill(0) }
  host.link().agent = Agent.new(image)
  host.attach()
  expect host.read(0, image.size) == image
}

test "a blank page that the surveying request itself changes isn't taken as blank" {
  var host = attached(counter())
  if each(true, false) { _ = host.run(3) } else { host.write_word(count_address, 1) }
  expect host.read_word(count_address) == 1
}

test "scattered reads share a round trip" {
  image = List.filled_by(50_000, i => u8(i % 251))
  var host = attached(image)
  expect host.read_many([(40_000, 3), (60, 10), (64, 1), (9, 0)])
    == [copy image[40_000..40_003], copy image[60..70], [64], []]
  expect host.traffic().round_trips == 3
}

test "a long read takes a round trip for each 32 missing pages" {
  image = List.filled_by(50_000, i => u8(i % 251))
  var host = attached(image)
  expect round_trips(edit host, (edit h) => { expect h.read(0, 4096) == image[..4096] }) == 2
  expect round_trips(edit host, (edit h) => { expect h.read(1, 6144) == image[1..6145] }) == 2
}

test "each read of a device reaches it once, however often it's sent" {
  var host = attached([])
  host.link().plan([each(Mishap.all), each(Mishap.all), each(Mishap.all)])
  expect host.read_word(ram_size) == 0
  expect host.read(ram_size, 4) == [1, 0, 0, 0]
  expect host.link().agent.machine().devices.next_sample == 2
}

test "each device is reached at its own address, and no other is disturbed" {
  var host = attached([])

  // A capture takes samples, so the sample register is written last.
  for device in reverse Device.all { host.write_word(u32(device.address), u32(100 + Int(device))) }
  device = each(Device.all)
  expect host.read_word(u32(device.address)) == 100 + Int(device)
  expect host.link().agent.machine().devices.next_sample == 100 + Int(device is :sample)
}

test "a read that strays out of RAM sends nothing" {
  var host = attached([])
  (address, size) = each(
    (ram_size - 4, 8),
    (ram_size, 1),
    (ram_size, 8),
    (ram_size + 12, 4),
    (0xffff_ffff, 2),
    (0, 1 << 56),
  )
  expect host.read(u32(address), size) fails :bad_address
  expect host.read_many([(0, 4), (ram_size, 4)]) fails :bad_address
  expect host.traffic().round_trips == 2
}

test "reading or writing nothing sends nothing, though its address is checked" {
  var host = attached(counter())
  before = host.traffic()
  host.write(count_address, [])
  expect host.read(ram_size, 0).is_empty()
  expect host.read_many([]).is_empty()
  expect host.read(ram_size + 1, 0) fails :bad_address
  expect host.traffic() == before
}

test "a write keeps the pages that were held, and those that it covers" {
  var host = attached(List.filled(256, u8(9)))
  _ = host.read(0, 1)
  host.write(63, List.filled(66, u8(1)))
  expect round_trips(edit host, (edit h) => {
    expect h.read(62, 3) == [9, 1, 1] and h.read(127, 1) == [1]
  }) == 0

  expect round_trips(edit host, (edit h) => { expect h.read(128, 2) == [1, 9] }) == 1
}

test "a long write is split up" {
  var host = attached([])
  bytes = List.filled_by(4097, i => u8(i % 251))
  expect round_trips(edit host, (edit h) => h.write(ram_size - 4097, bytes)) == 3
  expect host.link().agent.machine().ram.bytes[ram_size - 4097..] == bytes
  expect host.read(ram_size - 4097, 4097) == bytes
}

test "recovering a long write finishes all of it" {
  var host = attached([], Options { attempts: 1 })
  bytes = List.filled(8192, u8(7))
  host.link().plan([:intact, :intact, :lost])
  expect host.write(0, bytes) fails :no_answer
  expect host.recover() == :done
  expect host.link().agent.machine().ram.bytes.count(byte => byte == 7) == bytes.size
}

test "a long write goes on from where it stopped, however often it's held up" {
  var host = attached([], Options { attempts: 1 })
  bytes = List.filled_by(8192, i => u8(i % 251))
  host.link().plan([:intact, :lost, :intact, :intact, :intact, :intact, :lost])
  expect host.write(0, bytes) fails :no_answer
  expect host.recover() fails :no_answer
  expect host.read(0, 1) fails :needs_recovery
  expect host.recover() == :done
  expect host.traffic().round_trips == 2 + 4 + 2
  expect host.read(0, 8192) == bytes and host.link().agent.machine().ram.bytes[..8192] == bytes
}

test "attaching gives up the rest of a long write" {
  var host = attached([], Options { attempts: 1 })
  host.link().plan([:intact, :lost])
  expect host.write(0, List.filled(8192, u8(7))) fails :no_answer
  host.attach()
  host.write(8192, [7])
  expect host.link().agent.machine().ram.bytes.count(byte => byte == 7) == 2048 + 1
}

test "a write that had to be recovered isn't hidden by the mirror" {
  var host = attached([], Options { attempts: 1 })
  expect host.read_word(8) == 0
  host.link().plan([each(Mishap.lost, :intact), :lost])
  expect host.write_word(8, 77) fails :no_answer
  host.link() = Cable(host.link().agent)
  expect host.recover() == :done and host.read_word(8) == 77
}

test "what a device writes to RAM is seen" {
  var host = attached([])
  expect host.read_word(104) == 0
  host.write_word(ram_size + 4, 100)
  expect host.read_word(104) == 1
  expect host.write_word(ram_size + 4, ram_size) fails :refused
  expect host.read_word(ram_size + 4) == 100
}

test "a write that strays out of RAM sends nothing" {
  var host = attached([])
  expect host.write(each(u32(ram_size - 4), ram_size), [u8(1); 5]) fails :bad_address
  expect host.traffic().round_trips == 2
}

// Stands in for an agent that has a bug, and gives these replies whatever it's asked.
type Script { replies: List<List<u8>> }

Script is Link {
  fn send(edit self, _bytes: [u8]) {}

  fn receive(edit self) -> List<u8> { @replies.remove(0) }

  fn nonce(edit self) -> u32 { 0 }
}

// A new board's answer to a probe whose nonce is 0.
fn probe_notice() -> List<u8> {
  checksum = Frame(:host, unnumbered, [0]).checksum
  framed(:agent, Notice { checksum, session: 0, last_number: 0 }.encode().written())
}

fn bare_report(outcome: Outcome, number: u64) -> List<u8> {
  framed(:agent, encoded(Report { outcome, registers: Registers {} }), Stamp(0, number))
}

test "a reply that doesn't fit its request isn't believed" {
  replies = [probe_notice(), bare_report(:done, 2), bare_report(:refused, 3)].list()
  var host = Host(Script { replies })
  host.attach()
  match each(0..5) {
    0 => expect host.step() fails :bad_reply
    1 => expect host.read(0, 4) fails :bad_reply
    2 => expect host.read(ram_size, 4) fails :bad_reply
    3 => expect host.write(0, [1]) fails :bad_reply
    else => expect host.set_register(:r0, 1) fails :bad_reply
  }

  expect host.register(:pc) fails :not_attached
}

test "no report crashes the host, even if its checksum is right" (junk: List<u8>) {
  replies = [probe_notice(), bare_report(:done, 2), bare_report(:done, 3)].list()
  var host = Host(
    Script { replies: replies + [framed(:agent, junk, Stamp(0, 4)), []] },
    Options { attempts: 1 },
  )
  host.attach()
  host.write(0, counter() + List.filled(52, u8(0)))
  _ = host.run(9) catch problem {
    expect problem is :no_answer | :bad_reply
    expect host.read(0, 4) fails :needs_recovery | :not_attached
  }
}
