// What a user sees once the board has been reset, exchanged or taken over. Every test that's about
// one of those, or about what an earlier host left on the cable, goes here.
import random
import slowlink { Agent, Cable, CableOptions, Host, Link, Mishap, Options, Problem, Stop, ram_size }
import ./helpers { attached, one_step }
import ../board/samples { count_address, counter }

// This has a new board, and its own nonces.
fn another_cable() -> Cable { Cable(Agent(counter()), CableOptions { seed: 1 }) }

test "a write fails if the board was reset, and another host has used it" {
  var host = attached(counter())
  _ = host.read(0, 12)
  host.link().agent = Agent(counter())
  var other = Host(copy host.link())
  other.attach()
  other.write_word(4096, 99)
  if each(false, true) { other.write_word(4100, 99) }
  host.link() = other.link()
  expect host.write_word(8192, 5) fails :not_attached
  host.attach()
  expect host.read_word(8192) == 0 and host.read_word(4096) == 99
}

test "a step fails if the cable was moved to another board" {
  var host = attached(counter()), other = Host(another_cable())
  other.attach()
  _ = host.run(30)
  _ = other.run(150)
  host.link().agent = other.link().agent
  expect host.step() fails :not_attached
  host.attach()
  expect host.register(:r0) == 50
}

test "a late copy of an attach doesn't join a board that has since been reset" {
  var host = Host(Cable(Agent(counter())))

  // The attach's report is late, so it's sent again, and that copy is later still.
  host.link().plan([:intact, :intact, :intact, :late, :late])
  host.attach()
  host.link().agent = Agent(counter())
  expect host.step() fails :not_attached
}

// A cable whose board is reset just before the host's second sending.
type Resetting { cable: Cable, sendings: Int = 0 }

Resetting is Link {
  fn send(edit self, bytes: [u8]) {
    @sendings += 1
    if @sendings == 2 { @cable.agent = Agent(counter()) }
    @cable.send(bytes)
  }

  fn receive(edit self) -> List<u8> { @cable.receive() }

  fn nonce(edit self) -> u32 { @cable.nonce() }
}

test "an attach fails if the board is reset between its two round trips" {
  var host = Host(Resetting { cable: Cable(Agent(counter())) })
  expect host.attach() fails :no_answer
  before = host.traffic()
  expect host.step() fails :not_attached
  expect host.traffic() == before
  host.attach()
  expect host.traffic().since(before).round_trips == 2 and host.register(:pc) == 0
}

type Call = step | set_register | read_sample | write

fn Call.make(self, edit host: Host<Cable>) {
  match self {
    :step => _ = host.step()
    :set_register => host.set_register(:r2, 1 + host.register(:r2))
    :read_sample => _ = host.read_word(ram_size)
    :write => host.write_word(8192, 5 + host.register(:r2))
  }
}

// A new board that nobody has used is the same as a reset.
type Upset = reset | takeover | reset_and_takeover | exchange

// Returns the other host, if there is one. It has made these calls.
fn Upset.befall(self, edit cable: Cable, calls: [Call]) -> Host<Cable>? {
  if self is :reset | :reset_and_takeover { cable.agent = Agent(counter()) }
  if self is :reset { return none }
  is_shared = self is not :exchange
  var other = Host(if is_shared { cable } else { another_cable() })
  other.attach()
  for call in calls { call.make(edit other) }
  if is_shared { cable = copy other.link() } else { cable.agent = other.link().agent }
  other
}

// The host's work has to fail and leave the board alone, and the other host has to be undisturbed.
fn check_refusal(
  edit host: Host<Cable>,
  upset: Upset,
  other_calls: [Call],
  work: fn(edit Host<Cable>) fails Problem,
) {
  var other = upset.befall(edit host.link(), other_calls)
  before = copy host.link().agent.machine()
  expect work(edit host) fails :not_attached
  expect host.link().agent.machine() == before
  if edit other is some(owner) {
    owner.link().agent = host.link().agent
    _ = owner.step()
    expect owner.register(:pc) == owner.link().agent.machine().registers.get(:pc)
  }
}

test "the next call is refused, however many requests each host has made" {
  set_time_limit(120s)
  var host = attached(counter())
  (upset, call) = (each(Upset.all), each(Call.all))
  for _ in 0..each(0..6) { call.make(edit host) }
  check_refusal(edit host, upset, List.filled(each(0..6), call), (edit h) => call.make(edit h))
}

fn any_calls(edit rng: random.Rng, count: Size) -> List<Call> {
  List.filled_by(count, _ => Call.all[rng.below(Call.all.size)])
}

// Late transmissions are the ones that can outlast a call.
fn any_mishaps(edit rng: random.Rng, count: Size) -> List<Mishap> {
  likely = [Mishap.intact, :intact, :intact, :late, :late].list() + Mishap.all
  List.filled_by(count, _ => likely[rng.below(likely.size)])
}

test "the next call is refused, whatever is still on the cable" (seed: Int) {
  var rng = random.new(seed)
  for upset in Upset.all.list().repeat(5) {
    var host = Host(Cable(Agent(counter())))
    host.link().plan(any_mishaps(edit rng, 6))
    host.attach()
    (earlier, others) = (rng.below(2), rng.below(3))
    for call in any_calls(edit rng, earlier) { call.make(edit host) }
    next = any_calls(edit rng, 1)[0]
    check_refusal(edit host, upset, any_calls(edit rng, others), (edit h) => next.make(edit h))
  }
}

test "recovering a run whose reply was late fails if the board has been reset" {
  var host = attached(counter())
  _ = host.read(0, 12)
  host.link().plan(List.filled(7, Mishap.lost))
  host.link().plan([:intact, :late])
  expect host.run(30) fails :no_answer
  if each(true, false) {
    host.link().agent = Agent(counter())
    expect host.recover() fails :not_attached
    host.attach()
    expect host.register(:r0) == 0
  } else {
    expect host.recover() == :stopped(Stop { reason: :stepped, executed: 30 })
    expect host.register(:r0) == 10
  }
}

test "recovering a write whose reply was late fails if the board has been reset" {
  var host = attached(counter(), Options { attempts: 1 })
  _ = host.read(0, 12)
  host.link().plan([:intact, :late])
  expect host.write_word(4096, 77) fails :no_answer
  if each(true, false) {
    host.link().agent = Agent(counter())
    expect host.recover() fails :not_attached
    host.attach()
    expect host.read_word(4096) == 0
  } else {
    expect host.recover() == :done and host.read_word(4096) == 77
  }
}

test "the rest of a long write doesn't reach a board that has been reset" {
  var host = attached(counter(), Options { attempts: 1 })
  host.link().plan([:intact, :intact, :lost])
  expect host.write(8192, List.filled(5000, u8(7))) fails :no_answer
  expect host.link().agent.machine().ram.bytes[8192..].count(byte => byte == 7) == 2048
  host.link().agent = Agent(counter())
  expect host.recover() fails :not_attached
  host.attach()
  expect host.recover() is none
  expect host.read(8192, 5000) == List.filled(5000, u8(0))
}

// With one attempt, each of these leaves a call unanswered.
const holdups: List<List<Mishap>> = [[:lost], [:late], [:intact, :lost], [:intact, :late]]

test "recovering is refused, whatever the call and earlier recoveries left on the cable" (
  seed: Int,
) {
  var rng = random.new(seed)
  for upset in Upset.all.list().repeat(5) {
    var host = attached(counter(), Options { attempts: 1 })
    var failures_left = 1 + rng.below(4), is_waiting = false
    while failures_left > 0 {
      host.link().plan(holdups[rng.below(holdups.size)])
      is_waiting =
        goes_unanswered(edit host, if is_waiting { none } else { any_calls(edit rng, 1)[0] })
      failures_left -= Int(is_waiting)
    }

    others = rng.below(3)
    check_refusal(edit host, upset, any_calls(edit rng, others), (edit h) => {
      while goes_unanswered(edit h, none) {}
    })
  }
}

// Makes the call, or recovers if there's none.
fn goes_unanswered(edit host: Host<Cable>, call: Call?) -> Bool {
  {
    if call is some(new) { new.make(edit host) } else { _ = host.recover() }
  } catch :no_answer {
    return true
  }

  false
}

test "a new host takes over, whatever the last one left on the cable" {
  var first = Host(Cable(Agent(counter())), Options { attempts: 1 })
  first.link().plan(List.filled_by(4, _ => each(Mishap.intact, :repeated, :late)))
  first.link().plan([each(Mishap.intact, :late), :late])
  first.attach() catch _ {}
  _ = first.step() catch _ {}

  var second = Host(copy first.link())
  second.attach()
  pc = second.register(:pc)
  expect pc == second.link().agent.machine().registers.get(:pc)
  expect second.step() == one_step and second.register(:pc) == pc + 4
}

test "a board that was reset runs nothing until the host attaches again" {
  var host = attached(counter())
  for _ in 0..each(0..3) { _ = host.step() }
  host.link().agent = Agent(counter())
  expect host.step() fails :not_attached
  expect host.register(:pc) fails :not_attached
  host.attach()
  expect host.register(:pc) == 0 and host.register(:r0) == 0
}

test "an attach doesn't believe the late answers to an earlier one" {
  var host = attached(counter(), Options { attempts: 1 })
  _ = host.step()

  // These leave answers from before the reset on their way.
  host.link().plan([:intact, :late, :intact, :late])
  for _ in 0..2 { expect host.attach() fails :no_answer }
  host.link().agent = Agent(counter())
  host.attach()
  expect host.register(:pc) == 0 and host.step() == one_step
}

// The cable to a board whose r0 has been set to the mark, this many times since it was attached to.
fn used_board(mark: u32, requests: Int = 1) -> Cable {
  var host = attached(counter())
  for _ in 0..requests { host.set_register(:r0, mark) }
  host.link()
}

test "a new host doesn't believe the late answers to an earlier host's attach" {
  // Two hosts give up on a slow link, and leave answers from its first board on their way.
  var cable = used_board(100)
  cable.plan([:intact, :late, :intact, :late])
  for _ in 0..2 {
    var earlier = Host(cable, Options { attempts: 1 })
    expect earlier.attach() fails :no_answer
    cable = earlier.link()
  }

  cable.agent = used_board(500).agent
  var host = Host(cable)
  host.attach()
  _ = host.read(0, 12)
  _ = host.run(2)
  expect host.read_word(count_address) == 501
}

test "a new host attaches at its first try, whatever it hears of another board" {
  // The first host leaves word on the cable that its board has reached request 2.
  var first = Host(copy attached([]).link(), Options { attempts: 1 })
  first.link().plan([:intact, :late])
  expect first.attach() fails :no_answer

  // Believing that, the second would attach as request 4, which this other board ran as a step.
  var other = attached(counter())
  for _ in 0..2 { _ = other.step() }
  var second = Host(copy first.link())
  second.link().agent = other.link().agent
  second.attach()
  expect second.register(:pc) == 8 and second.register(:r0) == 1
}

// A link that has fallen behind. The board answers at once, but only so many replies get through.
type Backlog { cable: Cable, replies: Deque<List<u8>> = Deque(), allowance: Int = 0 }

Backlog is Link {
  fn send(edit self, bytes: [u8]) {
    @cable.send(bytes)
    @replies.push_back(@cable.receive())
  }

  fn receive(edit self) -> List<u8> {
    if @allowance == 0 { return [] }
    @allowance -= 1
    @replies.pop_front() else []
  }

  fn nonce(edit self) -> u32 { @cable.nonce() }
}

test "whatever earlier hosts left on the link, a host is told only of the board that's there" (
  seed: Int,
) {
  var rng = random.new(seed), host = Host(Backlog { cable: Cable(used_board(0).agent) })
  for turn in 1..30 {
    if rng.below(4) > 0 { host = Host(copy host.link(), Options { attempts: 1 }) }

    match rng.below(4) {
      0 => host.link().cable.agent = Agent(counter())
      1 => host.link().cable.agent = used_board(u32(turn), rng.below(3)).agent
      else => {}
    }

    host.link().allowance = rng.below(5)
    host.attach() catch :no_answer { continue }
    expect host.register(:r0) == host.link().cable.agent.machine().registers.get(:r0)
    host.set_register(:r0, u32(turn)) catch :no_answer { continue }
    expect host.link().cable.agent.machine().registers.get(:r0) == turn
  }

  // Once the link catches up, the next attach succeeds.
  host.link().allowance = 1000
  host.attach()
}
