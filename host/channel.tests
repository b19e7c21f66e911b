import ../agent/agent { Agent }
import ../wire/cable { Cable, CableOptions, Mishap }
import ../wire/requests { no_wants }

fn attach(number: u64) -> Request {
  Request { session: 7, number, action: :attach, wants: no_wants() }
}

// A board that has had the probe, so that it will take the attach.
fn probed() -> Agent {
  var channel = Channel(Cable(Agent([])), 1)
  expect channel.ask(attach(probe_number)) == :rejected(0)
  channel.link.agent
}

// Returns whether a request was answered within three attempts, its round trips and its resends.
fn cost_with(mishaps: [Mishap]) -> (Bool, Int, Int) {
  var channel = Channel(Cable(probed()), 3)
  channel.link.plan(mishaps)
  answer = channel.ask(attach(2))
  (answer is some(:report(_)), channel.traffic.round_trips, channel.traffic.resends)
}

test cost_with {
  []                            => (true, 1, 0)
  [:repeated]                   => (true, 1, 0)
  [:lost]                       => (true, 2, 1)
  [:late]                       => (true, 2, 1)
  [:intact, :damaged, :damaged] => (true, 3, 2)
  [:lost, :lost, :lost]         => (false, 3, 2)
}

test "a late copy of one reply isn't taken for the next" {
  var channel = Channel(Cable(probed()), 3)
  channel.link.plan([:intact, :repeated])
  expect channel.ask(attach(2)) is some(:report(_))
  before = channel.traffic
  expect channel.ask(attach(9)) == :rejected(2)
  expect channel.traffic.since(before).round_trips == 1
}

fn fetch(number: u64) -> Request { Request { ..attach(number), action: :fetch } }

// Only damage to the zero that ends a frame has to be waited out.
test "damage is usually mended without a timeout" {
  mishaps = each([Mishap.damaged].list(), [:intact, :damaged])
  var timeouts = 0
  for seed in 0..60 {
    var channel = Channel(Cable(probed(), CableOptions { timeout: 1h, seed }), 2)
    _ = channel.ask(attach(2))
    channel.link.plan(mishaps)
    expect channel.ask(fetch(3)) is some(:report(_)) and channel.traffic.resends == 1
    timeouts += Int(channel.link.elapsed > 1h)
  }

  expect timeouts < 20
}

test "a late copy of a report isn't taken for damage" {
  var channel = Channel(Cable(probed()), 3)
  channel.link.plan([:intact, :repeated, :repeated, :repeated])
  _ = channel.ask(attach(2))
  for number in 3..6 { expect channel.ask(fetch(u64(number))) is some(:report(_)) }
  expect channel.traffic.resends == 0
}

test "a late copy of a notice about noise isn't taken for a reset" {
  var channel = Channel(Cable(probed()), 3)
  channel.link.send("some noise")
  channel.link.plan([:intact, :repeated])
  expect channel.ask(attach(2)) is some(:report(_))
  expect channel.ask(fetch(3)) is some(:report(_))
}

type Babbler { sent: Int = 0, received: Int = 0 }

Babbler is Link {
  fn send(edit self, bytes: [u8]) { @sent += bytes.size }

  fn receive(edit self) -> List<u8> {
    @received += 1000
    List.filled(1000, u8(0x55))
  }

  fn nonce(edit self) -> u32 { 0 }
}

test "a line that never goes quiet is given up on" {
  var channel = Channel(Babbler {}, 2)
  expect channel.ask(attach(2)) is none
  expect channel.traffic == Traffic {
    round_trips: 2,
    resends: 1,
    bytes_sent: channel.link.sent,
    bytes_received: channel.link.received,
  }
}

test "one recovery on a good line is enough, however many replies were lost" {
  var channel = Channel(Cable(probed()), 1)
  _ = channel.ask(attach(2))
  losses = each(1..5)
  channel.link.plan([Mishap.intact, :lost].list().repeat(losses))
  expect channel.ask(fetch(3)) is none
  for _ in 1..losses { expect channel.ask_again() is none }
  expect channel.ask_again() is some(:report(_))
  expect channel.traffic.resends == losses + Int(losses > 1)
}
