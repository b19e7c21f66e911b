import ../agent/agent { Agent }
import ../wire/cable { Cable, Mishap }
import ../wire/requests { no_wants }

fn attach(number: u64) -> Request { Request { number, action: :attach, wants: no_wants() } }

// Returns whether a request was answered within three attempts, its round trips and its resends.
fn cost_with(mishaps: [Mishap]) -> (Bool, Int, Int) {
  var channel = Channel(Cable(Agent.new([])), 3)
  channel.link.plan(mishaps)
  answer = channel.ask(attach(2))
  (answer is some(:report(_)), channel.traffic.round_trips, channel.traffic.resends)
}

test cost_with {
  []                            => (true, 1, 0)
  [:repeated]                   => (true, 1, 0)
  [:lost]                       => (true, 2, 1)
  [:late]                       => (true, 2, 1)
  [:intact, :damaged, :damaged] => (true, 3, 2)
  [:lost, :lost, :lost]         => (false, 3, 2)
}

test "a late copy of one reply isn't taken for the next" {
  var channel = Channel(Cable(Agent.new([])), 3)
  channel.link.plan([:intact, :repeated])
  expect channel.ask(attach(2)) is some(:report(_))
  before = channel.traffic
  expect channel.ask(attach(9)) == :out_of_step(2)
  expect channel.traffic.since(before).round_trips == 1
}

type Babbler { sent: Int = 0, received: Int = 0 }

Babbler is Link {
  fn send(edit self, bytes: [u8]) { @sent += bytes.size }

  fn receive(edit self) -> List<u8> {
    @received += 1000
    List.filled(1000, u8(0x55))
  }
}

test "a line that never goes quiet is given up on" {
  var channel = Channel(Babbler {}, 2)
  expect channel.ask(attach(2)) is none
  expect channel.traffic == Traffic {
    round_trips: 2,
    resends: 1,
    bytes_sent: channel.link.sent,
    bytes_received: channel.link.received,
  }
}
