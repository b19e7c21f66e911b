import ./frames { framed, messages_in }

// An attach request with the number 0, which the agent answers without running it.
fn probe() -> List<u8> { framed(:host, [0]) }

// Sends one request, and counts the intact replies in each of the next three waits.
fn replies_after(mishaps: [Mishap]) -> List<Int> {
  var cable = Cable(Agent.new([]))
  cable.plan(mishaps)
  cable.send(probe())
  List.filled_by(3, _ => messages_in(:agent, cable.receive()).size)
}

test replies_after {
  []                   => [1, 0, 0]
  [:lost]              => [0, 0, 0]
  [:damaged]           => [1, 0, 0]  // This reply is a notice of the damage.
  [:repeated]          => [1, 1, 0]
  [:late]              => [0, 1, 0]
  [:intact, :lost]     => [0, 0, 0]
  [:intact, :damaged]  => [0, 0, 0]
  [:intact, :repeated] => [1, 1, 0]
  [:late, :late]       => [0, 0, 1]
}

test "time passes for bytes, latency and timeouts" {
  var cable = Cable(Agent.new([]), CableOptions { baud: 10_000, latency: 5ms, timeout: 1s })
  cable.send(probe())
  expect probe().size == 6 and cable.elapsed == 11ms
  expect cable.receive().size == 11 and cable.elapsed == 27ms
  expect cable.receive().is_empty() and cable.elapsed == 1027ms
}

test "an unplugged cable carries nothing" {
  var cable = Cable(Agent.new([]))
  cable.is_plugged_in = false
  cable.send(probe())
  cable.is_plugged_in = true
  expect cable.receive().is_empty()
}

test "cables with different seeds give different nonces" {
  stride = each(1, -1, 1000, 1 << 16, 1 << 32, 1 << 56)
  var nonces = Set<u32>()
  for i in 0..50 {
    var cable = Cable(Agent.new([]), CableOptions { seed: i * stride })
    for _ in 0..100 { nonces.add(cable.nonce()) }
  }

  expect nonces.size == 5000
}
