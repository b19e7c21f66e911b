// What a user sees once the board has been reset, exchanged or taken over.
import slowlink { Agent, Cable, CableOptions, Host, Options }
import ../board/samples { counter }

fn attached(agent: Agent, seed: Int = 0, options: Options = Options {}) -> Host<Cable> {
  var host = Host(Cable(agent, CableOptions { seed }), options)
  host.attach()
  host
}

test "a write fails if the board was reset, and another host has used it" {
  var host = attached(Agent(counter()))
  _ = host.read(0, 12)
  host.link().agent = Agent(counter())
  var other = Host(copy host.link())
  other.attach()
  other.write_word(4096, 99)
  if each(false, true) { other.write_word(4100, 99) }
  host.link() = other.link()
  expect host.write_word(8192, 5) fails :not_attached
  host.attach()
  expect host.read_word(8192) == 0 and host.read_word(4096) == 99
}

test "a step fails if the cable was moved to another board" {
  var host = attached(Agent(counter())), other = attached(Agent(counter()), seed: 1)
  _ = host.run(30)
  _ = other.run(150)
  host.link().agent = other.link().agent
  expect host.step() fails :not_attached
  host.attach()
  expect host.register(:r0) == 50
}

test "a late copy of an attach doesn't join a board that has since been reset" {
  var host = Host(Cable(Agent(counter())))

  // The attach's report is late, so it's sent again, and that copy is later still.
  host.link().plan([:intact, :intact, :intact, :late, :late])
  host.attach()
  host.link().agent = Agent(counter())
  expect host.step() fails :not_attached
}
