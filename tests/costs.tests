// Pins what calls cost on a faultless cable, so that a change to the protocol can't add to it.
import slowlink { Agent, Cable, CableOptions, Host }
import ../board/samples { sampler }

// This has a line for each call: its turn and name, its round trips, and its bytes out and back.
const pinned: [u8] = embed "costs.txt"

type Call = step | run | read | write

fn Call.make(self, edit host: Host<Cable>, turn: Size) {
  match self {
    :step => _ = host.step()
    :run => _ = host.run(u32(turn))
    :read => _ = host.read(4096, turn)
    :write => host.write(8192, List.filled_by(turn, i => u8((i * i + turn) % 251)))
  }
}

test "each call keeps its cost, whatever the cable's seed" {
  var host = Host(Cable(Agent(sampler()), CableOptions { seed: each(0, 1, -1, 1 << 40) }))
  host.attach()
  start = host.traffic()
  for turn, line in pinned.utf8_lossy().lines() {
    (call, before) = (Call.all[turn % Call.all.size], host.traffic())
    call.make(edit host, turn)
    cost = host.traffic().since(before)
    expect "{turn} {call.name} {cost.round_trips} {cost.bytes_sent} {cost.bytes_received}" == line
  }

  total = host.traffic().since(start)
  expect total.round_trips == 599 and total.resends == 0
  expect total.bytes_sent + total.bytes_received == 57_381
}
