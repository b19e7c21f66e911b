// Finds what overwrote a variable. README.md has the same example.
import slowlink { Agent, Cable, Host, Watchpoint, assemble }

fn main() {
  // This keeps 42 at 4136, and then clears ten words from 4096, but goes one too far.
  program = assemble([
    :set(:r0, 42),
    :set(:r1, 4136),
    :store(:r0, :r1, 0),
    :set(:r2, 4092),
    :add_number(:r2, :r2, 4),
    :store(:r3, :r2, 0),
    :jump_if_less(:r2, :r1, -2),
    :halt,
  ])
  var host = Host(Cable(Agent(program)))
  host.attach()

  variable = Watchpoint { address: 4136, size: 4, kind: :change }
  while host.run(1_000_000, watchpoints: [variable]).hit is some(hit) {
    Console.print("The instruction at {hit.instruction} made it {host.read_word(4136)}")
  }
}
