// Finds what overwrote a variable. README.md has the same example.
import slowlink { Agent, Cable, Host, Watchpoint, assemble }

// This keeps 42 at 4136, and then clears ten words from 4096, but goes one too far.
const program = assemble([
  :set(:r0, 42),
  :set(:r1, 4136),
  :store(:r0, :r1, 0),
  :set(:r2, 4092),
  :add_number(:r2, :r2, 4),
  :store(:r3, :r2, 0),
  :jump_if_less(:r2, :r1, -2),
  :halt,
])

fn print_changes(edit host: Host<Cable>) {
  variable = Watchpoint { address: 4136, size: 4, kind: :change }
  while host.run(1_000_000, watchpoints: [variable]).hit is some(hit) {
    values = hit.values[0] else panic("a word of RAM that's hit has values")
    Console.print("Instruction at {hit.instruction}: was {values.before}, now {values.after}")
  }
}

fn main() {
  var host = Host(Cable(Agent(program)))
  host.attach()
  print_changes(edit host)
}
