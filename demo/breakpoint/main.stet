// README.md's first example. It stops a program at a breakpoint, looks around, and steps.
import slowlink { Agent, Cable, Host, assemble }

// This counts in r0, and stores each count at address 4096. An instruction takes four bytes.
const program = assemble([:add_number(:r0, :r0, 1), :store(:r0, :r1, 4096), :jump(-2)])

fn main() {
  var host = Host(Cable(Agent(program)))  // This is a simulated cable, at 9,600 baud.
  host.attach()

  // Each run stops just before the jump, which is at address 8.
  for _ in 0..3 {
    stop = host.run(1000, breakpoints: [8])
    Console.print("Stopped after {stop.executed} instructions, at count {host.read_word(4096)}")
  }

  _ = host.step()
  Console.print("After a step, pc is {host.register(:pc)}")
  Console.print("That took {host.traffic().round_trips} round trips")
}
