// Times the package's own work at the board's full size, and says what the cable would add.
import slowlink { Agent, Cable, CableOptions, Host, Problem, Watchpoint, assemble, ram_size }

fn measure(title: Str, edit host: Host<Cable>, work: fn(edit Host<Cable>) fails Problem) {
  (traffic, elapsed, start) = (host.traffic(), host.link().elapsed, Clock.monotonic())
  work(edit host)
  time = Clock.monotonic() - start
  cost = host.traffic().since(traffic)
  bytes = cost.bytes_sent + cost.bytes_received
  Console.print("{title}: {time}")
  Console.print(
    "  {cost.round_trips} round trips, {bytes} bytes, {host.link().elapsed - elapsed} of cable"
  )
}

fn main() {
  program = assemble([:call(2), :jump(-1), :add_number(:r0, :r0, 1), :push(:r0), :leave])
  var host = Host(Cable(Agent(program), CableOptions { baud: 115_200 }))
  host.attach()
  pattern = List.filled_by(ram_size - program.size, i => u8(i % 251))
  measure("Read all of RAM, blank", edit host, (edit h) => { _ = h.read(0, ram_size) })
  measure("Write all of RAM", edit host, (edit h) => h.write(u32(program.size), pattern))

  // The old host would remember all that it wrote.
  host = Host(copy host.link())
  host.attach()
  measure("Read all of RAM", edit host, (edit h) => { _ = h.read(0, ram_size) })
  measure("Read each word from the mirror", edit host, (edit h) => {
    for address in 0..ram_size by 4 { _ = h.read_word(u32(address)) }
  })

  measure("Step 100,000 times", edit host, (edit h) => {
    for _ in 0..100_000 { _ = h.step() }
  })

  measure("The longest run", edit host, (edit h) => {
    Console.print("{h.run(u32.max_value(), [0x100, 0x204]).executed} instructions ran.")
  })

  // The program keeps writing the last of these, but never changes it.
  watchpoints = [
    Watchpoint { address: 0, size: 4096, kind: :read },
    Watchpoint { address: 0, size: 4096, kind: :write },
    Watchpoint { address: 0, size: ram_size - 64, kind: :change },
    Watchpoint { address: ram_size - 8, size: 8, kind: :change },
  ]
  measure("The longest run, with four watchpoints", edit host, (edit h) => {
    Console.print(
      "{h.run(u32.max_value(), [0x100, 0x204], watchpoints).executed} instructions ran."
    )
  })
}
