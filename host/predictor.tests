import ./host { Host, Options }
import ../board/instructions { Instruction, Register, assemble }
import ../board/samples { base_case, count_address, factorial, sampler }
import ../tests/helpers { attached, round_trips }
import ../wire/cable { Cable }

// Follows the frame records with ordinary reads, as a debugger would, and returns their number.
fn walk_stack(edit host: Host<Cable>) -> Int {
  var record = host.register(:fp), depth = 0
  while record != 0 {
    _ = host.read_word(record + 4)
    record = host.read_word(record)
    depth += 1
  }

  depth
}

test "a step and a walk of the stack take one round trip between them" {
  var host = attached(factorial(40))
  while host.step().reason == :stepped {
    expect round_trips(edit host, (edit h) => { _ = walk_stack(edit h) }) == 0
  }

  expect host.traffic().round_trips == 2 + 286 + 1
}

// The round trips for walking 1,212 bytes of stack, after a long run.
fn cost_of_deep_walk(lookahead: Lookahead) -> Int {
  var host = attached(factorial(100), Options { lookahead })
  _ = host.run(10_000, [base_case])
  round_trips(edit host, (edit h) => { expect walk_stack(edit h) == 101 })
}

test cost_of_deep_walk {
  0    => 19
  256  => 4
  2048 => 1
}

test "after a run that the mirror couldn't follow, what's read comes with the next stop alone" {
  var host = attached(sampler())
  _ = host.read_word(count_address)
  _ = host.run(4)
  _ = host.read_word(count_address)
  _ = host.run(4)
  expect round_trips(edit host, (edit h) => { expect h.read_word(count_address) == 1 }) == 0
  _ = host.run(4)
  _ = host.run(4)
  expect round_trips(edit host, (edit h) => { expect h.read_word(count_address) == 3 }) == 1
}

test "one miss fetches all that was read at the last stop" {
  var host =
    attached(assemble([:load(:r0, :sp, 0), :store(:r0, :r1, 1000), :store(:r0, :r1, 2000)]))
  _ = host.read_many([(1000, 4), (2000, 4)])
  _ = host.run(3)
  expect round_trips(edit host, (edit h) => { _ = (h.read_word(1000), h.read_word(2000)) }) == 1
}

test "a distant caller's frame is found through the chain" {
  large_frame = [Instruction.add_number(:sp, :sp, -5000), :call(1)].list()
  var host = attached(assemble(large_frame.repeat(3) + [Instruction.jump(0)]))
  _ = host.run(6)
  for _ in 0..3 { _ = host.step() }
  expect round_trips(edit host, (edit h) => { expect walk_stack(edit h) == 3 }) == 0
}

test "no guess reaches a device, wherever the registers point" {
  address = each(u32(0), ram_size - 8, ram_size - 1, ram_size, ram_size + 4, u32.max_value())
  var host = attached(assemble([:jump(0)]), Options { lookahead: each(256, 2048) })

  // This frame record says that its caller's is the sensor.
  host.write_word(ram_size - 8, ram_size)
  for register in [each(Register.sp, :fp, :pc), :fp] { host.set_register(register, address) }
  _ = host.step()
  _ = host.read(ram_size - 200, 200)
  expect host.read_word(ram_size) == 0
  _ = host.step()
  expect host.link().agent.machine().devices.next_sample == 1
}
