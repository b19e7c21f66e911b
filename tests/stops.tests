// Watchpoints, step over and step out, as a user of the package sees them.
import slowlink { Cable, Host, Options, Problem, Stop, StopReason, assemble, ram_size }
import ./helpers { attached }
import ../board/samples { factorial, one_of_each, store_twice }
import ../board/watchpoints { hit_after, pair, watch }

const sample_register = ram_size
const leds_register = ram_size + 8

fn stop_after(executed: u32, reason: StopReason) -> Stop { Stop { reason, executed } }

const first_store = hit_after(2, 4, [1, 2], [pair(0, 7), pair(0, 0)])
const second_store = hit_after(1, 8, [2], [pair(0, 0)])

test "each kind of watchpoint stops a run just after the instruction that hits it" {
  var host = attached(store_twice)
  expect host.run(1000, [8], one_of_each) == first_store and host.register(:pc) == 8
  expect host.run(1000, [8], one_of_each) == second_store
  expect host.run(1000, [8], one_of_each) == hit_after(1, 12, [0], [pair(7, 7)])
  expect host.run(1000, [8], one_of_each) == stop_after(0, :halted) and host.register(:pc) == 16
}

test "bytes that keep their value, fetches and neighboring bytes aren't hits" {
  var host = attached(store_twice)
  missed = [watch(:change, 4097, 3), watch(:read, 0, 20), watch(:write, 4100), watch(:write, 4092)]
  expect host.run(1000, [], missed) == stop_after(4, :halted)
}

test "a watchpoint holds for one run only" {
  var host = attached(store_twice)
  expect host.run(1000, [], [watch(:write, 0, ram_size)]) == hit_after(2, 4, [0], [none])
  expect host.run(1000) == stop_after(2, :halted)
}

test "a run of one instruction has its watchpoints too" {
  var host = attached(store_twice)
  expect host.run(1, [], one_of_each) == stop_after(1, :stepped)
  expect host.run(1, [], one_of_each) == hit_after(1, 4, [1, 2], [pair(0, 7), pair(0, 0)])
}

test "a capture writes its bytes, and doesn't read the sample register" {
  var host = attached(assemble([
    :set_high(:r8, 16),
    :set(:r0, 4096),
    :store(:r0, :r8, 4),
    :load(:r1, :r8, 0),
    :halt,
  ]))
  watchpoints = [watch(:change, 4156), watch(:read, sample_register)]
  expect host.run(1000, [], watchpoints) == hit_after(3, 8, [0], [pair(0, 15)])
  expect host.read_word(4156) == 15
  expect host.run(1000, [], watchpoints) == hit_after(1, 12, [1], [none])
  expect host.register(:r1) == 16
}

test "a store that faults hits nothing" {
  var host = attached(assemble([:store(:r0, :sp, -2)]))
  expect host.run(1000, [], [watch(:write, ram_size - 1, 1)]) == stop_after(0, :bad_access)
}

test "what the host reads, writes and fetches ahead hits nothing" {
  var host = attached(assemble([:jump(0)]))
  everything = [
    watch(:read, 0, ram_size),
    watch(:write, 0, ram_size),
    watch(:change, 0, ram_size),
    watch(:read, sample_register),
  ]
  expect host.run(5, [], everything) == stop_after(5, :stepped)
  host.write_word(4096, 1 + host.read_word(sample_register))
  expect host.run(5, [], everything) == stop_after(5, :stepped)
}

test "a bad watchpoint, or a fifth, sends nothing" {
  var host = attached(store_twice)
  bad = each(
    watch(:write, 4096, 0),
    watch(:write, 1_048_575, 2),
    watch(:read, sample_register, 8),
    watch(:change, leds_register),
    watch(:read, sample_register, 1),
    watch(:read, leds_register + 4),
    watch(:read, 0xffff_ffff, 2),
    watch(:read, 0, (1 << 32) + 4),
  )
  expect host.run(1000, [], [one_of_each[0], bad]) fails :bad_address
  expect host.step_over(1000, [], [bad]) fails :bad_address
  expect host.step_out(0, [], [bad]) fails :bad_address
  expect host.run(1000, [], [one_of_each[0]; 5]) fails :too_many_watchpoints
  expect host.traffic().round_trips == 2
  expect host.run(1000, [], [one_of_each[0]; 4]) == hit_after(4, 12, [0, 1, 2, 3], [pair(7, 7); 4])
}

test "a bad address's message covers an empty watchpoint, and a change watchpoint on a device" {
  message = "{Problem.bad_address}"
  expect message.contains("all in RAM or one whole device register")
  expect message.contains("a watchpoint needs at least one")
  expect message.contains("change watchpoints take only RAM")
}

test "stepping over a call runs all of it" {
  var host = attached(factorial(12))
  expect host.step_over(1000, [8]) == stop_after(1, :finished)
  expect host.step_over(1000, [8]) == stop_after(89, :finished)
  expect host.register(:pc) == 8 and host.register(:r1) == 479_001_600
  expect host.step_over(1000, [8]) == stop_after(0, :halted)
  expect host.traffic().round_trips == 2 + 3
}

test "stepping over a recursive call stops in the call that made it" {
  var host = attached(factorial(12))
  expect host.run(1000, [32]).reason == :breakpoint
  expect host.step_over(1000) == stop_after(82, :finished) and host.register(:pc) == 36
  expect host.register(:r1) == 39_916_800 and host.register(:fp) == 1_048_568
}

test "stepping out of no call runs to the halt" {
  var host = attached(factorial(12))
  expect host.step_out(1000) == stop_after(90, :halted) and host.traffic().round_trips == 2 + 1
}

test "a step that's stopped early leaves nothing pending" {
  var host = attached(factorial(12))
  _ = host.step()
  expect host.step_over(1000, [24]) == stop_after(52, :breakpoint)
  expect host.step_out(1000) == stop_after(1, :finished) and host.register(:pc) == 36
  expect host.step_out(2) == stop_after(2, :stepped) and host.register(:pc) == 44
  expect host.step_out(1) == stop_after(1, :finished) and host.register(:pc) == 36
  expect host.step_out(1000, [], [watch(:read, 1_048_452)]) == hit_after(3, 44, [0], [pair(36, 36)])
  expect host.register(:pc) == 36 and host.register(:r1) == 2
  expect host.run(1000).reason == :halted
}

test "a write after 100,000 instructions is found in one round trip" {
  var host = attached(assemble([
    :set(:r1, 25_000),
    :add_number(:r0, :r0, 1),
    :store(:r0, :r2, 4096),
    :load(:r3, :r2, 8192),
    :jump_if_less(:r0, :r1, -3),
    :store(:r0, :r2, 8192),
    :halt,
  ]))
  expect host.run(1_000_000, [], [watch(:write, 8192)])
    == hit_after(100_002, 20, [0], [pair(0, 25_000)])
  expect host.traffic().round_trips == 2 + 1
  expect host.read_word(8192) == 25_000
}

test "recovering gives the whole stop" {
  var host = attached(store_twice, Options { attempts: 1 })
  host.link().plan(if each(true, false) { [:intact, :lost] } else { [:lost] })
  expect host.run(1000, [8], one_of_each) fails :no_answer
  expect host.recover() == :stopped(first_store) and host.register(:pc) == 8
  expect host.run(1000, [8], one_of_each) == second_store
}

test "stops with no hit keep their size on the cable" {
  var host = attached(factorial(12), Options { lookahead: 0 })
  start = host.traffic()
  expect host.step().reason == :stepped
  expect host.run(1000, [32], one_of_each).reason == :breakpoint
  expect host.step_over(1000, [], one_of_each).reason == :finished
  expect host.step_out(1000, [], one_of_each).reason == :finished
  expect host.run(1000, [], one_of_each).reason == :halted
  cost = host.traffic().since(start)
  expect cost.bytes_sent == 77 and cost.bytes_received == 68
}

// Reads the next instruction, and each frame's record.
fn look_around(edit host: Host<Cable>) {
  _ = host.read_word(host.register(:pc))
  var record = host.register(:fp)
  while record != 0 { record = host.read_word(record) }
}

test "looking around takes as few round trips as after a run to the same place" {
  options = Options { lookahead: each(0, 256) }
  var host = attached(factorial(100), options), runner = attached(factorial(100), options)
  for turn in 0..30 {
    stop = match turn % 3 {
      0 => host.run(1000, [], [watch(:change, ram_size - 600), watch(:read, 0, ram_size)])
      1 => host.step_over(1000)
      else => host.step_out(1000)
    }

    _ = runner.run(stop.executed)
    look_around(edit host)
    look_around(edit runner)
    expect host.traffic().round_trips == runner.traffic().round_trips
  }
}
