// A hit's old and new values, as a user of the package sees them.
import slowlink { Cable, Device, Host, Options, Stop, Values, assemble, ram_size }
import ./helpers { attached }
import ../board/samples { count_address, factorial, one_of_each, sampler, store_twice }
import ../board/watchpoints { hit_after, pair, watch }

fn values_at(stop: Stop) -> List<Values?> { (stop.hit else return []).values.list() }

test "each watchpoint that's hit has its values, and a stop that's kept keeps them" {
  var host = attached(store_twice)
  first = host.run(1000, [], one_of_each)
  expect values_at(first) == [none, pair(0, 7), pair(0, 0), none]
  expect values_at(host.run(1000, [], one_of_each)) == [none, none, pair(0, 0), none]
  expect values_at(host.run(1000, [], one_of_each)) == [pair(7, 7), none, none, none]
  expect host.run(1000, [], one_of_each) == Stop { reason: :halted, executed: 0 }
  expect values_at(first)[1] == pair(0, 7)
  expect host.traffic().round_trips == 2 + 4
}

test "the old value is from just before the instruction, and not from when the run began" {
  var host = attached(store_twice)
  expect host.run(1000, [], [watch(:read, 4096)]) == hit_after(4, 12, [0], [pair(7, 7)])
}

const partly_stored = [
  watch(:write, 4096, 5),
  watch(:write, 4097, 2),
  watch(:change, 4095, 3),
  watch(:write, 4099, 4),
]

const partly_stored_stop = hit_after(
  2,
  4,
  [0, 1, 2, 3],
  [none, pair(0x2233, 0), pair(0x33_4400, 0x700), pair(0xbbcc_dd11, 0xbbcc_dd00)],
)

fn with_two_words(options: Options = Options {}) -> Host<Cable> {
  var host = attached(store_twice, options)
  host.write_word(4096, 0x1122_3344)
  host.write_word(4100, 0xaabb_ccdd)
  host
}

test "a value has all of its watchpoint's bytes, unless there are more than four" {
  var host = with_two_words()
  expect host.run(1000, [], partly_stored) == partly_stored_stop
}

test "recovering gives the same values, in its one round trip" {
  var host = with_two_words(Options { attempts: 1 })
  start = host.traffic()
  host.link().plan(if each(true, false) { [:intact, :lost] } else { [:lost] })
  expect host.run(1000, [], partly_stored) fails :no_answer
  expect host.recover() == :stopped(partly_stored_stop)
  expect host.traffic().since(start).round_trips == 2
}

test "a capture gives values, even to a watchpoint that runs past its end" {
  var host = attached(assemble([:set_high(:r8, 16), :set(:r0, 4096), :store(:r0, :r8, 4), :halt]))
  host.write(4156, [u8(0xff); 8])
  expect host.run(1000, [], [watch(:write, 4100), watch(:change, 4158)])
    == hit_after(3, 8, [0, 1], [pair(0, 1), pair(0xffff_ffff, 0xffff_0000)])
}

test "stepping over and out give values, in one round trip each" {
  var host = attached(factorial(12))
  _ = host.step()
  expect host.step_over(1000, [], [watch(:write, ram_size - 4)])
    == hit_after(1, 4, [0], [pair(0, 8)])
  expect host.step_out(1000, [], [watch(:read, ram_size - 4)])
    == hit_after(88, 44, [0], [pair(8, 8)])
  expect host.traffic().round_trips == 2 + 3
}

test "a watchpoint on a device register hits, but has no values" {
  (device, is_load) = (each(Device.all), each(true, false))
  offset = i16(device.address - ram_size)
  var host = attached(assemble([
    :set_high(:r8, 16),
    if is_load { :load(:r0, :r8, offset) } else { :store(:r0, :r8, offset) },
  ]))
  watchpoint = watch(if is_load { :read } else { :write }, device.address)
  expect host.run(1000, [], [watchpoint]) == hit_after(2, 4, [0], [none])
}

test "watching the sample register uses up no samples" {
  var host = attached(sampler())
  watchpoints = [watch(:read, Device.sample.address), watch(:write, count_address)]
  host.write_word(count_address, 99)
  for stored in [pair(99, 0), pair(0, 1), pair(1, 2)] {
    expect host.run(1000, [], watchpoints).hit?.instruction == 4
    expect host.run(1000, [], watchpoints) == hit_after(1, 8, [1], [stored])
  }

  expect host.read_word(u32(Device.sample.address)) == 3
}
