// Guessing mustn't keep a user from an answer that the line could carry.
import random
import slowlink { Agent, Cable, Host, Link, Lookahead, Machine, Options, ram_size }
import ./helpers { check_run, recovered }
import ../board/samples { sample_logger, table_filler }

// This has room for one page, or for a stop.
const longest_intact = 90

// `flips` damages one byte in 200. The other two spoil every transmission that's too long.
type Fault = nothing | flips(random.Rng) | loses_long | cuts_long

fn Fault.applied(edit self, take bytes: List<u8>) -> List<u8> {
  match edit self {
    :nothing => {}
    :loses_long => if bytes.size > longest_intact { bytes.clear() }
    :cuts_long => if bytes.size > longest_intact { bytes.remove_range(0, longest_intact / 2) }
    :flips(rng) => for edit byte in bytes {
      if rng.below(200) == 0 { byte ^= u8(1) << rng.below(8) }
    }
  }

  bytes
}

type BadLine { cable: Cable, fault: Fault = :nothing }

BadLine is Link {
  fn send(edit self, bytes: [u8]) { @cable.send(@fault.applied(bytes)) }

  fn receive(edit self) -> List<u8> { @fault.applied(@cable.receive()) }

  fn nonce(edit self) -> u32 { @cable.nonce() }
}

// An outcome has to get through within this many recoveries.
const max_recoveries = 20

fn check_read(edit host: Host<BadLine>, plain: Machine, address: Int) {
  bytes = host.read(u32(address), 64) catch :no_answer {
    expect recovered(edit host, max_recoveries) == :done
    host.read(u32(address), 64)
  }

  expect bytes == plain.ram.bytes[address..address + 64]
}

fn check_table(edit host: Host<BadLine>, plain: Machine) {
  for address in 4096..6144 by 64 { check_read(edit host, plain, address) }
}

test "a run's stop gets through a line that damages one byte in 200" {
  set_time_limit(120s)
  var plain = Machine(table_filler(2048))
  var host = Host(BadLine { cable: Cable(Agent(table_filler(2048))) })
  host.attach()
  check_run(edit host, edit plain, 10_000_000, max_recoveries: max_recoveries)
  check_table(edit host, plain)

  before = host.traffic()
  host.link().fault = :flips(random.new(each(0..20)))
  check_run(edit host, edit plain, 10_000_000, max_recoveries: max_recoveries)
  expect host.traffic().since(before).bytes_received <= 30_000
  check_table(edit host, plain)
}

test "runs and small reads get through a line that can carry nothing more" (
  seed: Int,
  lookahead: Lookahead,
) {
  // The scattered pages make for long lists of guesses, and long surveys.
  var rng = random.new(seed), image = copy sample_logger
  image.grow_to(ram_size, 0)
  scattered = List.filled_by(40, i => ram_size - 64 - 20_480 * i)
  for address in scattered { image[address..address + 64].copy_from(rng.bytes(64)) }

  options = Options { attempts: [1, 2, 3, 8][rng.below(4)], lookahead }
  var plain = Machine(image), host = Host(BadLine { cable: Cable(Agent(image)) }, options)
  host.attach()
  for _ in 0..8 {
    host.link().fault = [Fault.nothing, :loses_long, :cuts_long][rng.below(3)]
    if rng.below(4) == 0 { host.attach() }
    check_run(edit host, edit plain, u32(rng.below(5000)), max_recoveries: max_recoveries)
    if rng.below(2) == 0 { check_table(edit host, plain) }
    for address in scattered.first_items(rng.below(41)) { check_read(edit host, plain, address) }
  }
}
