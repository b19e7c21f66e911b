// Guessing mustn't keep a user from an answer that the line could carry.
import random
import slowlink { Agent, Cable, Host, Link, Machine, Outcome, Register }
import ../board/samples { table_filler }

// `flips` damages one byte in 200.
type Fault = nothing | flips(random.Rng)

fn Fault.applied(edit self, take bytes: List<u8>) -> List<u8> {
  match edit self {
    :nothing => {}
    :flips(rng) => for edit byte in bytes {
      if rng.below(200) == 0 { byte ^= u8(1) << rng.below(8) }
    }
  }

  bytes
}

type BadLine { cable: Cable, fault: Fault = :nothing }

BadLine is Link {
  fn send(edit self, bytes: [u8]) { @cable.send(@fault.applied(bytes)) }

  fn receive(edit self) -> List<u8> { @fault.applied(@cable.receive()) }

  fn nonce(edit self) -> u32 { @cable.nonce() }
}

fn recovered(edit host: Host<BadLine>) -> Outcome {
  for _ in 0..20 {
    outcome = host.recover() catch :no_answer { continue }
    return outcome else panic("a request was unanswered")
  }

  panic("the outcome never got through")
}

fn check_run(edit host: Host<BadLine>, edit plain: Machine, limit: u32) {
  outcome = Outcome.stopped(host.run(limit)) catch :no_answer { recovered(edit host) }
  expect outcome == :stopped(plain.run(limit))
  for register in Register.all {
    expect host.register(register) == plain.registers.get(register)
  }
}

fn check_read(edit host: Host<BadLine>, plain: Machine, address: Int) {
  bytes = host.read(u32(address), 64) catch :no_answer {
    expect recovered(edit host) == :done
    host.read(u32(address), 64)
  }

  expect bytes == plain.ram.bytes[address..address + 64]
}

fn check_table(edit host: Host<BadLine>, plain: Machine) {
  for address in 4096..6144 by 64 { check_read(edit host, plain, address) }
}

test "a run's stop gets through a line that damages one byte in 200" {
  set_time_limit(120s)
  var plain = Machine(table_filler(2048))
  var host = Host(BadLine { cable: Cable(Agent(table_filler(2048))) })
  host.attach()
  check_run(edit host, edit plain, 10_000_000)
  check_table(edit host, plain)

  before = host.traffic()
  host.link().fault = :flips(random.new(each(0..20)))
  check_run(edit host, edit plain, 10_000_000)
  expect host.traffic().since(before).bytes_received <= 30_000
  check_table(edit host, plain)
}
