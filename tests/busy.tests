// What it costs to wait for a board that's busy with a long run.
import slowlink { Agent, Host, Link, Machine, Outcome, Stop }
import ../board/samples { table_filler }

// A line that loses nothing. While the board is busy, each wait times out and what's sent queues
// up.
type BusyLine { agent: Agent, chunk_size: Size, busy_for: Size = 0, queue: List<u8> = [] }

BusyLine is Link {
  fn send(edit self, bytes: [u8]) { @queue.extend(bytes) }

  fn receive(edit self) -> List<u8> {
    if @busy_for > 0 {
      @busy_for -= 1
      return []
    }

    var replies = List<u8>()
    queue = replace(edit @queue, [])
    for chunk in queue.chunks(@chunk_size) { @agent.receive(chunk, piece => replies.extend(piece)) }
    replies
  }

  fn nonce(edit self) -> u32 { 1 }
}

const whole_queue = 1 << 30

// Runs, and recovers until it has the outcome.
fn run_to_end(edit host: Host<BusyLine>, limit: u32) -> Outcome? {
  var outcome: Outcome? = none
  { outcome = :stopped(host.run(limit)) } catch :no_answer {}
  while outcome is none {
    outcome = host.recover() catch :no_answer { continue }
  }

  outcome
}

test "the step after a long run isn't held up by copies of the run's report" {
  set_time_limit(120s)
  (timeouts, most_bytes) = each((200, 8500), (3000, 65_000))
  var host = Host(BusyLine { agent: Agent(table_filler(1024)), chunk_size: each(whole_queue, 1) })
  host.attach()
  _ = host.read(0, 36)
  _ = host.run(10_000_000)
  _ = host.read(4096, 1024)

  before = host.traffic()
  host.link().busy_for = timeouts
  expect run_to_end(edit host, 10_000_000)
    == :stopped(Stop { reason: :stepped, executed: 10_000_000 })
  expect host.step().executed == 1
  expect host.traffic().since(before).bytes_received <= most_bytes

  var plain = Machine(table_filler(1024))
  _ = plain.run(20_000_001)
  expect host.link().agent.machine().registers == plain.registers
}
