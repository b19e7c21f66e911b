// What it costs to wait for a board that's busy with a long run.
import slowlink { Agent, Host, Link, Machine, Options, Outcome, Stop }
import ./helpers { attach_until_answered, recovered }
import ../board/samples { sample_logger, table_filler }

// A line that loses nothing. While the board is busy, each wait times out and what's sent queues
// up.
type BusyLine { agent: Agent, chunk_size: Size, busy_for: Size = 0, queue: List<u8> = [] }

BusyLine is Link {
  fn send(edit self, bytes: [u8]) { @queue.extend(bytes) }

  fn receive(edit self) -> List<u8> {
    if @busy_for > 0 {
      @busy_for -= 1
      return []
    }

    var replies = List<u8>()
    queue = replace(edit @queue, [])
    for chunk in queue.chunks(@chunk_size) { @agent.receive(chunk, piece => replies.extend(piece)) }
    replies
  }

  fn nonce(edit self) -> u32 { 1 }
}

const whole_queue = 1 << 30

fn run_to_end(edit host: Host<BusyLine>, limit: u32) -> Outcome {
  Outcome.stopped(host.run(limit)) catch :no_answer { recovered(edit host) }
}

test "the step after a long run isn't held up by copies of the run's report" {
  set_time_limit(120s)
  (timeouts, most_bytes) = each((200, 8500), (3000, 65_000))
  var host = Host(BusyLine { agent: Agent(table_filler(1024)), chunk_size: each(whole_queue, 1) })
  host.attach()
  _ = host.read(0, 36)
  _ = host.run(10_000_000)
  _ = host.read(4096, 1024)

  before = host.traffic()
  host.link().busy_for = timeouts
  expect run_to_end(edit host, 10_000_000)
    == :stopped(Stop { reason: :stepped, executed: 10_000_000 })
  expect host.step().executed == 1
  expect host.traffic().since(before).bytes_received <= most_bytes

  var plain = Machine(table_filler(1024))
  _ = plain.run(20_000_001)
  expect host.link().agent.machine().registers == plain.registers
}

type Wait = run | read | attach

// The bytes that come back for a call that keeps the board busy, and for the step after it.
fn bytes_back(wait: Wait, options: Options, chunk_size: Size, timeouts: Size) -> Int {
  var host = Host(BusyLine { agent: Agent(sample_logger), chunk_size }, options)
  host.attach()
  _ = host.run(3000)
  _ = host.read(4096, 1024)

  before = host.traffic()
  host.link().busy_for = timeouts
  match wait {
    :run =>
      expect run_to_end(edit host, 3000) == :stopped(Stop { reason: :stepped, executed: 3000 })
    :read => _ = host.read(5120, 1024) catch :no_answer { expect recovered(edit host) == :done }
    :attach => attach_until_answered(edit host)
  }

  _ = host.step()
  expect host.register(:r2) == host.link().agent.machine().registers.get(:r2)
  host.traffic().since(before).bytes_received
}

test "beyond four copies of any answer, a timeout adds at most 20 bytes" (
  wait: Wait,
  timeouts: u8,
  extra_attempts: u8,
  extra_chunk: u16,
) {
  (options, chunk_size) = (Options { attempts: 1 + Int(extra_attempts) }, 1 + Int(extra_chunk))
  expect bytes_back(wait, options, chunk_size, timeouts)
    <= 4 * bytes_back(wait, options, chunk_size, 0) + 20 * Int(timeouts)
}
