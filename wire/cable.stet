// A simulated serial cable with a board on its far end. It adds up the time that a real one would
// take, and never waits. The board itself is taken to be instant.
import random
import ./link { Link }
import ../agent/agent { Agent }

// What happens to one transmission, which is all that one side sends at once. One that's late holds
// up those behind it, until the host has timed out.
pub type Mishap = intact | lost | damaged | repeated | late

pub type Baud = Int where it > 0
pub type Percent = Int where 0 <= it <= 100

pub data CableOptions {
  baud: Baud = 9600,
  latency: Duration = 8ms,  // This is in each direction.
  timeout: Duration = 200ms,
  mishap_percent: Percent = 0,
  seed: Int = 0,  // This picks the nonces too, so cables that may meet one board need their own.
}

// A byte has a start bit and a stop bit.
const bits_per_byte = 10

type Transmission { bytes: List<u8>, is_late: Bool }

pub type Cable {
  pub agent: Agent,
  pub is_plugged_in: Bool = true,
  pub readonly elapsed: Duration = 0s,
  options: CableOptions,
  rng: random.Rng,
  next_nonce: u32,
  planned: Deque<Mishap> = Deque(),
  to_board: Deque<Transmission> = Deque(),
  to_host: Deque<Transmission> = Deque(),
}

pub fn Cable.new(take agent: Agent, options: CableOptions = CableOptions {}) -> Cable {
  // Multiplying by the golden ratio starts each seed's nonces far from those of the seeds near it.
  next_nonce = u32((u64.wrap(options.seed) *% 0x9e37_79b9_7f4a_7c15) >> 32)
  Cable { agent, options, rng: random.new(options.seed), next_nonce }
}

// Says what happens to the next few transmissions, in either direction, in place of chance.
pub fn Cable.plan(edit self, mishaps: [Mishap]) {
  for mishap in mishaps { @planned.push_back(mishap) }
}

pub Cable is Link {
  fn send(edit self, bytes: [u8]) {
    @elapsed += @time_to_carry(bytes)
    for transmission in take @carry(copy bytes) { @to_board.push_back(transmission) }
  }

  fn receive(edit self) -> List<u8> {
    for _ in 0..@to_board.size {
      request = next_arrival(edit @to_board) else break
      var reply = List<u8>()
      @agent.receive(request, piece => reply.extend(piece))
      for transmission in take @carry(reply) { @to_host.push_back(transmission) }
    }

    bytes = next_arrival(edit @to_host) else []
    @elapsed += if bytes.is_empty() { @options.timeout } else { @time_to_carry(bytes) }
    bytes
  }

  // Counting is enough, since the count lasts as long as whatever is on the cable.
  fn nonce(edit self) -> u32 { replace(edit @next_nonce, @next_nonce +% 1) }
}

fn Cable.time_to_carry(self, bytes: [u8]) -> Duration {
  @options.latency + 1s * bits_per_byte * bytes.size / @options.baud
}

// Returns what will reach the other end.
fn Cable.carry(edit self, take bytes: List<u8>) -> List<Transmission> {
  if bytes.is_empty() or not @is_plugged_in { return [] }
  var sent = Transmission { bytes, is_late: false }
  match @next_mishap() {
    :intact => {}
    :lost => return []
    :damaged => sent.bytes[@rng.below(sent.bytes.size)] ^= u8(1) << @rng.below(8)
    :repeated => return [sent, sent]
    :late => sent.is_late = true
  }

  [sent]
}

fn Cable.next_mishap(edit self) -> Mishap {
  if @planned.pop_front() is some(mishap) { return mishap }
  if @rng.below(100) >= @options.mishap_percent { return :intact }
  Mishap.all[1 + @rng.below(Mishap.all.size - 1)]
}

// A late transmission is missed once, and arrives the next time.
fn next_arrival(edit line: Deque<Transmission>) -> List<u8>? {
  edit first = try line.first()
  if replace(edit first.is_late, false) { return none }
  (try line.pop_front()).bytes
}
