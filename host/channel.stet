// Sends one request at a time until it's answered, and counts what that costs.
import ../wire/frames { Receiver, checksum_size, send_frame }
import ../wire/link { Link }
import ../wire/replies { Answer, decode_reply, max_reply_size }
import ../wire/requests { Request, RequestBuffer }

pub type Attempts = Int where it >= 1

// Every sending of a request is a round trip, so `resends` are included in `round_trips`.
pub data Traffic {
  round_trips: Int = 0,
  resends: Int = 0,
  bytes_sent: Int = 0,
  bytes_received: Int = 0,
}

// The traffic since an earlier reading, such as what one call cost.
pub fn Traffic.since(self, earlier: Traffic) -> Traffic {
  Traffic {
    round_trips: @round_trips - earlier.round_trips,
    resends: @resends - earlier.resends,
    bytes_sent: @bytes_sent - earlier.bytes_sent,
    bytes_received: @bytes_received - earlier.bytes_received,
  }
}

const inbox_size = max_reply_size + checksum_size

// A line that babbles never times out, so an attempt also ends after this many bytes. That leaves
// room for late copies of earlier replies.
const max_bytes_per_attempt = 16 * inbox_size

pub type Channel<L: Link> {
  pub link: L,
  pub readonly traffic: Traffic = Traffic {},
  pub readonly number: u64 = 0,
  attempts: Attempts,
  frame: List<u8> = [],
  times_sent: Int = 0,
  inbox: Receiver<inbox_size> = Receiver<inbox_size>(),
}

pub fn Channel.new(take link: L, attempts: Attempts) -> Channel<L> { Channel { link, attempts } }

// Returns none if every attempt goes unanswered.
pub fn Channel.ask(edit self, request: Request) -> Answer? fails L.Failure {
  var message = RequestBuffer(), frame = List<u8>()
  request.encode(edit message)
  send_frame(message.written(), piece => frame.extend(piece))
  (@number, @frame, @times_sent) = (request.number, frame, 0)
  @ask_again()
}

// Sends the last request's very same bytes. Its number tells the agent not to run it twice.
pub fn Channel.ask_again(edit self) -> Answer? fails L.Failure {
  for _ in 0..@attempts {
    @link.send(@frame)
    @traffic.round_trips += 1
    @traffic.resends += Int(@times_sent > 0)
    @traffic.bytes_sent += @frame.size
    @times_sent += 1
    if @wait_for_answer() is some(answer) { return answer }
  }

  none
}

fn Channel.wait_for_answer(edit self) -> Answer? fails L.Failure {
  number = @number
  var answer: Answer? = none, bytes_left = max_bytes_per_attempt
  while answer is none and bytes_left > 0 {
    decreases bytes_left

    bytes = @link.receive()
    if bytes.is_empty() { break }
    bytes_left -= bytes.size
    @traffic.bytes_received += bytes.size
    @inbox.receive(bytes, message => {
      reply = decode_reply(message) else return
      if reply.number == number and answer is none { answer = reply.answer }
    })
  }

  answer
}
