// Sends one request at a time until it's answered, and counts what that costs.
import ./outgoing { Outgoing }
import ../board/instructions { Registers }
import ../wire/frames { Frame, Receiver, Stamp, checksum_size, unnumbered }
import ../wire/link { Link }
import ../wire/replies { Notice, Report, decode_notice, decode_report, max_reply_size }
import ../wire/requests { Request, Retry, is_next, probe_number }

pub type Attempts = Int where it >= 1

// Every sending of a request is a round trip, so `resends` are included in `round_trips`.
pub data Traffic {
  round_trips: Int = 0,
  resends: Int = 0,
  bytes_sent: Int = 0,
  bytes_received: Int = 0,
}

// The traffic since an earlier reading, such as what one call cost.
pub fn Traffic.since(self, earlier: Traffic) -> Traffic {
  Traffic {
    round_trips: @round_trips - earlier.round_trips,
    resends: @resends - earlier.resends,
    bytes_sent: @bytes_sent - earlier.bytes_sent,
    bytes_received: @bytes_received - earlier.bytes_received,
  }
}

const inbox_size = max_reply_size + checksum_size

// A line that babbles never times out, so an attempt also ends after this many bytes. That leaves
// room for late copies of earlier replies.
const max_bytes_per_attempt = 16 * inbox_size

// This many sendings may bring a report before the board is known to be done. With two, a report
// that's lost once costs only one more round trip.
const max_queued_reports = 2

// `out_of_step` means that this board won't run the request, and has the number of its last one.
pub type Answer = report(Report) | out_of_step(u64)

// What's needed to recognize and read the answer to a request.
data Question {
  stamp: Stamp = unnumbered,
  previous: Stamp = unnumbered,  // This was the stamp of the last request's answer.
  is_attach: Bool = true,
  has_run: Bool = false,  // A receipt has said so.
  checksum: u32 = 0,      // This is the latest sending's.
  known: Registers = Registers {},
}

pub type Channel<L: Link> {
  pub link: L,
  pub readonly traffic: Traffic = Traffic {},
  attempts: Attempts,
  question: Question = Question {},
  pub readonly outgoing: Outgoing = Outgoing(),
  times_sent: Int = 0,
  inbox: Receiver<inbox_size> = Receiver<inbox_size>(),
}

pub fn Channel.new(take link: L, attempts: Attempts) -> Channel<L> { Channel { link, attempts } }

pub fn Channel.session(self) -> u32 { @question.stamp.session }

pub fn Channel.last_number(self) -> u64 { @question.stamp.number }

// `known` is the registers before the request. Returns none if every attempt goes unanswered.
pub fn Channel.ask(edit self, request: Request, known: Registers = Registers {}) -> Answer?
    fails L.Failure {
  @outgoing.set(request)
  (stamp, is_attach) = (Stamp(request.session, request.number), request.action is :attach)
  @question = Question { stamp, previous: @question.stamp, is_attach, known }
  @times_sent = 0

  // An attach may follow anything, but any other request follows one that was answered.
  @send_until_answered(starts_clean: not is_attach)
}

// Sends the last request again. A reply that's already on its way won't do, since the board may
// have been reset after sending it.
pub fn Channel.ask_again(edit self) -> Answer? fails L.Failure {
  @question.stamp.round +%= 1
  @send_until_answered(starts_clean: false)
}

fn Channel.send_until_answered(edit self, starts_clean: Bool) -> Answer? fails L.Failure {
  var news = @send_until_heard(starts_clean)
  if news is some(:receipt) {
    // The agent will now rewrite its report, so an earlier one would put the packers out of step.
    @question.stamp.round +%= 1
    @question.has_run = true
    news = @send_until_heard(starts_clean: false)
  }

  :answer(answer) = take (try news) else return none
  answer
}

fn Channel.send_until_heard(edit self, starts_clean: Bool) -> News? fails L.Failure {
  for attempt in 0..@attempts {
    // On a clean line, a frame needs no fresh start, and damage is a reason to resend at once.
    // Other attempts wait out the timeout, so that a burst of noise can't use them all up.
    is_line_clean = starts_clean and attempt == 0
    @send(is_line_clean)
    ends_on_damage = is_line_clean and attempt + 1 < @attempts
    if @wait_for_news(ends_on_damage) is some(news) { return news }
  }

  none
}

fn Channel.send(edit self, is_line_clean: Bool) fails L.Failure {
  sending = @outgoing.sending(@next_retry(), is_line_clean)
  @question.checksum = sending.checksum
  @link.send(sending.bytes)
  @traffic.round_trips += 1
  @traffic.resends += Int(@times_sent > 0)
  @traffic.bytes_sent += sending.bytes.size
  @times_sent += 1
}

// Returns none if the request's own frame will do. A silent board may just be busy, and will then
// answer all that has queued up. So until it's known to be done, later sendings ask for a receipt.
fn Channel.next_retry(self) -> Retry? {
  round = @question.stamp.round
  may_be_busy = not @question.is_attach and not @question.has_run
  wants_receipt = may_be_busy and @times_sent >= max_queued_reports
  if round == 0 and not wants_receipt { none } else { Retry { round, wants_receipt } }
}

fn Channel.wait_for_news(edit self, ends_on_damage: Bool) -> News? fails L.Failure {
  question = @question
  var news: News? = none, is_damaged = false, bytes_left = max_bytes_per_attempt
  while news is none and bytes_left > 0 and not (is_damaged and ends_on_damage) {
    decreases bytes_left

    bytes = @link.receive()
    if bytes.is_empty() { break }
    bytes_left -= bytes.size
    @traffic.bytes_received += bytes.size
    @inbox.receive(bytes, frame => match question.classify(frame) {
      :news(found) => if news is not some(:answer(_)) { news = found }
      :late_copy => {}
      :damage => is_damaged = true
    })
  }

  news
}

type News = answer(Answer) | receipt

// `damage` may have been to the request or to its reply.
type Arrival = news(News) | late_copy | damage

fn Question.classify(self, arrived: Frame?) -> Arrival {
  frame = arrived else return :damage
  if @stamp.number != probe_number and frame.is_from(:agent, @stamp) {
    if frame.message.is_empty() {
      return if @has_run { :late_copy } else { :news(:receipt) }
    }

    return :news(:answer(:report(decode_report(frame.message, @known) else return :damage)))
  }

  if frame.is_from(:agent, unnumbered) {
    notice = decode_notice(frame.message) else return :damage
    if @was_in_step(notice) or notice.checksum != @checksum { return :damage }
    return :news(:answer(:out_of_step(notice.last_number)))
  }

  if frame.is_from(:agent, @previous) { :late_copy } else { :damage }
}

// Whether the request is the next or the last one of the agent that sent the notice.
fn Question.was_in_step(self, notice: Notice) -> Bool {
  (is_same_session, last) = (notice.session == @stamp.session, notice.last_number)
  if is_next(@stamp.number, @is_attach, last) { return is_same_session or @is_attach }
  is_same_session and @stamp.number == last and last > 0
}
