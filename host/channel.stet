// Sends one request at a time until it's answered, and counts what that costs.
import ./outgoing { Form, Outgoing }
import ../board/instructions { Registers }
import ../wire/frames { Frame, Receiver, Stamp, checksum_size, unnumbered }
import ../wire/link { Link }
import ../wire/replies { Notice, Report, decode_notice, decode_report, max_reply_size }
import ../wire/requests { Request, Retry, is_next, probe_number }

pub type Attempts = Int where it >= 1

// Every sending of a request is a round trip, so `resends` are included in `round_trips`.
pub data Traffic {
  round_trips: Int = 0,
  resends: Int = 0,
  bytes_sent: Int = 0,
  bytes_received: Int = 0,
}

// The traffic since an earlier reading, such as what one call cost.
pub fn Traffic.since(self, earlier: Traffic) -> Traffic {
  Traffic {
    round_trips: @round_trips - earlier.round_trips,
    resends: @resends - earlier.resends,
    bytes_sent: @bytes_sent - earlier.bytes_sent,
    bytes_received: @bytes_received - earlier.bytes_received,
  }
}

const inbox_size = max_reply_size + checksum_size

// A line that babbles never times out, so an attempt also ends after this many bytes. That leaves
// room for late copies of earlier replies.
const max_bytes_per_attempt = 16 * inbox_size

// `rejected` means that this board won't run the request, and has the number of its last one.
pub type Answer = report(Report) | rejected(u64)

// How far a request has got. It's `sent_again` from its second sending on, until a receipt says
// that it `has_run`.
type Stage = unsent | sent_once | sent_again | has_run

table stage_after_sending(stage: Stage) -> Stage {
  :unsent                   => :sent_once
  :sent_once or :sent_again => :sent_again
  :has_run                  => :has_run
}

// What's sent next. The round is 0 until there's a recovery or a receipt.
table next_form(stage: Stage, is_attach: Bool, round: u32) -> Form {
  // An attach may follow anything, but any other request follows one that was answered.
  :unsent     | false | 0 => :first

  // A silent board may just be busy, and will then answer all that has queued up. So only two
  // sendings ask it for the report. With two, one that's lost costs only one more round trip.
  :sent_again | false | _ => :retry(Retry { round, wants_receipt: true })

  // The rest ask for the report. Only a retry can carry a round other than 0.
  _           | _     | 0 => :plain
  _           | _     | _ => :retry(Retry { round, wants_receipt: false })
}

// What's needed to ask a request again, and to recognize and read its answer.
data Question {
  stamp: Stamp = unnumbered,
  previous: Stamp = unnumbered,  // This was the stamp of the last request's answer.
  is_attach: Bool = true,
  stage: Stage = :unsent,
  checksum: u32 = 0,  // This is the latest sending's.
  known: Registers = Registers {},
}

// After this, no reply that's already on its way is taken as the answer.
fn Question.start_round(edit self) { @stamp.round +%= 1 }

pub type Channel<L: Link> {
  pub link: L,
  pub readonly traffic: Traffic = Traffic {},
  attempts: Attempts,
  question: Question = Question {},
  pub readonly outgoing: Outgoing = Outgoing(),
  inbox: Receiver<inbox_size> = Receiver<inbox_size>(),
}

pub fn Channel.new(take link: L, attempts: Attempts) -> Channel<L> { Channel { link, attempts } }

pub fn Channel.session(self) -> u32 { @question.stamp.session }

pub fn Channel.last_number(self) -> u64 { @question.stamp.number }

// `known` is the registers before the request. Returns none if every attempt goes unanswered.
pub fn Channel.ask(edit self, request: Request, known: Registers = Registers {}) -> Answer?
    fails L.Failure {
  @outgoing.set(request)
  (stamp, is_attach) = (Stamp(request.session, request.number), request.action is :attach)
  @question = Question { stamp, previous: @question.stamp, is_attach, known }
  @send_until_answered()
}

// Sends the last request again. A reply that's already on its way won't do, since the board may
// have been reset after sending it.
pub fn Channel.ask_again(edit self) -> Answer? fails L.Failure {
  @question.start_round()
  @send_until_answered()
}

// A receipt starts the attempts over. Only a request's first receipt counts.
fn Channel.send_until_answered(edit self) -> Answer? fails L.Failure {
  var heard = @make_attempts()
  if heard is :receipt {
    // The agent will now rewrite its report, so taking an earlier one would make the two packers
    // differ.
    @question.start_round()
    @question.stage = :has_run
    heard = @make_attempts()
  }

  :answer(answer) = take heard else return none
  answer
}

// Stops at the first attempt that brings an answer or a receipt.
fn Channel.make_attempts(edit self) -> Heard fails L.Failure {
  for attempt in 0..@attempts {
    form = next_form(@question.stage, @question.is_attach, @question.stamp.round)
    @send(form)

    // On a clean line, damage is a reason to resend at once. Other attempts wait out the timeout,
    // so that a burst of noise can't use them all up.
    heard = @listen(ends_on_damage: form is :first and attempt + 1 < @attempts)
    if heard is :answer(_) | :receipt { return heard }
  }

  :nothing
}

fn Channel.send(edit self, form: Form) fails L.Failure {
  sending = @outgoing.sending(form)
  @question.checksum = sending.checksum
  @link.send(sending.bytes)
  @traffic.round_trips += 1
  @traffic.resends += Int(@question.stage is not :unsent)
  @traffic.bytes_sent += sending.bytes.size
  @question.stage = stage_after_sending(@question.stage)
}

// What the host hears of its request. A late copy of an earlier reply is `nothing`, and `damage`
// may have been to the request or to its reply.
type Heard = nothing | damage | receipt | answer(Answer)

// Of several frames, the first with the highest rank is the one that counts.
table rank(heard: Heard) -> Int {
  :nothing   => 0
  :damage    => 1
  :receipt   => 2
  :answer(_) => 3
}

// Reads until there's an answer or a receipt, or the line goes quiet.
fn Channel.listen(edit self, ends_on_damage: Bool) -> Heard fails L.Failure {
  question = @question
  var heard = Heard.nothing, bytes_left = max_bytes_per_attempt
  while bytes_left > 0 and (heard is :nothing or (heard is :damage and not ends_on_damage)) {
    decreases bytes_left

    bytes = @link.receive()
    if bytes.is_empty() { break }
    bytes_left -= bytes.size
    @traffic.bytes_received += bytes.size
    @inbox.receive(bytes, frame => {
      found = question.classify(frame)
      if rank(found) > rank(heard) { heard = found }
    })
  }

  heard
}

fn Question.classify(self, arrived: Frame?) -> Heard {
  frame = arrived else return :damage
  if @stamp.number != probe_number and frame.is_from(:agent, @stamp) {
    if frame.message.is_empty() {
      return if @stage is :has_run { :nothing } else { :receipt }
    }

    return :answer(:report(decode_report(frame.message, @known) else return :damage))
  }

  if frame.is_from(:agent, unnumbered) {
    notice = decode_notice(frame.message) else return :damage
    if @was_acceptable(notice) or notice.checksum != @checksum { return :damage }
    return :answer(:rejected(notice.last_number))
  }

  if frame.is_from(:agent, @previous) { :nothing } else { :damage }
}

// Whether the request is the next or the last one of the agent that sent the notice.
fn Question.was_acceptable(self, notice: Notice) -> Bool {
  (is_same_session, last) = (notice.session == @stamp.session, notice.last_number)
  if is_next(@stamp.number, @is_attach, last) { return is_same_session or @is_attach }
  is_same_session and @stamp.number == last and last > 0
}
