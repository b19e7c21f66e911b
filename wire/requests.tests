import random
import ./fields { message_of }
import ./survey { widest_stretches }
import ../board/pages { page_count, ram_size }
import ../board/samples { any_watchpoints }

const session: u32 = 7

pub fn wants_of(list: [Want]) -> Wants {
  var wants = no_wants()
  for want in list { wants.push(want) }
  wants
}

pub fn encoded(request: Request, retry: Retry? = none) -> List<u8> {
  var kept = Encoded()
  kept.set(request)
  if retry is some(ending) { copy kept.with_retry(ending).written() } else { copy kept.message() }
}

fn decoded(message: [u8], number: u64, last_number: u64) -> Received? {
  decode_request(Frame(:host, Stamp(session, number), message), Stamp(session, last_number))
}

test "a single step is no bytes, and a run like the last is one" {
  expect encoded(Request { session, number: 300, action: :step, wants: no_wants() }).is_empty()
  expect encoded(Request {
    session,
    number: 300,
    action: :run(RunOrder {}),
    wants: no_wants(),
  }).size == 1
}

test "an attach reads back the same, whatever the agent expects" (own: Stamp, last: Stamp) {
  request = Request { session: own.session, number: own.number, action: :attach, wants: no_wants() }
  message = encoded(request)
  expect decode_request(Frame(:host, request.frame_stamp(), message), last) == Received { request }
}

type Numbered = u64 where it > 0

test "a request reads back the same, but for the survey and guesses that a retry leaves out" (
  number: Numbered,
  value: u32,
  wanted: List<Want>,
  retry: Retry?,
) {
  var breakpoints = no_breakpoints()
  for _ in 0..value % 17 { breakpoints.push(value) }
  action = each(
    Action.fetch,
    :step,
    :run(RunOrder { limit: value, breakpoints }),
    :run(RunOrder { breakpoints }),
    :run(RunOrder { limit: value }),
    :write(PackedWrite { address: value % 1000, size: 9, packed: "abc" }),
    :set_register(:pc, value),
    :read_device(:capture),
    :write_device(:leds, value),
  )
  remembered: Stretches? = if each(true, false) { widest_stretches() } else { none }
  wants = wanted.first_items(max_wants)
  request = Request { session, number, action, wants: wants_of(wants), remembered }
  message = encoded(request, retry)

  sent = wants.filter(want => retry is none or not want.is_guess)
  expected = Request {
    ..request,
    wants: wants_of(sent.map(want => Want { ..want, is_guess: false })),
    remembered: if retry is none { remembered } else { none },
  }

  expect decoded(message, number, each(number - 1, number)) == Received { request: expected, retry }
}

test "any register, device, breakpoints or write reads back the same" (
  register: Register,
  device: Device,
  value: u32,
  addresses: List<u32>,
  bytes: List<u8>,
) {
  var breakpoints = no_breakpoints()
  for address in addresses.first_items(max_breakpoints) { breakpoints.push(address) }
  size = Int(value % (max_write_size + 1))
  address = value % (ram_size - size + 1)
  action = each(
    Action.set_register(register, value),
    :read_device(device),
    :write_device(device, value),
    :run(RunOrder { breakpoints }),
    :write(PackedWrite { address, size, packed: bytes.first_items(size) }),
  )
  request = Request { session, number: 3, action, wants: no_wants() }
  message = encoded(request)
  expect decoded(message, 3, 2) == Received { request }
}

test "a run's watchpoints and motion read back the same" (seed: Int, limit: u32?, motion: Motion) {
  var rng = random.new(seed), order = RunOrder { limit, motion }
  for watchpoint in any_watchpoints(edit rng) { order.watchpoints.push(watchpoint) }
  request = Request { session, number: 3, action: :run(order), wants: no_wants() }
  message = encoded(request)
  expect decoded(message, 3, 2) == Received { request }
}

test "a request with a watchpoint that the host would refuse is refused too" {
  (address, size) = each((0, 0), (ram_size - 1, 2), (ram_size, 4))
  var order = RunOrder {}
  order.watchpoints.push(Watchpoint { address: u32(address), size, kind: :change })
  message = encoded(Request { session, number: 3, action: :run(order), wants: no_wants() })
  expect decoded(message, 3, 2) is none
}

test "the longest request fits, and so does its retry" {
  bytes = List.filled(max_write_size, u8(1))
  request = Request {
    session,
    number: u64.max_value(),
    action: :write(PackedWrite { address: ram_size - bytes.size, size: bytes.size, packed: bytes }),
    remembered: widest_stretches(),
    wants: wants_of(List.filled_by(max_wants, i => Want {
      page: page_count - 1 - i,
      is_held: true,
    })),
  }

  message = encoded(request)
  expect message.size + max_retry_size <= max_request_size
  expect decoded(message, request.number, request.number) == Received { request }

  retry = Retry { round: u32.max_value(), wants_receipt: true }
  again = encoded(request, retry)
  expect again.size <= max_request_size
  expect decoded(again, request.number, request.number)
    == Received { request: Request { ..request, remembered: none }, retry }
}

test "a malformed request is refused" {
  bits = each(
    "111 0 1",                                   // This run is cut short.
    "111 0 0 001 00 1 0 1",                      // There's no such motion.
    "111 0 0 1 010 00000 0 00000 1 001 00 0 1",  // There's no such kind of watchpoint.
    "111 0 0 1 001 01" + " 00000 0 00000 1 1".repeat(5) + " 0 1",
    "100 0 010 0 1",                        // This is part of a want.
    "100 0 011 0 11111111111111 0 1 10 0",  // The second page would be the device registers.
    "100 0 000001 01000" + " 1 00 0".repeat(33),
    "010 0 1 00001 0100" + " 00000 0".repeat(17) + " 0 1",
    "110 11001 1111111111111111111 011 1 0 0 1",  // This write leaves RAM.
    "110 00000 0 1 010 000 10010000 0 1",         // This write's packed bytes outnumber its own.
    "110 00000 0 011 011 0 10010000",             // This write lacks a byte.
    "001 00001 1000 00000 0 0 1",                 // There's no such register.
    "101 001 00 0 1",                             // There's no such device.
    "100 1 010 0 11111111111111 010 1",           // This survey would reach the device registers.
    "100 0 1 1",                                  // This has a bit too many.
  )
  message = message_of(bits)
  expect decoded(message, 3, 2) is none
}
