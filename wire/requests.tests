import ../board/pages { page_count, ram_size }

pub fn wants_of(list: [Want]) -> Wants {
  var wants = no_wants()
  for want in list { wants.push(want) }
  wants
}

pub fn encoded(request: Request) -> List<u8> {
  var out = RequestBuffer()
  request.encode(edit out)
  copy out.written()
}

test "a single step is three bytes" {
  request = Request { number: 300, action: :run(1, no_breakpoints()), wants: no_wants() }
  expect encoded(request) == [2, 1, 0]
}

test "an attach reads back the same, whatever the agent expects" (number: u64, last_number: u64) {
  request = Request { number, action: :attach, wants: no_wants() }
  message = encoded(request)
  expect decode_request(Frame(request.frame_number(), message), last_number) == request
}

type Numbered = u64 where it > 0

test "a request reads back the same" (number: Numbered, value: u32, wanted: List<Want>) {
  var breakpoints = no_breakpoints()
  for _ in 0..value % 17 { breakpoints.push(value) }
  action = each(
    Action.fetch,
    :run(value, breakpoints),
    :write(Write { address: value % 1000, bytes: "abc" }),
    :set_register(:pc, value),
    :read_device(:capture),
    :write_device(:leds, value),
  )
  request = Request { number, action, wants: wants_of(wanted.first_items(max_wants)) }
  message = encoded(request)
  expect decode_request(Frame(number, message), each(number - 1, number)) == request
}

test "the longest request fills the buffer" {
  bytes = List.filled(max_write_size, u8(1))
  request = Request {
    number: u64.max_value(),
    action: :write(Write { address: ram_size - max_write_size, bytes }),
    wants: wants_of([Want { page: page_count - 1, is_held: true }; max_wants]),
  }

  message = encoded(request)
  expect message.size == max_request_size
  expect decode_request(Frame(request.number, message), request.number) == request
}

test "a malformed request is refused" {
  message = each(
    List<u8>(),
    [7],              // There's no such action.
    [0, 5],           // This is half of a want.
    [0, 0x00, 0x40],  // This page would be the device registers.
    [u8(0)].list() + List.filled(2 * 33, u8(0)),
    [u8(2), 1, 17].list() + List.filled(4 * 17, u8(0)),
    [2, 0x80, 0x80, 0x80, 0x80, 0x10, 0],  // This is a run of 2^32.
    [3, 0xff, 0xff, 0x0f, 0, 2, 0, 9, 9],  // This write ends in a device register.
    [3, 0, 0, 0, 0, 2, 0, 9],
    [4, 16, 0, 0, 0, 0],
    [5, 3],
  )
  expect decode_request(Frame(3, message), 2) is none
}
