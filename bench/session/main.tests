import slowlink { Machine }

// The plain version, which has no cable, mirror or guessing.
type Direct { machine: Machine }

Direct is Target {
  fn join(edit self) {}

  fn advance(edit self, limit: u32, breakpoints: [u32]) -> Stop { @machine.run(limit, breakpoints) }

  fn value_of(self, register: Register) -> u32 { @machine.registers.get(register) }

  fn peek(edit self, address: u32, size: Size) -> List<u8> {
    copy @machine.ram.bytes[address..address + size]
  }

  fn poke(edit self, address: u32, bytes: [u8]) { @machine.ram.store(address, bytes) }
}

test "a whole session shows what a machine that's used directly does" {
  set_time_limit(120s)
  session = Session(each(Kind.all), 1)
  line = CableOptions { mishap_percent: 2 }
  var remote = Remote { host: Host(Cable(Agent(session.first_image()), line)) }
  var direct = Direct { machine: Machine(session.first_image()) }
  expect session.play(edit remote) == session.play(edit direct)
}

test "the usual session fetches nothing, and sends about as many bytes as its program has" {
  set_time_limit(120s)
  var remote = Remote { host: Host(Cable(Agent([]))) }
  _ = Session(:usual, 1).play(edit remote)
  traffic = remote.host.traffic()

  // These are for two attaches, the program and the stops.
  expect traffic.round_trips == 2 * 2 + 32 + 2200
  expect traffic.bytes_sent + traffic.bytes_received < 68_000
}
