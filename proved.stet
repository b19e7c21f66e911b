// Laws about several calls. This file is only here for its proofs, and can't be imported.
import ./agent/agent { Agent }
import ./board/devices { Device }
import ./board/instructions { Register }
import ./board/machine { Motion }
import ./board/watchpoints { Watchpoint }
import ./host/channel { Channel }
import ./host/host { Host }
import ./host/outgoing { Outgoing }
import ./wire/link { Link }
import ./wire/packer { Packer, max_packed_size }

// Whatever bytes arrive, the agent finishes with them, without a crash and without the heap. Its
// replies go to a stand-in for a serial port's register.
pub fn feed_agent(edit agent: Agent, bytes: [u8], edit transmit_register: u8) {
  claim never panics
  claim never allocates
  claim terminates

  agent.receive(bytes, piece => {
    for byte in piece { transmit_register = byte }
  })
}

// Unpacking undoes packing, and leaves the two packers alike, whatever they've learned so far.
pub fn pack_and_unpack(edit sender: Packer, edit receiver: Packer, bytes: [u8]) -> List<u8> {
  require bytes.size <= max_packed_size
  claim if old sender == old receiver { result == bytes and sender == receiver }

  var packed = copy bytes, unpacked = List.filled(bytes.size, u8(0))
  size = sender.pack(edit packed)
  receiver.unpack(packed[..size], edit unpacked)
  unpacked
}

pub data LineDown {}

// A proof knows nothing of what a port answers, so this stands for any link and any board.
pub port Line {
  send(bytes: [u8]) fails LineDown
  receive() -> List<u8> fails LineDown
  nonce() -> u32
}

pub data AnyLink {}

pub AnyLink is Link {
  fn send(edit self, bytes: [u8]) fails LineDown { Line.send(bytes) }

  fn receive(edit self) -> List<u8> fails LineDown { Line.receive() }

  fn nonce(edit self) -> u32 { Line.nonce() }
}

// All that a host knows after an attach comes from that attach's report.
pub fn attach_anew(edit host: Host<AnyLink>) {
  claim if succeeds { Host.take_in returned _ }
  claim before Host<AnyLink>.take_in(taker, _, _) { taker.knows_nothing() }

  host.attach()
}

// Each of the host's calls that can send something.
pub type Call =
  | attach
  | recover
  | step
  | run(u32, [u32], [Watchpoint])
  | step_over(u32, [u32], [Watchpoint])
  | step_out(u32, [u32], [Watchpoint])
  | set_register(Register, u32)
  | read(u32, Size)
  | read_word(u32)
  | read_many([(u32, Size)])
  | write(u32, [u8])
  | write_word(u32, u32)

spec fn Call.reads(self, device: Device) -> Bool {
  self is :read(address, 4) | :read_word(address) and address == device.address
}

pub fn call_host(edit host: Host<AnyLink>, call: Call) {
  // A device is read only by a call that asks for exactly its register.
  claim before Channel<AnyLink>.ask(_, request, _) {
    if request.action is :read_device(device) { call.reads(device) }
  }

  // Nothing goes on the line but a sending of a request.
  claim before Line.send(bytes) {
    last Outgoing.sending returned sending and bytes == sending.bytes
  }

  // Until a request is answered, only an attach makes another. Any other has the next number.
  claim before Channel<AnyLink>.ask(channel, request, _) {
    was_recovered = call is :recover and Host.take_in returned _
    call is :attach
      or (request.number == channel.last_number() + 1
        and ((old host).is_ready() or (was_recovered and request.action is :write(_))))
  }

  // Only a write leaves anything unsent, and the host isn't ready again until it has all been sent
  // or an attach has given it up.
  claim if host.has_unsent_write() and not (old host).has_unsent_write() {
    call is :write(_, _) | :write_word(_, _)
  }

  claim if host.is_ready() and host.has_unsent_write() {
    (old host).is_ready() and (old host).has_unsent_write()
  }

  match call {
    :attach => host.attach()
    :recover => _ = host.recover()
    :step => _ = host.step()
    :run(limit, breakpoints, watched) => _ = host.run(limit, breakpoints, watched)
    :step_over(limit, breakpoints, watched) => _ = host.step_over(limit, breakpoints, watched)
    :step_out(limit, breakpoints, watched) => _ = host.step_out(limit, breakpoints, watched)
    :set_register(register, value) => host.set_register(register, value)
    :read(address, size) => _ = host.read(address, size)
    :read_word(address) => _ = host.read_word(address)
    :read_many(ranges) => _ = host.read_many(ranges)
    :write(address, bytes) => host.write(address, bytes)
    :write_word(address, word) => host.write_word(address, word)
  }
}

// However often a step or a run is sent, it's one request, with one stamp.
pub fn run_once(
  edit host: Host<AnyLink>,
  limit: u32,
  breakpoints: [u32],
  watchpoints: [Watchpoint],
  motion: Motion,
) {
  claim Channel.ask.calls.size <= 1, Outgoing.set.calls.size <= 1

  _ = match motion {
    :run => host.run(limit, breakpoints, watchpoints)
    :step_over => host.step_over(limit, breakpoints, watchpoints)
    :step_out => host.step_out(limit, breakpoints, watchpoints)
  }
}

// So is a read of a device, which is never answered from the mirror.
pub fn read_device_once(edit host: Host<AnyLink>, device: Device) -> List<u8> {
  claim Channel.ask.calls.size <= 1, Outgoing.set.calls.size <= 1
  claim if succeeds { Channel.ask returned _ }
  claim before Channel<AnyLink>.ask(_, request, _) {
    request.action is :read_device(asked) and asked == device
  }

  host.read(u32(device.address), 4)
}

// Unless a write has more to send, recovering sends only that request, however often it's tried.
pub fn recover_same_request(edit host: Host<AnyLink>) {
  claim before Line.send(bytes) {
    (old host).has_unsent_write() or (old host).is_last_request(bytes)
  }

  claim (old host).has_unsent_write() or host.has_same_request(old host)

  _ = host.recover()
}
