// Laws about several calls. This file is only here for its proofs, and can't be imported.
import ./agent/agent { Agent }
import ./board/ram { Ram }
import ./host/host { Host }
import ./host/mirror { Mirror, Write }
import ./wire/link { Link }
import ./wire/replies { Report }

// Whatever bytes arrive, the agent finishes with them, without a crash and without the heap. Its
// replies go to a stand-in for a serial port's register.
pub fn feed_agent(edit agent: Agent, bytes: [u8], edit transmit_register: u8) {
  claim never panics
  claim never allocates
  claim terminates

  agent.receive(bytes, piece => {
    for byte in piece { transmit_register = byte }
  })
}

// The host's own write leaves the mirror true. Its request wants no pages, so its report has none.
pub fn write_both(edit mirror: Mirror, edit ram: Ram, write: Write, report: Report) {
  require report.pages.is_empty()
  claim if (old mirror).agrees_with(old ram.bytes) { mirror.agrees_with(ram.bytes) }

  ram.store(write.address, write.bytes)
  held_before = mirror.held
  mirror.update(report)
  mirror.write_through(write, held_before)
}

pub data LineDown {}

// A proof knows nothing of what a port answers, so this stands for any link and any board.
pub port Line {
  send(bytes: [u8]) fails LineDown
  receive() -> List<u8> fails LineDown
}

pub data AnyLink {}

pub AnyLink is Link {
  fn send(edit self, bytes: [u8]) fails LineDown { Line.send(bytes) }

  fn receive(edit self) -> List<u8> fails LineDown { Line.receive() }
}

// All that a host knows after an attach comes from that attach's report.
pub fn attach_anew(edit host: Host<AnyLink>) {
  claim if succeeds { Host.apply returned _ }
  claim before Host<AnyLink>.apply(taker, _, _) { taker.knows_nothing() }

  host.attach()
}
