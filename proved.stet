// Laws about several calls. This file is only here for its proofs, and can't be imported.
import ./agent/agent { Agent }

// Whatever bytes arrive, the agent finishes with them, without a crash and without the heap. Its
// replies go to a stand-in for a serial port's register.
pub fn feed_agent(edit agent: Agent, bytes: [u8], edit transmit_register: u8) {
  claim never panics
  claim never allocates
  claim terminates

  agent.receive(bytes, piece => {
    for byte in piece { transmit_register = byte }
  })
}
