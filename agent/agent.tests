import ../board/machine { Stop }
import ../board/pages { Stretch }
import ../board/samples { count_address, counter }
import ../host/channel { Answer }
import ../wire/frames { framed, messages_in }
import ../wire/replies { Report, decode_notice, decode_report }
import ../wire/requests { Want, encoded, wants_of }

const session: u32 = 0  // A new board has this too, so only its numbers can refuse a request.
const step = Action.step
const run_two = Action.run(RunOrder { limit: 2, breakpoints: no_breakpoints() })

fn Agent.reply_to(edit self, stream: [u8]) -> List<u8> {
  var out = List<u8>()
  @receive(stream, piece => out.extend(piece))
  out
}

// A report is read as if every register had been 0, so it shows just what was sent.
fn Agent.ask(edit self, number: u64, action: Action, wants: [Want] = []) -> Answer {
  request = Request { session, number, action, wants: wants_of(wants) }
  reply = @reply_to(framed(:host, encoded(request), request.frame_stamp()))
  if messages_in(:agent, reply) is [notice] {
    return :rejected((decode_notice(notice) else panic("a bad notice")).last_number)
  }

  stamp = Stamp(session, number)
  [report] = messages_in(:agent, reply, stamp: stamp) else panic("each request has one reply")
  :report(decode_report(report, Registers {}) else panic("a bad report"))
}

// The next request is number 3.
fn attached() -> Agent {
  var agent = Agent.new(counter())
  expect agent.ask(0, :attach) == :rejected(0)
  expect agent.ask(2, :attach) is :report(report) and report.registers == agent.machine().registers
  agent
}

test "a stop has the changed registers and pages" {
  var agent = attached(), registers = Registers {}
  registers.set(:r0, 1)
  registers.set(:pc, 8)
  expect agent.ask(3, run_two) == :report(Report {
    outcome: :stopped(Stop { reason: :stepped, executed: 2 }),
    registers,
    changed: [Stretch { first: 64, end: 65 }],
  })

  expect agent.ask(4, step) is :report(next) and next.changed.is_empty()
}

test "a page that the host holds is sent only if it changed" {
  var agent = attached()
  wants = [
    Want { page: 0, is_held: true },
    Want { page: 1, is_held: false },
    Want { page: count_address / 64, is_held: true },
  ]
  :report(report) = agent.ask(3, run_two, wants) else panic("it should run")
  var packer = Packer(), contents = [u8(9); 128]
  packer.unpack(report.contents, edit contents)
  expect report.pages == [1, 64] and (contents[0], contents[64]) == (0, 1)
}

test "a request that's sent twice runs once, and gets the same reply" {
  action = each(step, :read_device(:sample), :write_device(:capture, 512))
  var agent = attached()
  first = agent.ask(3, action)
  once = copy agent.machine()
  expect once != Machine.new(counter())

  // A stray request in between doesn't cost the host its reply.
  expect agent.ask(0, :attach) == :rejected(3)
  expect agent.ask(3, action) == first
  expect agent.machine() == once
}

test "an old request, or one that's too far ahead, doesn't run" {
  var agent = attached()
  _ = agent.ask(3, :fetch)
  _ = agent.ask(4, :fetch)
  expect agent.ask(each(u64(0), 3, 6, u64.max_value()), step) == :rejected(4)
  expect agent.ask(7, :attach) == :rejected(4)
  expect agent.machine().registers.get(:pc) == 0
}

test "attaching shuts out a step that an earlier host left on its way" {
  var agent = attached()
  expect agent.ask(4, :attach) is :report(_)
  expect agent.ask(3, step) == :rejected(4)
}

test "another request's report isn't given in answer to an attach" {
  var agent = attached()
  _ = agent.ask(3, step)
  expect agent.ask(3, :attach) == :rejected(3)
}

test "nothing runs before a host attaches" {
  var agent = Agent.new(counter())
  expect agent.ask(each(u64(0), 1, 2), step) == :rejected(0)
}

test "the agent still answers after any bytes, framed or not" (noise: List<u8>, tag: u8) {
  var agent = Agent.new([])
  for number in [u64(0), 2] { _ = agent.ask(number, :attach) }
  frame = framed(:host, [tag % 8].list() + noise, Stamp(session, 3))
  _ = agent.reply_to(concat([noise, fresh_start, frame]))
  expect agent.ask(0, :attach) is :rejected(2 | 3)
}
