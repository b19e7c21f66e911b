# slowlink

A debug agent for an invented 32-bit board, and a host that hides most of a slow cable's delay. The host keeps a mirror of the board's RAM. Each stop reports the registers and 64-byte pages that changed, and brings the pages that you're likely to read next. So a step and its backtrace usually take one round trip between them.

Add it with `stet add DIR debug/slowlink`, where DIR is this folder. Then:

```stet
import debug/slowlink { Agent, Cable, Host, assemble }

fn main() {
  program = assemble([:set(:r0, 42), :push(:r0), :halt])
  var host = Host(Cable(Agent(program)))  // This is a simulated cable, at 9,600 baud.
  host.attach()

  before = host.traffic()
  _ = host.step()
  _ = host.step()
  top = host.read_word(host.register(:sp))
  trips = host.traffic().since(before).round_trips
  Console.print("{top} is on the stack, after {trips} round trips")  // 42, after 2
}
```

`stet run demo/main.stet` steps through a recursive program, with a backtrace at each stop. Its 90 steps and 1,286 reads take 93 round trips, or 122 with guessing turned off.

## The host's calls

| Call | What it does | Round trips |
|-|-|-|
| `attach()` | Forgets all that's known, and joins the board where it is | 2 |
| `step()`, `run(limit, breakpoints)` | Runs instructions, and says why it stopped | 1 |
| `register(r)` | Reads a register | 0 |
| `set_register(r, value)` | Writes a register | 1 |
| `read(address, size)`, `read_word(address)` | Reads RAM, or one device register | 1 for each 32 missing pages, or 1 for a device |
| `read_many(ranges)` | Reads several ranges of RAM together | 1 for each 32 missing pages |
| `write(address, bytes)`, `write_word(address, word)` | Writes RAM, or one device register | 1 for each 2,048 bytes |
| `recover()` | Finishes an unanswered request, and returns its outcome | 1 |
| `traffic()` | Counts round trips, resends and bytes | 0 |

A request is sent again until it's answered, up to `Options.attempts` times. After that the call fails with `:no_answer`, and the request may or may not have run. Don't repeat the call: `recover()` finishes the request, so that it has run exactly once. Until then, the host refuses to read or change the board. If the board has been reset, the next round trip fails with `:not_attached`.

`Options.lookahead` says how much stack to fetch ahead. Guessing trades bytes for round trips, so it saves the most time where latency is high, and 0 turns it off.

## The cable and the board

`Cable` adds up the time that a real cable would take, in `elapsed`. It can lose, damage, repeat and delay what it carries, by chance or as you `plan`. To use a cable of your own, give a type the `send` and `receive` of `Link` (wire/link.stet), and pass the bytes at its far end to `Agent.receive`.

The board has 16 registers, 16 breakpoints and 1 MiB of RAM, with three device registers directly above that (board/devices.stet). board/instructions.stet lists its instructions, and wire/ has the protocol. The agent needs about 7 KB for its buffers.

The cable is what takes the time. On one core, bench/main.stet measures about 0.6 µs for a step, 13 ns for a word from the mirror, 2 to 10 ms to move all of RAM, and 160 to 330 million instructions a second. At 115,200 baud, the cable adds 22 ms to that step, and 106 s to that read of all RAM.

## What's proved

- Whatever an instruction, a device or the host's write changes in RAM, its page is marked as changed.
- If the mirror is true, and a report lists the pages that changed and has true contents, the mirror is still true after it. It also stays true through the host's own write. A true mirror gives out only the board's bytes.
- From when a request fails unanswered until it's recovered or the host attaches again, no read of memory or of a register succeeds.
- Given a request whose number it has already used, the agent runs nothing and changes nothing. Running a request uses up its number, and an attached host's next request does run.
- A request that only fetches pages, attaches, or writes RAM or a register leaves the devices alone.
- Whatever bytes arrive, the agent finishes with them, doesn't crash and doesn't use the heap.

## What's only tested

The parts that join those up are only tested: that the marks and pages reach the host through encoding and framing, that registers stay up to date, that attaching empties the mirror, that the host resends under the same number, and that it reads a device only when asked. So are the guesses, the round-trip counts and what each instruction computes. slowlink.tests compares a host on a bad cable with a machine that's used directly.

Damage on the cable is checked at run time by a CRC-32, which misses about one badly damaged frame in four billion.
