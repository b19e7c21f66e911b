# slowlink

Debugging a board over a slow serial cable can mean seconds of waiting after every step. This package hides most of that wait, for an invented 32-bit board.

It has two sides. An `Agent` runs on the board, and your debugger calls a `Host` at the other end of the cable. The host sends a request and the agent sends back a report, which together make a round trip. The host keeps a mirror of the board's RAM, and each report says which registers and which 64-byte pages have changed. So most reads never touch the cable, and a step and its backtrace usually take one round trip between them.

It's proved that the mirror stays true if each request and its report arrive intact, and that a run stops where it should. Getting them across a bad cable is only tested. [What's proved](#whats-proved) has the details.

## Stopping at a breakpoint

Add the package to your project with `stet add DIR debug/slowlink`, where DIR is this folder. It comes with a simulated board and cable, so this program needs no hardware:

```stet
import debug/slowlink { Agent, Cable, Host, assemble }

// This counts in r0, and stores each count at address 4096. An instruction takes four bytes.
const program = assemble([:add_number(:r0, :r0, 1), :store(:r0, :r1, 4096), :jump(-2)])

fn main() {
  var host = Host(Cable(Agent(program)))  // This is a simulated cable, at 9,600 baud.
  host.attach()

  // Each run stops just before the jump, which is at address 8.
  for _ in 0..3 {
    stop = host.run(1000, breakpoints: [8])
    Console.print("Stopped after {stop.executed} instructions, at count {host.read_word(4096)}")
  }

  _ = host.step()
  Console.print("After a step, pc is {host.register(:pc)}")
  Console.print("That took {host.traffic().round_trips} round trips")
}
```

In this folder, `stet run demo/breakpoint/main.stet` runs it, and prints:

```text
Stopped after 2 instructions, at count 1
Stopped after 3 instructions, at count 2
Stopped after 3 instructions, at count 3
After a step, pc is 0
That took 7 round trips
```

Attaching took two round trips, and the three runs and the step took one each. The first read took one, and the other two were answered from the mirror.

A run takes a limit on its instructions, and the addresses of up to 16 breakpoints. It doesn't stop at a breakpoint that it starts on, unless it comes back to it. The stop that it returns has the `reason`, and how many instructions were `executed`.

For a larger example, `stet run demo/main.stet` steps through a recursive program, with a backtrace at each stop. Its 90 steps and 1,286 reads take 93 round trips, and 2.8 s at 9,600 baud.

## The host's calls

| Call | What it does | Round trips |
|-|-|-|
| `attach()` | Stops trusting all that's known, and joins the board where it is | 2 |
| `step()`, `run(limit, breakpoints, watchpoints)` | Runs instructions, and says why it stopped | 1 |
| `step_over(…)`, `step_out(…)` | The same, but also stops at the end of a call | 1 |
| `register(r)` | Reads a register | 0 |
| `set_register(r, value)` | Writes a register | 1 |
| `read(address, size)`, `read_word(address)` | Reads RAM, or one device register | 1 for each 32 missing pages, or 1 for a device |
| `read_many(ranges)` | Reads several ranges of RAM together | 1 for each 32 missing pages |
| `write(address, bytes)`, `write_word(address, word)` | Writes RAM, or one device register | 1 for each 2,048 bytes |
| `recover()` | Finishes an unanswered request, and returns its outcome | 1 or 2, and those that a long write has left |
| `traffic()` | Counts round trips, resends and bytes | 0 |

## Finding what overwrote a variable

Give a run a watchpoint, and the board finds the instruction itself, in one round trip:

```stet
import debug/slowlink { Agent, Cable, Host, Watchpoint, assemble }

// This keeps 42 at 4136, and then clears ten words from 4096, but goes one too far.
const program = assemble([
  :set(:r0, 42),
  :set(:r1, 4136),
  :store(:r0, :r1, 0),
  :set(:r2, 4092),
  :add_number(:r2, :r2, 4),
  :store(:r3, :r2, 0),
  :jump_if_less(:r2, :r1, -2),
  :halt,
])

fn print_changes(edit host: Host<Cable>) {
  variable = Watchpoint { address: 4136, size: 4, kind: :change }
  while host.run(1_000_000, watchpoints: [variable]).hit is some(hit) {
    values = hit.values[0] else panic("a word of RAM that's hit has values")
    Console.print("Instruction at {hit.instruction}: was {values.before}, now {values.after}")
  }
}

fn main() {
  var host = Host(Cable(Agent(program)))
  host.attach()
  print_changes(edit host)
}
```

`stet run demo/overwrite/main.stet` runs this, and prints:

```text
Instruction at 8: was 0, now 42
Instruction at 20: was 42, now 0
```

A run takes up to four watchpoints, which hold for that run only. An instruction hits one if it reads, writes or changes the value of any of its bytes, as its kind is `:read`, `:write` or `:change`. A watchpoint covers one or more bytes, all in RAM, and a read or write watchpoint may instead cover exactly one device register. Any other range fails with `:bad_address`, and a fifth watchpoint with `:too_many_watchpoints`. Neither sends anything.

The run stops just after the instruction that hit, with the reason `:watchpoint`. The stop's `hit.instruction` is that instruction's address, and `hit.watchpoints()` lists every watchpoint that it hit, by its place in your list, counting from 0.

`hit.values[place]` has that watchpoint's value just `before` the instruction and just `after` it, whatever its kind, so the two may be equal. A value is all of the watchpoint's bytes as one unsigned number, lowest byte first, even if the instruction touched only some. The values come with the stop, from `recover` too, and cost no round trip. The place has none if its watchpoint wasn't hit, has more than four bytes, or is on a device register, since a device is read only when you ask.

Push, pop, call and leave can all hit. A capture's 64 bytes are written by the instruction that starts it, and its samples aren't reads of the sample register. Fetching an instruction isn't a read. An instruction that halts or faults hits nothing, and nor does anything that the host reads or writes.

## Stepping over and out

`step_over` runs one instruction, and if that's a call, goes on through its matching leave. `step_out` goes on through the first leave that matches no call made since it began. Both then stop with the reason `:finished`. Calls and leaves match as brackets do, in the order that they run, so neither recursion nor a damaged stack misleads them.

They take a limit, breakpoints and watchpoints, and stop sooner wherever a run would, with nothing left pending. Where reasons fall on the same instruction, the order is watchpoint, finished, breakpoint, limit.

## When the board doesn't answer

The host sends a request again until it's answered, or until `Options.attempts` sendings in a row have had no answer. After that the call fails with `:no_answer`, and the request may or may not have run. Don't repeat the call. Call `recover()`, which finishes the request, so that it has run exactly once, and sends the rest of a long write. Until then, the host refuses to read or change the board. A read of RAM has to be made again afterward. An attach that fails needs no recovery, so just call it again.

A long run may outlast any number of timeouts, so just keep recovering. Waiting is cheap. After two sendings, the host asks a silent board only for a receipt, which takes 6 or 7 bytes to say that the request has run. It asks for the report again once it has one.

If the board has been reset, exchanged for another or taken over by another host, the next call that uses the cable fails with `:not_attached`, and changes nothing on that board. That goes for `recover()` too, even if a reply from before is still on its way. Until then the host can't know, and reads that need no round trip show the board as it was.

## The board and its cable

The board has 16 registers, 16 breakpoints and 1 MiB of RAM, with three device registers directly above that (board/devices.stet). Its instructions are listed in board/instructions.stet, and the protocol is in wire/. The agent needs about 20 KB for its buffers and its compressor. The host and the agent have to be the same version.

`Cable` is the simulated cable. It adds up the time that a real one would take, in `elapsed`. It can lose, damage, repeat and delay what it carries, by chance or as you `plan`.

To use a cable of your own, give a type the `send`, `receive` and `nonce` of `Link` (wire/link.stet), and pass the bytes at its far end to `Agent.receive`. There are four things to get right:

- The cable has to keep its bytes in order, and have one host at a time. A new host may take over from one that has stopped.
- The board's end mustn't echo. If the agent hears what it has sent, it answers that as it does any damage, and the line fills with noise.
- `nonce` should return a random number. Each attach takes one, and it's how a host and a board know each other, so noticing another board or host rests on different attaches having different nonces. A `Cable` counts its nonces from a start that its `seed` picks, so give different seeds to cables that may meet the same board.
- The host has no clock, so `receive` has to keep any deadline, by returning no bytes once it has passed. Without one, a call on a line that never goes quiet takes about 740 KB to fail, which is 13 minutes at 9,600 baud.

## Speed

The cable is what takes the time, so the host spends work to save bytes and round trips:

- **It replays each run on its mirror,** and checks the result against the report. That works if the run used no device and read only pages that the host holds, so it helps to have written or read the program first. A run that would be slower to replay than to fetch isn't replayed.
- **It guesses which pages you'll read next,** and has them sent with a stop or a read. `Options.lookahead` says how many bytes of stack to fetch ahead. Guessing trades bytes for round trips, so it saves the most time where latency is high, and 0 turns it off.
- **It has the agent survey RAM** along with the first request after an attach. The survey says which stretches of pages are blank, and whether the pages that the host held before the attach are all unchanged, so that it needn't fetch them. It covers only the 32 longest blank stretches, and the 32 longest that were held. Any other page is fetched as usual.
- **It compresses** writes and fetched pages. A step and its report take about 13 bytes.

Only a request's first two sendings ask for guesses or a survey, so on a noisy line they can't keep you from the outcome of a run or of a small read.

bench/session/main.stet times a long session. It writes a 64 KB program, stops 2,200 times with a backtrace and watches at each stop, and reads all of RAM. These are seconds of waiting, with 2% mishaps in brackets:

| Session | 9,600 baud | 115,200 baud |
|-|-|-|
| `usual` | 104 (117) | 42 (52) |
| `sensor`, whose every function reads a device | 276 (294) | 59 (71) |
| `preloaded`, whose program the host hasn't seen | 280 (298) | 59 (71) |

Of the usual session, 36 s is the latency of its 2,236 round trips, and 60 to 75 ms is the package's own work. The mirror takes 4 KB for each 4 KB of RAM in which it has seen anything but zeros.

On one core, bench/main.stet measures about 1.5 µs for a step, 20 ns for a word from the mirror, 90 ms to compress and move all of RAM, and up to 240 million instructions a second. At 115,200 baud, the cable adds 17 ms to that step. Watching and stepping over or out look at each instruction first, so with four watchpoints the board runs at about a quarter of that speed. Each pair of values adds at most 9 bytes to its stop's report.

## What's proved

The proofs stop short of the cable. That each request and its own report arrive intact, that the agent recognizes a copy of a request, and that the host never takes a report which has since been rewritten, is only tested. So are `step()` and `read_word`, which are shorthand for `run` and `read`.

**The host stays in step with the board** (host/proofs/exchanges.stet). In step means that its registers and every byte that it holds are the board's, and that its compressor, and any limit and breakpoints that it remembers, are the agent's.

- An attach trusts nothing from before, and puts the host in step, whatever has happened to either side.
- Every other request keeps it in step, and a replay never contradicts the agent's report. That covers what instructions and devices store, a replay that finishes or stops part of the way, a survey's blank pages, a report that's rewritten without its guesses, and the report's compression and encoding.
- A write's request puts exactly its bytes in RAM. A run's request runs the machine once, with the limit, breakpoints, watchpoints and kind of step that were asked for, and the host is given the machine's whole stop.
- If the host is in step when `read`, `read_many` or `register` returns, the RAM or register that it gives is the board's.

These proofs assume that the board hasn't been reset, exchanged or used by another host since the attach. They also assume that pages kept across an attach haven't changed if their digest, the hash that a survey takes of them, hasn't.

**A run stops where it should** (board/machine.stet). This covers stepping over and out too.

- It leaves the board exactly as that many single steps would.
- It never goes past an instruction that hits a watchpoint. A hit that it reports is its last instruction's, and has exactly the watchpoints which that instruction hit.
- A watchpoint that's hit, and covers at most four bytes of RAM, has its values from just before and just after that instruction. No other watchpoint has any.
- It never goes past a breakpoint, the end of its step or its limit. The reason that it gives is the first that applies of watchpoint, finished, breakpoint and limit.
- A halt or a fault that it reports is real. That it reports every one, and doesn't count that instruction as run, is only tested.

A change is judged by comparing RAM before and after the instruction. Reads and writes are judged by board/accesses.stet, which is proved to name exactly the bytes of RAM that the processor uses. What it names for an instruction that uses a device, or reads its own four bytes, is only tested. So are two helpers that these proofs share with the code: one says which instruction is next, and the other which bytes a watchpoint covers.

**A request runs once** (proved.stet and agent/agent.stet).

- A `run`, a `step_over`, a `step_out` or a `read` of a device makes at most one request, however often it's sent. `recover` then sends only that request, and every sending of a request has its session and number. Each new request but an attach has the next number.
- Given a request whose number it has already used, the agent runs nothing, and at most rewrites its last report. Running a request uses up its number, and an attached host's next request does run.
- From when a request fails unanswered until it's recovered or the host attaches again, every read, write and run fails, and leaves the host as it was.
- `recover` makes no new request but a write, and doesn't succeed while part of a long write is still waiting to be sent.

**A device is read only when you ask.**

- The host asks to read a device only in a read of exactly that register, and never answers such a read without asking. The agent then reads that device once.
- A request that only fetches pages, attaches, or writes RAM or a register leaves the devices alone.

That the agent adds no read of its own to a step, a run or a write to a device is only tested.

**Whatever bytes arrive,** the agent finishes with them, doesn't crash and doesn't use the heap.

## What's only tested

- The way over the cable is only tested. That means encoding requests, framing, matching a reply to its request, repeating a report, and noticing a reset, another board or another host.
- Tests show what waiting for a busy board costs, and that an outcome gets through a noisy line.
- Tests show that `run`, `write` and the other calls put the proved steps together as the proofs do, split long reads and writes correctly, and return the outcome that was reported. That a recovered write ends with all of its bytes in RAM is part of this.
- A mirror that held nothing would be in step too, so the savings are only tested: the pages that it keeps, the guesses, the compression ratio and the round-trip counts.
- Only tests check what each instruction and device computes, which watchpoints are refused, the list that `hit.watchpoints()` makes of a hit, that `set_register` and a write to a device store their value, and that the digest covers every remembered byte.

board/processor.tests compares runs, watchpoints, their values and steps with a plain processor that notes each byte as it uses it. slowlink.tests compares a host on a bad cable with a machine that's used directly, through resets, second hosts, abandoned requests and long writes, and on lines that echo or mangle frames. bench/session/main.tests compares them on the benchmark's session. tests/sessions.tests has boards that are reset, exchanged or taken over, and hosts that come and go on a link that has fallen behind. The rest of tests/ has watchpoints and steps as a user sees them, busy boards, lines that spoil long frames, and what each of 600 calls costs.

## What's checked at run time

Each request or reply crosses the cable as a frame, which is checked for damage by a CRC-32. That misses about one badly damaged frame in four billion. It's scrambled by the attach's nonce, so a frame that was meant for another board or an earlier recovery is about as unlikely to pass. Pages that are kept across an attach are checked by a SHA-256. A finished replay is checked against the report's registers and pages.
