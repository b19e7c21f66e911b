# Notes

## Rules that must always hold
1. I'm never shown memory or registers that the board has since changed, whether my program, a device or my own write changed them.
2. A device register is never mirrored. It's read only when I ask for it, and once each time that I ask.
3. A step or any other request runs once, however often it's sent, however long I wait and however often I recover. The outcome that I'm given is its own.
4. A bad cable can slow a call or fail it, but can't give me a wrong answer. If it isn't known whether my step ran, I'm told so, and I can find out.
5. Nothing that arrives on the cable crashes the agent.
6. The round trips that I'm told about are the ones that were made. Each resend is one, and so is each sending that `recover` makes. A sending that fails with the link's own failure isn't.
7. A run never goes past an instruction that hits one of my watchpoints, and never reports a hit that didn't happen.
8. Watching, stepping over and stepping out change only where my program stops. The board is left exactly as that many single steps would leave it.
9. The values that a hit gives are those from just before and just after the instruction that hit, and they never cost another round trip.
10. If the board has been reset, exchanged or taken over since I attached, the next call that I begin which uses the cable, other than attaching, doesn't succeed, and changes nothing on that board.
11. Waiting for a busy board never queues up a whole report for each timeout. Beyond four copies of a report, each timeout adds at most 20 bytes to what comes back.

## Other rules
- RAM changes only through instructions, the devices that they use, and the host's requests. So the host may replay runs, and a run whose report contradicts the replay fails with `:bad_reply`.
- A read or a write that isn't all in RAM, or exactly one device register, fails with `:bad_address`, and so does a `read_many` that isn't all in RAM. It sends nothing. Nor does a read or a write of no bytes, which may be at any address up to 1,048,576.
- An instruction that halts or faults changes nothing and isn't counted, and pc stays on it.
- Only a load or a store at a device register hits a watchpoint on it. So taking a sample isn't a write of the sample register, though it moves that on.
- Only `call` and `leave` count in stepping over and out. A jump, or a pop into pc, doesn't.
- A run's lists are checked before the host's state is: first for too many breakpoints, then for too many watchpoints, and then for a bad address.
- If one of a long write's requests fails and I attach in place of recovering, the earlier ones stay done, and the later ones are never sent.
- If a request's first attempt meets damage, it's usually resent at once. An attach, and every later attempt, waits for the link's timeout.
- A receipt starts the attempts over, once for each request. So a call can send a request up to twice `Options.attempts` times.
- A recovery takes only an answer to its own sendings. So it can't succeed while every reply takes longer than all of its attempts' timeouts.
- What I asked for is never cut short, so a line can be too noisy for a long read or write, or for a run's list of hundreds of scattered changes.
- Stray bytes just before a request or its reply can cost an attempt, and so can the request's own echo.
- An attach fails if the board is reset between its two round trips.
