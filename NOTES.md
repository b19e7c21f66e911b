# Notes

## Rules that must always hold
1. I'm never shown memory or registers that the board has since changed, whether my program, a device or my own write changed them.
2. A device register is read only when I ask for it, and once each time that I ask.
3. A step that's sent twice runs once. So does every other request.
4. A bad cable can slow a call or fail it, but can't give me a wrong answer. If it isn't known whether my step ran, I'm told so, and I can find out.
5. Nothing that arrives on the cable crashes the agent.
6. The round trips that I'm told about are the ones that were made.
7. A run never goes past an instruction that hits one of my watchpoints, and never reports a hit that didn't happen.
8. Watching, stepping over and stepping out change only where my program stops. The board is left exactly as that many single steps would leave it.
9. The values that a hit gives are those from just before and just after the instruction that hit.
10. Giving them never costs another round trip.
11. If the board has been reset, exchanged or taken over since I attached, the next call that I begin which uses the cable, other than attaching, doesn't succeed, and changes nothing on that board.
12. However long I wait and however often I recover, my request runs once, and the outcome that I'm given is its own.
13. Waiting for a busy board never queues up a whole report for each timeout.

## Other rules
- RAM changes only through instructions, the devices that they use, and the host's requests. So the host may replay runs.
- A read or a write is all in RAM, or is exactly one device register. Anything else fails with `:bad_address`, and sends nothing. `read_many` takes only RAM.
- Device registers are never mirrored.
- A run doesn't stop at a breakpoint that it starts on, unless it comes back to it.
- An instruction that halts or faults changes nothing and isn't counted, and pc stays on it.
- Only a load or a store at a device register hits a watchpoint on it. So taking a sample isn't a write of the sample register, though it moves that on.
- Only `call` and `leave` count in stepping over and out. A jump, or a pop into pc, doesn't.
- A run's lists are checked before the host's state is: first for too many breakpoints, then for too many watchpoints, and then for a bad address.
- A write of more than 2,048 bytes is several requests. If one fails and I attach in place of recovering, the earlier ones stay done, and the later ones are never sent.
- A resend counts as a round trip, and so does each one that `recover` makes. A sending that fails with the link's own failure isn't counted. If a request's first attempt meets damage, it's usually resent at once. An attach, and every later attempt, waits for the link's timeout.
- Beyond four copies of a report, each timeout spent waiting for a busy board adds at most 20 bytes to what comes back.
- A recovery takes only an answer to its own sendings. So it can't succeed while every reply takes longer than all of its attempts' timeouts.
- A receipt starts the attempts over, once for each request. So a call can send a request up to twice `Options.attempts` times.
- Guessed pages and the survey never keep me from the outcome of a run or of a small read. What I did ask for is never cut short, so a line can still be too noisy for a long read or write, or for a run's list of hundreds of scattered changes.
- Stray bytes just before a request or its reply can cost an attempt, and so can the request's own echo. The agent answers its own echo as it does any damage, so the board's end of a line has to keep that from it.
- A run whose report contradicts the host's replay fails with `:bad_reply`.
- A link has to keep its bytes in order, and have one host at a time. A new host may take over from one that has stopped.
- An attach fails if the board is reset between its two round trips.
