# Notes

## Open questions
- **Can the board change while it's stopped?** SPEC.md doesn't say. Here it can't: the processor and the devices act only during a request. A reset is the exception. No host can see one without using the cable, so it's reported by the first call that the board answers after the reset, and until then the mirror shows the board as it was before the reset. So `read` can return a word that a reset has since cleared. Ruling that out would take a round trip for every read, or a reset signal from the link.
- **May the host work out what a run stored?** SPEC.md has it predict and batch reads. Here the agent still runs every step and sends the changed registers and pages with each stop, but the host replays the run on its mirror where it can, in place of fetching those pages. That relies on RAM changing only through instructions and the devices that they use. A device that wrote to RAM by itself during a run would need its pages reported separately.
- **Should an attempt have a deadline?** The host has no clock, so an attempt ends when the line goes quiet, or after about 91 KB that hold no answer. On a line that never goes quiet, such as a port that prints a log, a call takes 731 KB to fail. That's 13 minutes at 9,600 baud, and longer if the bytes trickle. A lower limit would give up sooner on late copies of real replies. For now, a link that needs a deadline has to keep one itself, and return no bytes once it has passed.

## Rules that must always hold
1. I'm never shown memory or registers that the board has since changed, whether my program, a device or my own write changed them.
2. A device register is read only when I ask for it, and once each time that I ask.
3. A step that's sent twice runs once. So does every other request.
4. A bad cable can slow a call or fail it, but can't give me a wrong answer. If it isn't known whether my step ran, I'm told so, and I can find out.
5. Nothing that arrives on the cable crashes the agent.
6. The round trips that I'm told about are the ones that were made.

## Other rules
- A read or a write is all in RAM, or is exactly one device register. Anything else fails with `:bad_address`, and sends nothing. `read_many` takes only RAM.
- Device registers are never mirrored.
- A run doesn't stop at a breakpoint that it starts on, unless it comes back to it.
- An instruction that halts or faults changes nothing and isn't counted, and pc stays on it.
- A write of more than 2,048 bytes is several requests. If one fails and I attach in place of recovering, the earlier ones stay done, and the later ones are never sent.
- A resend counts as a round trip, and so does each one that `recover` makes. A sending that fails with the link's own failure isn't counted. If a request's first attempt meets damage, it's usually resent at once. An attach, and every later attempt, waits for the link's timeout.
- Stray bytes just before a request or its reply can cost an attempt, and so can the request's own echo. The agent answers its own echo as it does any damage, so the board's end of a line has to keep that from it.
- A run whose report contradicts the host's replay fails with `:bad_reply`.
- A link has to keep its bytes in order, and have one host at a time. A new host may take over from one that has stopped. Attach again after moving a link to another board, or after another host has used the board. Otherwise I can be shown stale bytes, and no call need fail.
