# Reviews

## 2027-01-08, at e8a4d26

I used the package from another project, and found one minor bug. These found nothing:

- 2,000 generated sessions of 1,500 calls, compared with a machine that's single-stepped directly. The line dropped, flipped and inserted bytes, stalled, and failed in mid-send. The programs rewrote themselves and used every device, with addresses at page edges, at the end of RAM and near 2^32. Stops, values, reads, registers, devices and round-trip counts all agreed, through 38,877 hits and 1,639 pairs of values. Bad watchpoints were refused, and sent nothing.
- The largest inputs, with 20% mishaps: writing 1 MiB of noise, a `read_many` of 1,048,576 ranges (0.4 s), a run that changes half of all pages in separate pairs, and a watched step out of 4,294,967,295 instructions (52 s).
- Both demos, and a line that never goes quiet, which gave README.md's figures.

### Bug (minor): `recover` can succeed on a board that has been reset

**Input.** With the default options, a run's only reply is late, and the board is reset before I recover:

```stet
counter = assemble([:add_number(:r0, :r0, 1), :store(:r0, :r1, 4096), :jump(-2)])
var host = Host(Cable(Agent(counter)))
host.attach()
_ = host.read(0, 12)
host.link().plan(List.filled(7, Mishap.lost))
host.link().plan([:intact, :late])
_ = host.run(30) catch e { Console.print("{e}") }  // This is :no_answer.
host.link().agent = Agent(counter)  // This is the reset.
_ = host.recover()
```

**Right answer.** `recover` fails with `:not_attached`, as it does if the reply was lost. README.md says "If the board has been reset, the next round trip fails with `:not_attached`", and its only exception is for another host.

**What it did.** `recover` made one round trip, by `traffic()`, and succeeded. `register(:r0)` and `read_word(4096)` then gave 10, though both are 0 on the board. With one attempt, a late `write_word(4096, 77)` likewise recovered as `:done`, with 0 on the board. It's minor because the outcome was true before the reset, and the round trip after `recover` does fail.

### For the owner to decide

README.md or NOTES.md names each of these gaps. I tried them, and each could hurt a user.

1. **After another host has used the board, a write can succeed without being done.** Host A attaches and makes one read. The board is reset, and B attaches and makes two writes. A's `write_word(8192, 5)` then succeeds and reads back as 5, but the board has 0. The pages say to attach again, but A may not know of B, and they warn of stale bytes and not of lost writes. With no reset, A read 0 where B had written 99, until its next round trip failed.
2. **A watchpoint on any device register has no values.** A store of 5 to the LEDs hits, and gives none, where the ticket would give 0 and 5. This is NOTES.md's open question. Of the three registers, only the sample register is changed by a read.
3. **Attaching in place of recovering leaves a long write partly done.** Of 5,000 bytes, 2,048 were written, and no call says how many.
4. **A line that never goes quiet holds a call for a long time,** unless the link has a deadline. An attach failed after 736,384 bytes, which is 13 minutes at 9,600 baud.
