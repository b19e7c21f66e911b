# Reviews

## 2027-01-08, at e8a4d26

I used the package from another project, and found one minor bug. These found nothing:

- 2,000 generated sessions of 1,500 calls, compared with a machine that's single-stepped directly. The line dropped, flipped and inserted bytes, stalled, and failed in mid-send. The programs rewrote themselves and used every device, with addresses at page edges, at the end of RAM and near 2^32. Stops, values, reads, registers, devices and round-trip counts all agreed, through 38,877 hits and 1,639 pairs of values. Bad watchpoints were refused, and sent nothing.
- The largest inputs, with 20% mishaps: writing 1 MiB of noise, a `read_many` of 1,048,576 ranges (0.4 s), a run that changes half of all pages in separate pairs, and a watched step out of 4,294,967,295 instructions (52 s).
- Both demos, and a line that never goes quiet, which gave README.md's figures.

### Bug (minor): `recover` can succeed on a board that has been reset

**Input.** With the default options, a run's only reply is late, and the board is reset before I recover:

```stet
counter = assemble([:add_number(:r0, :r0, 1), :store(:r0, :r1, 4096), :jump(-2)])
var host = Host(Cable(Agent(counter)))
host.attach()
_ = host.read(0, 12)
host.link().plan(List.filled(7, Mishap.lost))
host.link().plan([:intact, :late])
_ = host.run(30) catch e { Console.print("{e}") }  // This is :no_answer.
host.link().agent = Agent(counter)  // This is the reset.
_ = host.recover()
```

**Right answer.** `recover` fails with `:not_attached`, as it does if the reply was lost. README.md says "If the board has been reset, the next round trip fails with `:not_attached`", and its only exception is for another host.

**What it did.** `recover` made one round trip, by `traffic()`, and succeeded. `register(:r0)` and `read_word(4096)` then gave 10, though both are 0 on the board. With one attempt, a late `write_word(4096, 77)` likewise recovered as `:done`, with 0 on the board. It's minor because the outcome was true before the reset, and the round trip after `recover` does fail.

### For the owner to decide

README.md or NOTES.md names each of these gaps. I tried them, and each could hurt a user.

1. **After another host has used the board, a write can succeed without being done.** Host A attaches and makes one read. The board is reset, and B attaches and makes two writes. A's `write_word(8192, 5)` then succeeds and reads back as 5, but the board has 0. The pages say to attach again, but A may not know of B, and they warn of stale bytes and not of lost writes. With no reset, A read 0 where B had written 99, until its next round trip failed.
2. **A watchpoint on any device register has no values.** A store of 5 to the LEDs hits, and gives none, where the ticket would give 0 and 5. This is NOTES.md's open question. Of the three registers, only the sample register is changed by a read.
3. **Attaching in place of recovering leaves a long write partly done.** Of 5,000 bytes, 2,048 were written, and no call says how many.
4. **A line that never goes quiet holds a call for a long time,** unless the link has a deadline. An attach failed after 736,384 bytes, which is 13 minutes at 9,600 baud.

## 2027-01-08, at 7d616df

I looked where the last review didn't: real time, resets, and what the README promises about cost. I found two bugs, and neither gives a wrong answer. These found nothing new:

- 731,250 sessions: every choice of five mishaps in a row, with a reset before any one of the first 12 sends and receives or with none, and 1, 2 or 8 attempts. No session got stuck or reported a reset that hadn't happened, and those with no reset took exactly the samples that I asked for. Registers were stale only if the reset came during that call or its recovery, as in the bug above.
- 251,224 single changes to a write's frame or its report: a byte replaced, inserted or dropped, or either end cut off. The writes had 1 byte, or 240 to 255, which is around the size of a frame's longest block.
- Nonces from 0 to 2^32 - 1 at their edges, README.md's two examples as they're printed, and the benchmark's table, which was right to within 2%.

### Bug 1: after a long run on a real line, the next step takes minutes

**Input.** The host and the agent are separate processes, joined by a relay that carries 960 bytes a second and loses nothing. The board's process passes whatever arrives to `Agent.receive`. The link's `receive` gives up after 200 ms of quiet, which is `Cable`'s default, and the host has the default options. The board's program keeps refilling a 1 KB table:

```stet
const program = assemble([
  :set(:r1, 1024), :set(:r3, 31), :set(:r0, 0),
  :multiply(:r2, :r3), :add_number(:r2, :r2, 1), :store(:r2, :r0, 4096),
  :add_number(:r0, :r0, 4), :jump_if_less(:r0, :r1, -4), :jump(-6),
])
```

After attaching, I call `read(0, 36)`, `run(10_000_000)` and `read(4096, 1024)`. Then I call `run(4_000_000_000)` with a change watchpoint on the word at 8192, which is never hit. That takes the board 39 s, so it fails with `:no_answer`, and I call `recover()` until it succeeds, as README.md says to. Then I call `step()`.

**Right answer.** The step takes about 10 ms. README.md gives it one round trip and about 13 bytes, and the line has no faults. It took 8 ms when the link waited five minutes for a reply, but such a link would also wait five minutes for each lost frame. No page says that a timeout has to outlast the longest run.

**What it did.** The step took 208 s and 3 round trips, and received 199,968 bytes. That's about the size of the run's report for each of the run's 189 resends. With no watchpoint, the run took 12 s and the step took 60 s. `Cable` can't show this, since its board takes no time.

### Bug 2 (minor): after an attach, unchanged pages and long blank stretches are fetched anyway

**Input.** On a default `Cable`:

- The image is 900,000 random bytes. I read the word at each of the first 400 multiples of 2,048, attach again, and read the same words. Nothing has run or been written.
- RAM is all zeros, but for a 1 at each multiple of 16,384. I attach, and read all of it.

**Right answer.** The first takes 1 round trip, and the second takes 2 or 3, for its 64 pages that aren't blank. README.md says that after its survey the host "needn't fetch the long blank stretches, or the pages that it held before, if none of those has changed", and neither it nor NOTES.md gives a limit. With 32 words it does take 1 round trip, and with a 1 at each multiple of 32,768 it takes 2.

**What it did.** The first took 369 round trips and 38 s, against 41 s when the host knew nothing. The second took 258 round trips and 17 s.

### For the owner to decide

The last review's four gaps are still open. NOTES.md allows these too, but each could hurt a user.

1. **On a very noisy line, guessing can make a stop impossible to recover.** One byte in 200 was damaged, and I had read a 2 KB table in 32 small reads, which all got through. The next run changed the table, and 500 calls of `recover` all failed, after 4,008 sendings and 6.9 MB, which is two hours at 9,600 baud. With `lookahead: 0` the same run took one round trip and 26 bytes. At one byte in 500 it took 18 round trips. Rule 4 lets a bad cable fail a call, but also says that I can find out whether my step ran.
2. **A link that's moved to another board can give wrong registers, with no failure.** Two boards had each had an attach and one run. After the move, `step()` succeeded, and `register(:r0)` gave 15 where the board had 55. NOTES.md says to attach again, but README.md doesn't mention it.
3. **If the board hears its own echo, the line fills with noise.** The answers were right, but 99 steps received 56 KB, which is a minute at 9,600 baud. Only NOTES.md says that the board's end has to keep the echo from the agent. README.md's instructions for a cable of your own don't.
