# Reviews

## 2027-01-08, at 5708589

One bug was found, in what README.md promises of starting afresh. No wrong delay, cause, count or
listing was found.

In the cases below, the lines are sensor (priority 5, deadline 100), motor (9) and timer (12), and
the options are the defaults. The **boot** is a mask at 0x00 (1 cycle) to level 15, then 0x04
(50,000), and then an unmask at 0x08 (1), which ends at cycle 50002.

### What was tried

All of it went through a program that imports the package by `stet add`.

- 20,000 random runs against a separate model in Python, comparing refusals, counts, delays,
  listings, blockages, estimates, verdicts and groups. They had up to 32 lines, many ties, steps of
  up to 2^48 cycles, listings around 256 and 1,024 steps, and fresh starts. All agreed.
- The clock's last cycle, the longest entry and deadline, no interrupts at all, and names that are
  wide, invisible or hold an escape. README.md's two examples print what it shows.
- Listings of a million steps on 32 lines, a million nested masks, 200,000 culprits, and 100,000
  fresh starts. The slowest took 7 s, for 100,000 ever longer blockages with 1,000 kept on each of
  32 lines, which is the cost that README.md gives.

### Bugs

**1. Following README.md's advice can leave the whole boot in the estimate, so a line is `at risk`
for the rest of the run.** It says: "to be rid of the boot, start afresh when its mask is closed,
and the handlers of any requests that waited for it have returned." Both of these do that.

- **Input A:** the boot, with a timer request at cycle 1000; enter timer; leave at 0x84 (10); a
  sensor request at cycle 50020; start afresh; enter sensor; leave at 0xc8 (10).
- **Input B:** the boot; a timer request at cycle 50002; start afresh; enter timer; leave at
  0x84 (10). No request waited for anything here, and the sensor has none at all.
- **Right answer:** the boot is gone and the sensor is `met`, as that sentence promises and the
  ticket wants. In A, the sensor's request came 18 cycles after the mask closed, and took 16.
- **What it did:** in both, the sensor's estimate is 50,036 and it's `at risk`, for a blockage of
  50,024 cycles from cycle 0 that's blamed on the boot's mask. In B the motor has that estimate too.
  If B's request is reported just after the fresh start instead, the estimate is 34 and it's `met`.

The rule just above that sentence, on what's kept whole, does give these answers. So the two
disagree, and a program that follows the advice depends on when its requests happen to arrive.

### For the owner to decide

These follow README.md and NOTES.md, but could mislead a user. The first two are the open questions
in NOTES.md.

1. **A request that waited through the boot is held against the line afterward.** With sensor
   requests at cycles 10 and 20, starting afresh as the boot ends and then serving the sensor gives
   `missed`, a delay of 50,004 and 1 lost request, all under `Measured from cycle 50002`.
2. **Starting afresh before the boot's unmask keeps the boot,** even if nothing is waiting. Every
   estimate is 50,014 once it's unmasked.
3. **A forgotten boot can come back.** Start afresh as the boot ends, and no line has an estimate.
   Then report a timer request at cycle 50001, which waited 1 cycle. All three estimates are 50,014
   again, and the sensor goes from `met` to `at risk`.
4. **A line can be `met` while it loses requests.** After 0x04 (50), sensor requests at cycles 1, 20
   and 40, and its entry, 2 of its 3 requests are lost and it's `met`.

## 2027-01-08, second review, at 4eb6982

One new bug was found, in speed. No wrong answer or report was found. The first review's bug is
still there: its input B gives the same 50,036.

### What was tried

This looked where the first review didn't, again through programs that import the package.

- **The reports' text,** against a new model in Python that writes `summary` and `details` in full.
  That covered every run of up to 6 events and fresh starts, from a small set of steps on two lines
  (594,546 reports), and 2,500 random runs. Those had named addresses, options of 0, refusals and
  their wording, and going back to a `copy` of the investigator. All agreed, leaving aside the order
  of equal causes. The mean rounds a half up.
- **Other builds.** Long runs work in an importer's tests, `stet run` and `--dev` build.
  slow/importer.sh passes.
- **Programs that never start afresh.** The soak prints the same text as before the ticket, and the
  benchmark's times are the same, within this machine's noise.
- **Costs,** changing one thing at a time: the room for blockages, the code's addresses, and asking
  for the verdict after every step, which took about 160 ns by default. Peak memory didn't grow
  over 30 million events, with or without fresh starts.

### Bugs

**1. With `blockages_kept` raised, ordinary instructions can be hundreds of times slower for the
whole run, depending on where the code is in memory.**

- **Input:** 32 lines, with priorities of 1 + line % 15. The firmware loops over two routines, one at
  address 0 and one at B. Each is N `execute`s of 2 cycles, 4 bytes apart. There are no masks or
  requests. Give it 20 million events, in a program made by `stet build`.
- **Right answer:** under a second, wherever the second routine is. Rule 6 in NOTES.md gives an
  event a small fixed amount of work. README.md names four kinds of step that cost more, and after
  the first time round the loop, none of these is one. `longest_blockages` is the same then as at
  the end, on every line. The owner allowed a cost for keeping one more, but no more are kept.
- **What it did:** it took up to nearly 5 minutes.

  | `blockages_kept` | N | B | Time | An event |
  |-|-|-|-|-|
  | 4 | 450 | 0x37000 | 0.04 s | 2 ns |
  | 1,000 | 450 | 0x38000 | 0.5 s | 26 ns |
  | 1,000 | 450 | 0x37000 | **288 s** | 14,400 ns |
  | 100 | 45 | 0x10000 | 0.4 s | 19 ns |
  | 100 | 45 | 0xf000 | **24 s** | 1,200 ns |

  With only 3 lines, the third row took 28 s. Those two addresses were picked to be bad, but a
  milder form is usual. With 1,000 kept, 20 random layouts of 900 instructions took 57 to 498 ns an
  event, and evenly spaced ones took 24. It wasn't seen with the default of 4, or in the soak's
  larger firmware with up to 1,000 kept.

### For the owner to decide

These follow README.md, but could mislead a user. The lines are those of the first review.

1. **A storm of short handlers is blamed on something else.** Mask at 0x10 (1) to level 7; 0x14 (30);
   unmask at 0x18 (1). Then 100 times over: a motor request at the current cycle; enter motor; leave
   at 0x84 (10). The sensor is `at risk` for "2,232 cycles from cycle 0, level 7 mask at 0x0010".
   The mask took 32 of those and the motor 2,200, yet the sensor's details never name the motor,
   since each run of a handler is weighed alone.
2. **Idling under a mask counts as a blockage.** Mask at 0x10 (1) to level 15; sleep at 0x14 (10,000);
   a sensor request at cycle 10001; unmask at 0x18 (1); enter sensor. The delay is 13, but every
   estimate is 10,014 and the sensor is `at risk`. That's right for this controller, where a blocked
   request doesn't end a sleep. But much real firmware idles this way, on chips where it does.
3. **A `copy` of an investigator takes all of its room at once,** about 16 MB with 32 lines and the
   defaults. A simulator that kept 50 checkpoints used over 800 MB. README.md doesn't mention copies.
