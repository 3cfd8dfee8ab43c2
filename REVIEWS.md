# Reviews

## 2027-01-08, at 5708589

One bug was found, in what README.md promises of starting afresh. No wrong delay, cause, count or
listing was found.

In the cases below, the lines are sensor (priority 5, deadline 100), motor (9) and timer (12), and
the options are the defaults. The **boot** is a mask at 0x00 (1 cycle) to level 15, then 0x04
(50,000), and then an unmask at 0x08 (1), which ends at cycle 50002.

### What was tried

All of it went through a program that imports the package by `stet add`.

- 20,000 random runs against a separate model in Python, comparing refusals, counts, delays,
  listings, blockages, estimates, verdicts and groups. They had up to 32 lines, many ties, steps of
  up to 2^48 cycles, listings around 256 and 1,024 steps, and fresh starts. All agreed.
- The clock's last cycle, the longest entry and deadline, no interrupts at all, and names that are
  wide, invisible or hold an escape. README.md's two examples print what it shows.
- Listings of a million steps on 32 lines, a million nested masks, 200,000 culprits, and 100,000
  fresh starts. The slowest took 7 s, for 100,000 ever longer blockages with 1,000 kept on each of
  32 lines, which is the cost that README.md gives.

### Bugs

**1. Following README.md's advice can leave the whole boot in the estimate, so a line is `at risk`
for the rest of the run.** It says: "to be rid of the boot, start afresh when its mask is closed,
and the handlers of any requests that waited for it have returned." Both of these do that.

- **Input A:** the boot, with a timer request at cycle 1000; enter timer; leave at 0x84 (10); a
  sensor request at cycle 50020; start afresh; enter sensor; leave at 0xc8 (10).
- **Input B:** the boot; a timer request at cycle 50002; start afresh; enter timer; leave at
  0x84 (10). No request waited for anything here, and the sensor has none at all.
- **Right answer:** the boot is gone and the sensor is `met`, as that sentence promises and the
  ticket wants. In A, the sensor's request came 18 cycles after the mask closed, and took 16.
- **What it did:** in both, the sensor's estimate is 50,036 and it's `at risk`, for a blockage of
  50,024 cycles from cycle 0 that's blamed on the boot's mask. In B the motor has that estimate too.
  If B's request is reported just after the fresh start instead, the estimate is 34 and it's `met`.

The rule just above that sentence, on what's kept whole, does give these answers. So the two
disagree, and a program that follows the advice depends on when its requests happen to arrive.

### For the owner to decide

These follow README.md and NOTES.md, but could mislead a user. The first two are the open questions
in NOTES.md.

1. **A request that waited through the boot is held against the line afterward.** With sensor
   requests at cycles 10 and 20, starting afresh as the boot ends and then serving the sensor gives
   `missed`, a delay of 50,004 and 1 lost request, all under `Measured from cycle 50002`.
2. **Starting afresh before the boot's unmask keeps the boot,** even if nothing is waiting. Every
   estimate is 50,014 once it's unmasked.
3. **A forgotten boot can come back.** Start afresh as the boot ends, and no line has an estimate.
   Then report a timer request at cycle 50001, which waited 1 cycle. All three estimates are 50,014
   again, and the sensor goes from `met` to `at risk`.
4. **A line can be `met` while it loses requests.** After 0x04 (50), sensor requests at cycles 1, 20
   and 40, and its entry, 2 of its 3 requests are lost and it's `met`.
