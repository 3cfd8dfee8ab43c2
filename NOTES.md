# Notes

## Rules that must always hold
Once a program has started afresh, these are about the delays that hadn't ended by then.

1. **Delays add up.** A delay's causes add up to its exact cycle count. So does its listing, which
   runs end to end from the request, and whose listed rows each show the step that really ran. A
   group's worst delay really happened, and its causes add up too.
2. **Blame is fair.** A mask that's blamed for a delay really did block that interrupt's priority,
   whether it's blamed as a cause, in a row of the listing or as a group's culprit.
3. **Requests that merge while pending are counted as lost,** and timing runs from the first.
4. **Every delay is counted.** It's in its histogram, and the ones kept in detail are the worst. A
   late one is in exactly one group, however many culprits there are, so the groups add up to the
   line's exact late count. A line with a late delay is always `missed`.
5. **The estimate is never less than a delay that really happened,** since it's how late the
   interrupt would have been at the start of its longest blockage. The summary and the details both
   call it "at least" just when that blockage is ongoing.
6. **A blockage's culprit took the most of it.** No handler, mask or step is to blame for more of
   its cycles. All of a handler's runs in it count together, even if it's ongoing or outlives a
   fresh start.
7. **Work and memory don't grow with the run.** Neither an event nor a fresh start takes memory
   beyond what was set aside at the start, and a line without a deadline sets aside none for groups.
   An event takes a small fixed amount of work, however long the run or the delay. A step that
   changes no kept blockage takes little, wherever the code lies and however many are kept. Keeping
   one more delay or blockage may cost in proportion to those already kept, and a fresh start in
   proportion to the room for them and for groups.
8. **An event that the controller couldn't have produced is refused,** and changes nothing.
9. **No event and no report panics or hangs,** since that would end a long run with nothing to show.
10. **A deadline affects no other finding.**
11. **Starting afresh only forgets.** It never changes the clock, which line is due, or which events
    are accepted. A delay that had already ended is in none of the findings afterward. If it's done
    as README.md advises, no delay or blockage in the findings begins before that cycle.

## Other rules
- A request on the boundary between two steps may be reported before or after the second. If it's
  reported after, it just missed that boundary, and waits for the step. But one that would end a
  `sleep` can't wait for it, so at a sleep's start it has to be reported first, or it's refused.
- The requests of one step may be reported in any order. The earliest on a line counts as the first.
- If two suspects took the same number of a blockage's cycles, the first to finish is its culprit,
  going by a handler's last run in it. If neither has finished, the outer one is, such as a mask
  that a handler has interrupted.
- Two masks are the same culprit just if they have the same address and the same level.
- The start of the run also starts a blockage, for a line that's outranked at cycle 0. So does a
  fresh start, for a line that's outranked by a request that's reported after it, at the same cycle.
- Starting afresh keeps a blockage that has only just ended, if the request that's due waited in it.
- A request that arrived before the fresh start's cycle, but is reported after it, counts as if it
  had been reported first. That can bring back the blockage that it arrived in, on its own line and
  those that it outranks.
- A second fresh start at the same cycle is ignored, even if requests were reported between.
- The clock stops at cycle 2^62 - 1, and a step that would pass that is refused.
- The deadline's section writes its counts with commas, as in "27 late of 6,670 served". The
  summary's columns and cycle numbers, as in `Measured from cycle 50002`, have none.
- Reports show a control character in a name as U+FFFD.
