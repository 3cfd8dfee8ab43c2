# Notes

## Open questions
- **Who is the culprit if two suspects in an ongoing blockage tie, and neither has finished?** The
  ticket only says that the first to finish wins. It's the outer one, such as a mask that a handler
  has interrupted.

## Decided by the owner
- **The invented controller** is the one that README.md defines. A trace that it couldn't have
  produced is refused, since any explanation of that trace would be a guess.
- **The caller's simulator runs the firmware.** The package only watches its events.
- **A delay ends** at the handler's first instruction, so it includes the controller's entry. The
  request stops being pending when that entry begins.
- **When a mask and a handler both block a request,** the handler is to blame, since its
  instructions are the ones that run. Among nested masks, it's the outermost one that blocks it.
- **Nobody is expected to keep thousands of delays or blockages,** so keeping one more may cost in
  proportion to those already kept.
- **A step of 0 cycles** panics as a caller's mistake, and **a slow wake from `sleep`** is refused.
- **An importer's first release** may spend a minute or two proving.
- **A request that's pending at a fresh start** is kept whole, with its lost requests.
- **A blockage that's ongoing at a fresh start** keeps its real start even if nothing waits in it,
  since a false `met` is worse than an old estimate.

## Rules that must always hold
Once a program has started afresh, these are about the delays that hadn't ended by then.

1. The causes listed for a delay add up to its exact cycle count.
2. A mask that's blamed for a delay really did block that interrupt's priority.
3. Requests that merge while pending are counted as lost, and timing runs from the first.
4. Every delay is in its histogram, and the ones kept in detail are the worst.
5. The estimate is how late the interrupt would have been at the start of its longest blockage, so
   it's never less than a delay that really happened.
6. An event takes a small fixed amount of work and no memory beyond what was set aside at the start,
   however long the run or the delay.
7. An event that's refused changes nothing.
8. No event and no report panics or hangs, since that would end a long run with nothing to show.
9. A listing runs end to end from the request and adds up to the delay's exact cycles. Each listed
   row shows the step that really ran, and a mask that it blames really blocked that interrupt.
10. The summary and the details always agree on whether an estimate is "at least". It is just when
    its blockage is ongoing.
11. Every late delay is counted in exactly one group, however many culprits there are. The groups
    add up to the line's exact late count, and a line with a late delay is always `missed`.
12. A group's worst delay really happened, and rules 1 and 2 hold for it and for the culprit.
13. Deadlines change no other finding, and a line without one sets aside no room for groups.
14. Starting afresh never changes the clock, which line is due, or which events are accepted.
15. A delay that had already ended is in none of the findings after starting afresh.
16. Starting afresh takes no memory beyond what was set aside at the start, however often it's done.
    Its time may go by that room, but not by the length of the run.
17. No handler, mask or step is to blame for more of a blockage's cycles than its culprit. All of a
    handler's runs in it count together, even if it's ongoing or outlives a fresh start.
18. After starting afresh as README.md advises, no delay or blockage in the findings begins before
    that cycle.
19. A step that changes no kept blockage takes little work, wherever the code lies and however many
    are kept.

## Other rules
- A listing has a delay's first `steps_listed` steps, and its last 1,024 or `steps_listed`,
  whichever is fewer. None is listed twice, and one unlisted row stands for any between the ends.
- A request on the boundary between two steps may be reported before or after the second. If it's
  reported after, it just missed that boundary, and waits for the step. But one that would end a
  `sleep` can't wait for it, so at a sleep's start it has to be reported first, or it's refused.
- The requests of one step may be reported in any order. The earliest on a line counts as the first.
- Of two groups with as many late delays and equally long worst ones, the one whose worst delay was
  requested earlier comes first, whichever got its group first.
- Two masks are the same culprit just if they have the same address and the same level.
- The deadline's section writes its counts with commas, as in "27 late of 6,670 served". The
  summary's columns have none.
- The start of the run also starts a blockage, for a line that's outranked at cycle 0. So does a
  fresh start, for a line that's outranked by a request that's reported after it, at the same cycle.
- Starting afresh keeps a blockage that has only just ended, if the request that's due waited in it.
- A request that arrived before the fresh start's cycle, but is reported after it, counts as if it
  had been reported first. That can bring back the blockage that it arrived in, on its own line and
  those that it outranks.
- Starting afresh again at the same cycle changes nothing, even if requests were reported between.
- `Measured from cycle 50002` has no commas, like every other cycle number.
- If two suspects took the same number of a blockage's cycles, the first to finish is its culprit,
  going by a handler's last run in it.
- The clock stops at cycle 2^62 - 1, and a step that would pass that is refused.
- Options that the machine hasn't the memory for stop `Investigator.new`, before the run begins.
- Reports show a control character in a name as U+FFFD.
