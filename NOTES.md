# Notes

## Open questions
- **What is the invented controller?** SPEC.md doesn't say, so README.md defines one. A trace that
  it couldn't have produced is refused, since any explanation of that trace would be a guess.
- **Whose simulator runs the firmware?** The caller's. The package only watches its events.
- **When does a delay end?** At the handler's first instruction, so it includes the controller's
  entry. The request stops being pending when that entry begins.
- **Who is to blame when a mask and a handler both block a request?** The handler, whose
  instructions are the ones that run. Among nested masks, it's the outermost one that blocks it.
- **How can a delay of any length be listed with fixed work and memory?** It can't, so the listing
  has a limit that the caller sets, and says what it left out. The causes cover the whole delay.
  It lists the first steps, so a long delay's `unmask` and the handlers after it aren't shown. It
  could list some from each end.
- **Will anyone keep thousands of delays or blockages?** It's assumed not. They're kept in order, so
  keeping one more costs in proportion to those already kept. A heap would make that much less.
- **Should the summary mark an estimate whose blockage hasn't ended?** It doesn't, so a mask that's
  never closed gives a plain number there. The details say "at least".
- **Should a step of 0 cycles, or a slow wake from `sleep`, be allowed?** Neither is. The first
  panics as a caller's mistake, and the second is refused. A simulator can add the time that
  waking takes to `entry_cycles`, but then every entry pays it.

## Rules that must always hold
1. The causes listed for a delay add up to its exact cycle count.
2. A mask that's blamed for a delay really did block that interrupt's priority.
3. Requests that merge while pending are counted as lost, and timing runs from the first.
4. Every delay is in its histogram, and the ones kept in detail are the worst.
5. The estimate is how late the interrupt would have been at the start of its longest blockage, so
   it's never less than a delay that really happened.
6. An event takes a small fixed amount of work and no memory beyond what was set aside at the start,
   however long the run or the delay.
7. An event that's refused changes nothing.
8. No event and no report panics or hangs, since that would end a long run with nothing to show.

## Other rules
- A request on the boundary between two steps may be reported before or after the second. If it's
  reported after, it just missed that boundary, and waits for the step. But one that would end a
  `sleep` can't wait for it, so at a sleep's start it has to be reported first, or it's refused.
- The requests of one step may be reported in any order. The earliest on a line counts as the first.
- The start of the run also starts a blockage, for a line that's outranked at cycle 0.
- If two suspects took the same number of a blockage's cycles, the first to finish is its culprit.
- The clock stops at cycle 2^62 - 1, and a step that would pass that is refused.
- Options that the machine hasn't the memory for stop `Investigator.new`, before the run begins.
- Reports show a control character in a name as U+FFFD.
