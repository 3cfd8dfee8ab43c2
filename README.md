# latency

This Stet package finds the stretches where simulated firmware keeps interrupts waiting. It's for a
team that sees an occasional late response, and needs to know which code is to blame. Your simulator
runs the firmware, and gives the package each event. For each interrupt, the package keeps a latency
histogram, explains the worst delays instruction by instruction, and estimates how late the
interrupt could have been. If an interrupt has a deadline, it also counts the late responses, and
says what made them late.

It's proved that a delay's causes add up to its exact length, that a mask which is blamed for a
delay really blocked that interrupt, and that merged requests are counted as lost. How the cycles
are divided among the causes, and the text of the reports, are only tested.
[The last section](#whats-proved-and-whats-only-tested) gives all of that in full.

## Start here

Add it to your project with `stet add PATH_TO_THIS_FOLDER elevator/latency`. Then put this in
src/main.stet, and run it with `stet run`.

```stet
import elevator/latency { Event, Interrupt, Investigator }

const sensor = 0  // An interrupt's line is its position in the list.

fn main() {
  var investigator = Investigator([Interrupt { name: "sensor", priority: 5 }])
  trace: List<Event> = [
    :mask(address: 0x10, cycles: 1, level: 2),  // This is too low to block the sensor.
    :mask(address: 0x14, cycles: 1, level: 7),
    :execute(address: 0x18, cycles: 300),
    :request(sensor, at: 100),  // Report a request after the step that it arrived in.
    :request(sensor, at: 250),  // This one merges with the first, and is lost.
    :unmask(address: 0x1c, cycles: 1),
    :enter(sensor),
    :leave(address: 0x80, cycles: 10),
  ]

  for event in trace { investigator.observe(event) }
  Console.print(investigator.details(sensor))
}
```

It prints this report, in which the level 7 mask is to blame for 203 of the delay's 215 cycles.

```text
== sensor: line 0, priority 5 ==

Latencies, in cycles
  208-223  1  ##############################

Longest blockages
  302 cycles  from cycle 1    level 7 mask at 0x0014
   22 cycles  from cycle 303  sensor handler
     1 cycle  from cycle 0    instruction at 0x0010
  A request as the longest began would wait 314 cycles.

Delay 1: 215 cycles from cycle 100, with 1 request lost
  203  level 7 mask at 0x0014
   12  entry to sensor

  first at  runs  cycles  step            cause
        +0     1     202  0x0018          level 7 mask at 0x0014
      +202     1       1  0x001c          level 7 mask at 0x0014
      +203     1      12  (enter sensor)  entry to sensor
```

demo/ has a small simulator that you can start from, and an elevator whose position sensor is
sometimes late. Run it from this folder with `stet build demo/main.stet -o tmp/demo && tmp/demo`.

## The calls

You can ask an `Investigator` about its findings between any two events.

| Call | What it gives |
|-|-|
| `observe(event)` | Takes the next event. It fails with a `Refusal` if that couldn't have happened. |
| `now()`, `due()` | The current cycle, and the line whose handler has to be entered next, if any. |
| `totals(line)` | Counts of requests and lost requests, and the latency histogram. |
| `worst_delays(line)` | The longest delays, each with its `causes` and its `listing` of steps. |
| `pending_delay(line)` | The same for a request that's still waiting. |
| `longest_blockages(line)` | The longest stretches in which the line couldn't be served, one for each culprit. |
| `estimate(line)` | The delay of a request that had arrived as the longest of those began. |
| `deadline_status(line)` | The line's `deadline`, `verdict` and `late` count, and whether a request `is_overdue`. It's none without a deadline. |
| `late_groups(line)` | All of the line's late delays, grouped by culprit. |
| `start_afresh()`, `started_afresh_at()` | Forgets what has been found so far, such as a boot. The second gives the cycle at which it last did, if it has. |
| `summary()`, `details(line)` | The findings as text. `details` can take a function that names addresses. |

The estimate only knows the paths that the firmware took, so it isn't a worst-case guarantee. If its
blockage `is_ongoing`, as when a mask is never closed, it only counts the cycles so far. `summary`
and `details` then both say "at least".

## The invented controller

Your events have to follow these rules. One that breaks them is refused and changes nothing, since
any explanation of it would be a guess.

- It has up to 32 lines, each with a priority from 1 to 15. A higher one is more urgent.
- Time passes in *steps*, which can't be interrupted. A step is an instruction (`execute`, `mask`,
  `unmask`, `sleep` or `leave`) or the entry to a handler (`enter`). A `sleep` ends as soon as a
  request arrives that isn't blocked, so a slower wake is refused.
- A mask blocks the priorities up to its level, from the end of `mask` to the end of `unmask`.
  Masks nest to any depth, and an inner one never lets in what an outer one blocks. A handler
  closes its own masks before it leaves, and can't close anyone else's.
- A running handler blocks its own priority and those below it.
- Between steps, the controller has to accept the most urgent pending request that isn't blocked.
  The lowest line wins a tie. The request stops being pending as the entry begins.
- A line holds one pending request. Any more merge into it, and are lost.

## Delays and blockages

A **delay** runs from the first request to the end of its handler's entry. Each cycle is blamed on
the innermost handler that blocks the line, or else on the outermost mask that does, or else on the
instruction or entry that was under way.

A delay's **listing** begins with what was left of the step that the request arrived in, and ends
with its handler's entry, unless it's still pending. Of the steps between those, it has the first
`steps_listed`, and the last 1,024, or the last `steps_listed` if that's fewer. So it shows how a
long delay ended. No step is listed twice. If any are left out, one `unlisted` row stands between
the two ends, with their exact count, start and cycles. `details` gives a repeated step with the
same cause one row, which counts its listed runs from both ends.

A **blockage** runs from one moment at which a request on the line would have been accepted to the
next, whether or not one was waiting. Its culprit is the masked section, handler or step that's to
blame for the most cycles. All of a handler's runs in that blockage count together, as in a delay's
causes, so a storm of short runs is blamed on its handler.

**Idling under a mask counts as a blockage,** since a blocked request doesn't end a `sleep` here. A
sleep of 10,000 cycles under a level 15 mask makes every estimate over 10,000. On many real chips a
masked request does end the sleep, so these estimates are too long for firmware that idles that way.

## Deadlines

Give an interrupt a deadline of 1 cycle or more, as in
`Interrupt { name: "sensor", priority: 5, deadline: 100 }`. That changes no other finding.

- A served delay is **late** if it's longer than the deadline. A lost request isn't itself late.
- A pending request is **overdue** if its wait so far, plus an entry, is longer than the deadline.
  It isn't counted as late until it's served.
- The **verdict** on the run so far is `missed` if any delay was late or a request is overdue.
  Otherwise it's `at risk` if the estimate is longer than the deadline, and else `met`. Until there
  is an estimate, the entry's length stands in for it.

**`met` isn't a worst-case guarantee.** Like the estimate, it only knows the paths that the firmware
took, and only counts an ongoing blockage's cycles so far.

A late delay's **culprit** is its largest cause, leaving out its own handler's entry unless that's
its only cause. In a tie a mask comes first, then handlers from the lowest line, then any other.

Each line groups all of the run's late delays by culprit, whatever the other options are. A group
has its `culprit`, its count of `late` delays, the requests `lost` in them, and its `worst` delay,
with exact causes but no listing. The earlier of two equal delays is the worst. The first
`groups_kept` culprits to make a delay late each get a group, and keep it. All further ones share
one more, the **others**, whose `culprit` is none. Groups come with the most late delays first, then
the longer worst delay, then the worst delay that was requested earlier. The others, if any, come
last.

If any interrupt has a deadline, `summary` ends with the columns `deadline`, `late` and `verdict`.
In `details`, an overdue request is headed `Still pending and overdue`, and a line with a deadline
has this section before its delays:

```text
Deadline of 100 cycles: missed, 5 late of 6 served
  motor handler: 3 late, 0 requests lost
    Worst: 184 cycles from cycle 668
      172  motor handler
       12  entry to sensor
  level 7 mask at 0x0010: 2 late, 0 requests lost
    Worst: 513 cycles from cycle 1
      501  level 7 mask at 0x0010
       12  entry to sensor
```

## Starting afresh

Firmware boots with interrupts masked, and that one blockage would set every estimate for the rest
of the run. So start afresh once it has booted:

```stet
var investigator = Investigator([Interrupt { name: "sensor", priority: 5, deadline: 100 }])
boot: List<Event> = [:mask(0x00, 1, level: 15), :execute(0x04, 50_000), :unmask(0x08, 1)]
for event in boot { investigator.observe(event) }  // The estimate is 50,014, so it's at risk.

investigator.start_afresh()
investigator.observe(:execute(0x0c, 3))
Console.print(investigator.summary())
```

```text
Measured from cycle 50002
interrupt  priority  requests  lost  best  mean  worst  estimate  pending for  deadline  late  verdict
sensor            5         0     0     -     -      -        15            -       100     0      met
```

You can do that between any two events, as often as you like. Every line forgets its counts,
histogram, worst delays, blockages, estimate, late count and groups, and all of its room for groups
is free again. So a deadline that was `missed` can be `met`. Wherever this page speaks of the run's
findings, it means those since the last fresh start. `details` has the same `Measured from` line,
under its heading.

The simulation carries on. Cycles are still numbered from the start of the run, masks stay open,
handlers keep running, and the interrupts, deadlines and options are as they were.

**What's still under way is kept whole,** so it can begin before the cycle that's measured from:

- A pending request is still timed from when it arrived. It's counted, along with those that were
  lost in it, and its delay is explained in full.
- A blockage keeps its real start if it's ongoing, or if a pending request has waited in it. That
  includes a request from the last step that you only report after starting afresh.

**So to be rid of the boot, start afresh when all of these hold:**

- The last step's requests have all been reported.
- No mask is open.
- No handler is running.
- No line is `due()`.

Then no delay or blockage in the findings begins before that cycle. At any other moment, some of the
boot may be kept.

## Options

Pass these as in `Investigator(interrupts, Options { delays_kept: 8 })`.

| Option | Default | What it sets |
|-|-|-|
| `entry_cycles` | 12 | The length of a handler's entry. |
| `delays_kept` | 4 | The worst delays kept for each line. |
| `steps_listed` | 4096 | The steps listed at a delay's start. As many again, up to 1,024, are listed at its end. Any between share one row, and its causes stay exact. |
| `blockages_kept` | 4 | The longest blockages kept for each line. It's at least 1. |
| `groups_kept` | 32 | The culprits of late delays that get a group of their own, for each line with a deadline. It may be 0. |

## Memory

All memory is set aside at the start, and by default that's about 500 KB for each line. Linux only
supplies the pages that get used, so a billion steps with 24 interrupts peak at about 1.5 MB, or
2 MB more if Linux chooses to use a huge page.

- **Most of the room is for listings** at their very worst, and each line has `delays_kept` + 1 of
  them. Each end of a listing gets 4.5 KB for every 256 steps or part of that, and 4.5 KB more,
  unless `steps_listed` is 0. That's about 18 bytes a step, of which a step usually uses under 2.
- **A line with a deadline also has `groups_kept` + 1 groups** of about 700 bytes, or 22 KB by
  default. They take memory whether or not they're used. A line without a deadline has none.
- **A `copy` of an investigator takes all of its room at once,** used or not. That's about 16 MB for
  each copy, with 32 lines and the default options.
- **Options that ask for more than the machine has can stop `Investigator.new`,** before the run
  begins. With 24 GB and 32 lines, a `steps_listed` of 1 million works, and 10 million doesn't.

## Speed

An event takes a small fixed amount of work, however long the run or the delay. With 32 lines,
expect 1 to 2 ns an event on ordinary firmware, and 4 to 9 ns on traces that do little but mask,
interrupt or starve. Four kinds of step cost more, and so does a fresh start:

- During a long wait, one step in 256 packs the steps before it.
- A step that ends a blockage worth keeping, for a new culprit or as a culprit's longest, goes
  through those that are kept already. That takes about 300 ns by default, and up to 80 µs with
  1,000 kept for each of 32 lines.
- An entry that ends one of the worst delays goes through those that are kept already. That takes
  about 30 µs with 1,000 kept, so `delays_kept` isn't a way to log every delay of a long run.
- An entry that ends a late delay finds its culprit and its group, in a search that never passes
  more than 38 groups. That adds about 250 ns by default, and 2 µs with 100,000 groups in use.
- A fresh start goes through the room for delays, blockages and groups, however long the run was.
  With 32 lines, that takes about 50 µs by default, and 0.4 s with room on each for 1,000 delays,
  1,000 blockages and 100,000 groups.

A step that changes no kept blockage takes little work, wherever the code lies and however many are
kept. At worst, each blockage that it ends takes a binary search, and a few comparisons for each
line. That's under 100 ns an event, even with 1,000 kept for each of 32 lines.

These commands time the package on your own machine:

```sh
# This times 100 million events of each of five kinds of trace.
stet build bench/main.stet -o tmp/bench && tmp/bench 100

# This runs an elevator's firmware for a billion steps. Add 2000 to give every line that deadline.
stet build bench/soak.stet -o tmp/soak && tmp/soak 1000

# This times a loop at addresses that were picked to be bad, with 1,000 blockages kept.
stet build bench/loop.stet -o tmp/loop && tmp/loop 1000 450 $((0x37000))
```

## What's proved, and what's only tested

The proofs hold after any events and fresh starts, and rely on Stet's own libraries being right. The
claims are in latency.stet and proved.stet, and claims.stet defines their words.

They cover the values that calls return. **The text of `summary` and `details` is only tested.**
`details` is proved to be given delays that add up and only blame masks of a high enough level, but
not to print them rightly.

### Delays add up

It's proved that a delay's causes are each positive, and add up to its cycle count. So do the rows
of its listing, which run end to end from the request. Each row shows the step that really ran then.

How the cycles are divided among the causes is only tested, and so is the causes' order.

### A long listing shows both ends

It's proved that any steps which are left out share one row, with their true count, and that at
least `steps_listed` rows come before it. After it come just the last 1,024 steps, or `steps_listed`
if that's fewer, and the handler's entry if there was one.

It's only tested that exactly `steps_listed` steps are listed at the start.

### Blame is fair

It's proved that a mask which is blamed for a delay has a level that blocks the interrupt's
priority. If a row blames it, it was open throughout that step. If it's among the causes, it was
open throughout at least one of the delay's steps.

It's only tested that it's the outermost such mask, that a blamed handler outranks or equals the
interrupt, and that a mask which is a blockage's culprit blocked the line.

### Merged requests are lost

It's proved that a request counts on its own line and no other. If one is pending there, the new one
is counted as lost, and the wait runs from the earlier time. Only the entry to that line's handler
ends the wait. `totals` and `pending_delay` report just that.

### The worst delays are kept

It's proved that every served request's latency is counted in the bucket that covers it.
`worst_delays` gives the longest delays that really were served, longest first, and as many as
`delays_kept` allows.

It's only tested which of two equal delays is kept, and that one isn't given twice in place of the
other. A histogram's `shortest`, `longest` and `mean` are only tested too.

### The estimate covers every delay

It's proved that the estimate is never less than a served delay. Nor is it less than the delay of a
request that has been waiting, were that accepted now.

**It's only tested that it covers a blockage in which no request waited,** and that it's no larger
than it should be. So are the blockages' starts and lengths, which of them are ongoing, and that
nothing took more of a blockage than its culprit.

### The verdict follows its rule

It's proved that a line has a verdict just if it has a deadline, and that its late count is exactly
the served delays that were longer. It's `missed` just if one was late or a request is overdue.
Otherwise the estimate decides between `at risk` and `met`, by the rule above.

The estimate is partly only tested, so `met` rests partly on tests. It's also only tested that
deadlines change no other finding.

### Late groups add up

It's proved that the groups' counts are each positive, and add up to the line's late count, however
many culprits there are. Their lost requests add up to those lost in its late delays. A group's
worst is a late delay that really was served, and its causes are each positive and add up to it. A
mask that's one of them, or the culprit, has a level that blocks the interrupt, and was open
throughout at least one of that delay's steps.

It's only tested which cause is the culprit, which group a delay joins, and which culprits get their
own. So is the groups' order, and that the worst is its group's longest.

### Starting afresh forgets, and leaves the simulation alone

It's proved that the same events are accepted after a fresh start as without it, with the same clock
and the same line due. A pending request keeps its time and its lost count. No request that was
already served is left in the totals, worst delays, late count or groups. If no line is due, each
line that isn't blocked has no estimate at that moment. `started_afresh_at` gives the cycle, and is
none before the first fresh start.

It's only tested which blockages count afterward, and a request from the last step that's reported
later can bring a forgotten one back. It's also only tested that nothing begins before a fresh start
that's made as advised, and that the room for groups is free again.

### Work is fixed

It's proved that `observe` and `start_afresh` never allocate memory, and always end. The shortcut
that `observe` takes for ordinary instructions is proved to change no answer.

It's only tested that the options limit their work, however long the run, and that a step which
changes no kept blockage takes little.

### A refused event changes nothing

That's proved, and so is that a request on a known line at the current cycle is accepted. Until the
clock runs out, so is the entry that's due, or an `execute`, `sleep` or `mask` if none is. A line
that's due is proved to be the most urgent one pending.

It's only tested whether any other event is accepted, including every `unmask` and `leave`. So is
the reason for a refusal, and that a line is due just when it isn't blocked.

### Nothing panics or hangs

It's proved that no event, question or report can panic or loop forever, and that the room for
listings never runs out. There are three exceptions, which are checked at run time:

- A caller's mistake panics. That's more than 32 interrupts, a number outside its type's range, such
  as a step of 0 cycles, or a question about a line that has no interrupt.
- `Investigator.new` may panic if the options ask for more memory than any machine has.
- A counter would panic if it passed 2^63.

That covers this package's code. It leaves out running out of memory in `new` or a report, the
library that lays out tables, and a function that you pass to `details`.

`stet add` still reports unproved guards and loops, since its count doesn't use the claims. Those
guards stay in your build, but only the ones above can fail. Your first release repeats some of the
package's proofs, which takes a minute or two. slow/importer.sh tries that.

### How the rest is tested

`stet prove --thorough` runs the proofs, and `stet test --thorough --scripts` runs these tests.
AGENTS.md says where they all are.

- **Findings** are tested by examples and against a plain model. Short random runs are compared with
  it after every event, and some start afresh. Long ones give 32 lines 6,000 or 60,000 events, with
  waits that overflow the default listing. The estimate is also tested by replaying a run with a
  request added at the start of its blockage. So is each blockage's culprit, which has to be that
  request's largest cause, in storms of handlers too. Other runs start afresh as advised.
- **Reports** are tested by examples, and by a checksum of the soak's reports. Deadlines may only
  add to that text. Random runs check that listings match `worst_delays` and `pending_delay`, and
  that both reports say "at least" just when an estimate's blockage is ongoing.
- **Work** is counted by test/fixed_work.sh. Neither an event nor a fresh start may take more after
  50 times as long a run, delays and nest of masks, or 50 times as many culprits of late delays. An
  event may take no more with 10 times the room for findings. Another test times out if a late delay
  goes through all the groups in use. test/repeated_work.sh limits the work of steps that change no
  kept blockage, at random addresses with up to 1,000 kept, and test/loop.sh limits a loop's time.
