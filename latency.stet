// Finds the stretches where simulated firmware keeps interrupts waiting, and explains the worst
// delays. Give an Investigator each event of a simulation, and ask it questions at any point.

pub module

part claims

import ./core/blockages { Blockages }
import ./core/controller { Controller }
import ./core/delay
import ./core/digest { Digest }
import ./core/events
import ./core/histogram
import ./core/history { masks_after }
import ./core/journal { Journal }
import ./core/lateness { Lateness }
import ./core/leaderboard
import ./core/ledger { Time }
import ./core/report { Report, hex_address }
import ./core/waits { is_in_place, with_request }
import ./core/watch { Watch, served_as }
import ./core/wiring { Wiring, goes_after }

pub type Address = events.Address
pub type Cycles = events.Cycles
pub type Event = events.Event
pub type Level = events.Level
pub type Line = events.Line
pub type Priority = events.Priority
pub type Refusal = events.Refusal

pub type Bucket = histogram.Bucket
pub type Histogram = histogram.Histogram
pub type Totals = watch.Totals
pub type Served = waits.Served
pub type Wait = waits.Wait

pub type Activity = delay.Activity
pub type Cause = delay.Cause
pub type Delay = delay.Delay
pub type Mask = controller.Mask
pub type Past = history.Past
pub type Row = delay.Row
pub type Share = delay.Share

pub type Blockage = leaderboard.Blockage
pub type BlockageCount = leaderboard.BlockageCount

pub type Deadline = lateness.Deadline
pub type DeadlineStatus = lateness.DeadlineStatus
pub type LateDelay = lateness.LateDelay
pub type LateGroup = lateness.LateGroup
pub type Verdict = lateness.Verdict

pub const max_lines = events.max_lines

pub data Interrupt { name: Text, priority: Priority, deadline: Deadline? = none }

pub data Options {
  // How long the controller takes from accepting a request to the handler's first instruction.
  entry_cycles: Cycles = 12,

  // How many of each interrupt's worst delays to keep.
  delays_kept: Size = 4,

  // How many steps of a delay to list after its request. As many again, up to 1,024, are listed at
  // its end. Any between are summed up in one row, and are still counted in the delay's causes.
  steps_listed: Size = 4096,

  // How many of each interrupt's longest blockages to keep. The estimate needs at least one.
  blockages_kept: BlockageCount = 4,

  // How many culprits of an interrupt's late delays get a group each. Any more share one.
  groups_kept: Size = 32,
}

// The delay of a request that had arrived at the very start of this blockage.
pub data Estimate { cycles: Int, blockage: Blockage }

pub type Investigator {
  pub readonly interrupts: List<Interrupt>,

  // An `execute` that takes no more than `quick_cycles` only has to move the clock, and be recorded
  // for the requests that are waiting. `unwatched_cycles` is the same, but is 0 if any are waiting.
  quick_cycles: Int = 0,
  unwatched_cycles: Int = 0,
  cpu: Controller,
  watches: List<Watch>,
  steps: Journal,
  blocking: Blockages,
  fresh_start: Time? = none,
  pub readonly options: ProofOnly<Options>,
}
  claim @cpu.wiring.priorities == @interrupts.map(interrupt => interrupt.priority)
  claim @watches.size == @interrupts.size
  claim every line, priority in @cpu.wiring.priorities { @watches[line].is_for(line, priority) }
  claim every watch in @watches { watch.kept() == @options.delays_kept }
  claim every line, watch in @watches { watch.deadline() == @interrupts[line].deadline }
  claim @cpu.wiring.entry_cycles == @options.entry_cycles

  // The controller, the watches and the journal agree on which requests are waiting.
  claim @cpu.is_valid()
  claim every line, watch in @watches { (watch.pending() is not none) == @cpu.is_pending(line) }
  claim every line: Line { @steps.records(line) == @cpu.is_pending(line) }

  // The records agree with the history, and the journal has their steps, each in its own excerpt.
  claim every watch in @watches {
    watch.follows(@cpu) and watch.is_recorded(@cpu.history, @steps)
  }
  claim @steps.is_valid()
    and @steps.written <= @cpu.now()
    and @steps.steps_kept == @options.steps_listed
  claim every line, watch in @watches {
    every earlier in 0..line {
      @watches[earlier].first_excerpt + @options.delays_kept < watch.first_excerpt
    }
  }

  // Each line's longest blockage covers all of its waits.
  claim @blocking.follows(@cpu)
  claim if @blocking.has_recalled(@cpu.now()) { @cpu.due() is not none }
  claim every line, watch in @watches {
    is_covered(watch, @cpu.wiring.ranks[line], @blocking, @cpu)
  }

  // The quick path's limits are never out of date.
  claim (@quick_cycles, @unwatched_cycles) == quick_limits(@cpu, @steps, @blocking)
  claim every method { @interrupts == old @interrupts and @options == old @options }

// Starts at cycle 0, in the main program, with nothing masked. An interrupt's line is its position
// in the list.
pub fn Investigator.new(interrupts: [Interrupt], options: Options = Options {}) -> Investigator {
  require interrupts.size <= max_lines
  claim result.interrupts == interrupts and result.options == options
  claim result.now() == 0 and result.history() == [] and result.open_masks() == []
  claim result.started_afresh_at() is none
  claim every line in 0..interrupts.size {
    result.pending(line) is none and result.served(line) == []
  }

  Investigator {
    interrupts,
    cpu: Controller(Wiring(interrupts.map(interrupt => interrupt.priority), options.entry_cycles)),
    watches: List.filled_by(interrupts.size, line => {
      late = interrupts[line].deadline.map(deadline => Lateness(deadline, options.groups_kept))
      Watch(line, options.delays_kept, late)
    }),
    steps: Journal(interrupts.size * (options.delays_kept + 1), options.steps_listed),
    blocking: Blockages(interrupts.size, options.blockages_kept),
    options: proof_only(options),
  }
}

// Takes the simulation's next event, or fails if the controller couldn't have produced it.
pub inline fn Investigator.observe(edit self, event: Event) fails Refusal {
  claim if fails { identical(self, old self) }
  claim if succeeds { @has_observed(old self, event) }
  claim if (old self).is_plainly_possible(event) { succeeds }
  claim same as Investigator.observe_in_full
  claim never allocates
  claim terminates

  if event is :execute(address, cycles) {
    if cycles <= @unwatched_cycles and @cpu.try_execute(address, cycles) { return }
    if cycles <= @quick_cycles and @steps.has_room() and @cpu.try_execute(address, cycles) {
      return @steps.write(:instruction(address, cycles))
    }
  }

  @observe_in_full(event)
}

inline fn Investigator.observe_in_full(edit self, event: Event) fails Refusal {
  claim if succeeds { @has_observed(old self, event) }
  claim if (old self).is_plainly_possible(event) { succeeds }

  match event {
    :request(line, at) => @request(line, at)
    :execute(address, cycles) => @execute(address, cycles)
    :sleep(address, cycles) => @sleep(address, cycles)
    :mask(address, cycles, level) => @mask(address, cycles, level)
    :unmask(address, cycles) => @unmask(address, cycles)
    :enter(line) => @enter(line)
    :leave(address, cycles) => @leave(address, cycles)
  }
}

fn Investigator.request(edit self, line: Line, at: Int) fails Refusal {
  claim if succeeds { @has_observed(old self, :request(line, at)) }
  claim if (old self).is_plainly_possible(:request(line, at)) { succeeds }

  @cpu.request(line, at)
  @watches[line].request(Time(at), @cpu, edit @steps, proof_only(old @cpu))
  @blocking.request(line, Time(at), @cpu)
  (@quick_cycles, @unwatched_cycles) = quick_limits(@cpu, @steps, @blocking)
}

fn Investigator.execute(edit self, address: Address, cycles: Cycles) fails Refusal {
  claim if succeeds { @has_observed(old self, :execute(address, cycles)) }
  claim if (old self).is_plainly_possible(:execute(address, cycles)) { succeeds }

  @cpu.execute(address, cycles)
  @steps.add(:instruction(address, cycles))
  @blocking.execute(address, cycles, @cpu)
  (@quick_cycles, @unwatched_cycles) = quick_limits(@cpu, @steps, @blocking)
}

fn Investigator.sleep(edit self, address: Address, cycles: Cycles) fails Refusal {
  claim if succeeds { @has_observed(old self, :sleep(address, cycles)) }
  claim if (old self).is_plainly_possible(:sleep(address, cycles)) { succeeds }

  @cpu.sleep(address, cycles)
  @steps.add(:instruction(address, cycles))
  @blocking.sleep(cycles, @cpu)
  (@quick_cycles, @unwatched_cycles) = quick_limits(@cpu, @steps, @blocking)
}

fn Investigator.mask(edit self, address: Address, cycles: Cycles, level: Level) fails Refusal {
  claim if succeeds { @has_observed(old self, :mask(address, cycles, level)) }
  claim if (old self).is_plainly_possible(:mask(address, cycles, level)) { succeeds }

  @cpu.mask(address, cycles, level)
  @steps.add(:instruction(address, cycles))
  @blocking.mask(address, cycles, @cpu)
  (@quick_cycles, @unwatched_cycles) = quick_limits(@cpu, @steps, @blocking)
}

fn Investigator.unmask(edit self, address: Address, cycles: Cycles) fails Refusal {
  claim if succeeds { @has_observed(old self, :unmask(address, cycles)) }

  @cpu.unmask(address, cycles)
  @steps.add(:instruction(address, cycles))
  @blocking.release(address, cycles, @cpu)
  (@quick_cycles, @unwatched_cycles) = quick_limits(@cpu, @steps, @blocking)
}

fn Investigator.enter(edit self, line: Line) fails Refusal {
  claim if succeeds { @has_observed(old self, :enter(line)) }
  claim if (old self).is_plainly_possible(:enter(line)) { succeeds }

  previous = @cpu.last_step()
  @cpu.enter(line)
  @watches[line].serve(@cpu, edit @steps, proof_only(old @cpu))
  @steps.add(:entry(line))
  @blocking.enter(line, previous, @cpu)

  // Any other line that's pending was outranked, so its blockage goes on.
  prove every other, watch in @watches {
    other == line or is_covered(watch, @cpu.wiring.ranks[other], @blocking, @cpu)
  } by {
    if other != line {
      stays_covered(watch, @cpu.wiring.ranks[other], old self, @blocking, @cpu)
    }
  }

  (@quick_cycles, @unwatched_cycles) = quick_limits(@cpu, @steps, @blocking)
}

fn Investigator.leave(edit self, address: Address, cycles: Cycles) fails Refusal {
  claim if succeeds { @has_observed(old self, :leave(address, cycles)) }

  handler = @cpu.ledger.running
  @cpu.leave(address, cycles)
  @steps.add(:leave(address, cycles, Line(handler)))
  @blocking.release(address, cycles, @cpu)
  (@quick_cycles, @unwatched_cycles) = quick_limits(@cpu, @steps, @blocking)
}

inline fn quick_limits(cpu: Controller, steps: Journal, blocking: Blockages) -> (Int, Int) {
  quick_cycles = if cpu.due() is none { blocking.short_cycles } else { 0 }
  (quick_cycles, if steps.is_recording() { 0 } else { quick_cycles })
}

// Forgets what has been found so far, on every line, while the simulation carries on. A request
// that's pending is kept whole, and so is a blockage that's ongoing or that it has waited in. To
// keep nothing, call this when the last step's requests have all been reported, no mask is open,
// no handler is running and no line is due.
pub fn Investigator.start_afresh(edit self) {
  claim @is_in_step_with(old self) and @now() == (old self).now() and @due() == (old self).due()
  claim @started_afresh_at() == @now()
  claim every line in 0..@interrupts.size {
    @served(line) == [] and @pending(line) == (old self).pending(line)
  }

  claim every line in 0..@interrupts.size {
    if @due() is none and not @is_blocked(line) { @estimate(line) is none }
  }

  claim never allocates
  claim terminates

  due_has_waited = @due() is some(due) and @watches[due].has_waited(@cpu.now())
  for line in 0..@watches.size {
    invariant @watches.size == (old @watches).size
    invariant every at, watch in @watches {
      was = (old @watches)[at]
      if at < line { watch.is_fresh_from(was, @cpu, @steps) } else { identical(watch, was) }
    }

    @watches[line].start_afresh(proof_only(@cpu), proof_only(@steps))
  }

  @blocking.start_afresh(due_has_waited, @cpu)

  // Any line that's pending and isn't due is blocked or outranked, so its blockage is ongoing.
  prove every line in 0..@watches.size {
    rank = @cpu.wiring.ranks[line]
    if @cpu.is_pending(line) and rank >= @cpu.blocked() {
      @cpu.due() is some(due) and (line == due or rank < @cpu.wiring.ranks[due])
    }
  }

  @fresh_start = @cpu.now()
  (@quick_cycles, @unwatched_cycles) = quick_limits(@cpu, @steps, @blocking)
}

// The cycle at which it last started afresh. It's none if it never has.
pub fn Investigator.started_afresh_at(self) -> Int? { @fresh_start }

// The cycle at which the last step ended.
pub fn Investigator.now(self) -> Int { @cpu.now() }

// The line whose handler has to be entered before another instruction runs. A simulator can ask
// this after each step, in place of having an interrupt controller of its own.
pub fn Investigator.due(self) -> Line? {
  spec priorities = @interrupts.map(interrupt => interrupt.priority)
  claim if result is some(due) { due < @interrupts.size and @pending(due) is not none }
  claim every line in 0..@interrupts.size {
    if result is some(due) and line != due and @pending(line) is not none {
      goes_after(priorities, line, due)
    }
  }

  @cpu.due()
}

pub fn Investigator.totals(self, line: Line) -> Totals {
  require line < @interrupts.size
  claim result.requests == result.latencies.count + result.lost + Int(result.is_pending)
  claim result.is_pending == (@pending(line) is not none)
  claim result.lost == @served(line).sum(each => each.wait.lost) + (@pending(line)?.lost else 0)
  claim result.latencies.holds(@served(line).map(each => each.cycles))

  @watches[line].totals()
}

// The longest delays of the requests that were served, longest first. The earlier one wins a tie.
pub fn Investigator.worst_delays(self, line: Line) -> List<Delay> {
  require line < @interrupts.size
  claim every worst in result {
    worst.adds_up() and worst.blames_fairly(@interrupts[line].priority)
  }

  claim every worst in result {
    worst.is_true_to(@history()) and worst.lists_at_least(@options.steps_listed)
  }

  // The last steps are listed, and then the handler's entry.
  claim every worst in result { worst.lists_last(min(@options.steps_listed, 1024) + 1) }

  claim result.size == min(@options.delays_kept, @served(line).size)
  claim every place, worst in result {
    worst.line == line
      and @served(line).has(served_as(worst))
      and is_in_place(worst.cycles, place, @served(line))
  }

  @watches[line].worst_delays(@cpu, @steps)
}

// The delay so far of a request that's still pending, which is all there is of one that's starved.
pub fn Investigator.pending_delay(self, line: Line) -> Delay? {
  require line < @interrupts.size
  claim if result is some(pending) {
    pending.adds_up() and pending.blames_fairly(@interrupts[line].priority)
  }

  claim if result is some(pending) {
    pending.is_true_to(@history())
      and pending.lists_at_least(@options.steps_listed)
      and pending.lists_last(min(@options.steps_listed, 1024))
  }

  claim (result is none) == (@pending(line) is none)
  claim if result is some(delay) {
    delay.line == line
      and delay.cycles == @now() - delay.requested_at
      and @pending(line) == Wait { requested_at: delay.requested_at, lost: delay.lost }
  }

  record = try @watches[line].pending_record(@cpu)
  record.explain(line, @cpu.wiring, @steps)
}

// The longest stretches in which a request on this line couldn't have been accepted, longest first.
// Only each culprit's longest is given, so that one which recurs doesn't hide the others.
pub fn Investigator.longest_blockages(self, line: Line) -> List<Blockage> {
  require line < @interrupts.size
  claim every blockage in result { blockage.culprit.is_among(@interrupts.size) }
  claim result.is_empty() == (@blocking.longest_cycles(@cpu.wiring.ranks[line], @now()) == 0)
  claim every each in @served(line) {
    result.first() is some(longest) and each.cycles <= longest.cycles + @options.entry_cycles
  }

  @blocking.longest_for(@cpu.wiring.ranks[line], @cpu)
}

// How late this interrupt would have been, had it arrived as its longest blockage began. That says
// nothing about paths that the firmware didn't take. It's none until there has been a blockage.
pub fn Investigator.estimate(self, line: Line) -> Estimate? {
  require line < @interrupts.size

  // No request was later than this, and one that's pending wouldn't be if it were accepted now.
  claim every each in @served(line) { result is some(estimate) and each.cycles <= estimate.cycles }
  claim if @pending(line) is some(wait) and wait.requested_at < @now() {
    result is some(estimate)
      and @now() - wait.requested_at + @options.entry_cycles <= estimate.cycles
  }

  longest = @longest_blockages(line)
  blockage = try longest.first()
  Estimate { cycles: blockage.cycles + @cpu.wiring.entry_cycles, blockage }
}

// How the line has kept its deadline in the run so far. It's none if the line has no deadline.
// Like the estimate, `met` says nothing about paths that the firmware didn't take.
pub fn Investigator.deadline_status(self, line: Line) -> DeadlineStatus? {
  require line < @interrupts.size
  claim result?.deadline == @interrupts[line].deadline
  claim if result is some(status) {
    status.late == @served(line).count(each => each.cycles > status.deadline)
      and status.is_overdue
        == (@pending(line) is some(wait)
          and @now() - wait.requested_at + @options.entry_cycles > status.deadline)
      and (status.verdict is :missed) == (status.late > 0 or status.is_overdue)
  }

  claim if result is some(status) and status.verdict is not :missed {
    (status.verdict is :at_risk)
      == ((@estimate(line)?.cycles else @options.entry_cycles) > status.deadline)
  }

  // One late delay is enough, whatever has happened since.
  claim every each in @served(line) {
    if result is some(status) and status.verdict is not :missed { each.cycles <= status.deadline }
  }

  entry_cycles = @cpu.wiring.entry_cycles
  @watches[line].lateness?.status(
    soonest: @pending_cycles(line).map(waited => waited + entry_cycles),
    estimate: @estimate(line)?.cycles else entry_cycles,
  )
}

// All of the line's late delays, grouped by culprit. The group with the most comes first, then the
// one with the longer worst delay, then the one with the earlier. The others, if any, come last.
pub fn Investigator.late_groups(self, line: Line) -> List<LateGroup> {
  require line < @interrupts.size
  spec late = @served(line).filter(each => @is_late(each, line))
  claim result.sum(group => group.late) == late.size
  claim result.sum(group => group.lost) == late.sum(each => each.wait.lost)
  claim every group in result { group.late > 0 and late.has(group.worst.served()) }
  claim every group in result { group.worst.adds_up() and group.is_true_to(@history()) }
  claim every group in result {
    group.blames_fairly(@interrupts[line].priority) and group.can_be_shown(@interrupts.size)
  }

  // An importer's release has to find this proof afresh, and may not without these two steps.
  prove @watches[line].late_waits() == late
  prove @cpu.wiring.priorities[@watches[line].line] == @interrupts[line].priority
  @watches[line].late_groups(@cpu)
}

// The reports ask these three, which never hold a whole listing.
internal fn Investigator.pending_cycles(self, line: Line) -> Int? {
  require line < @interrupts.size

  @watches[line].pending_record(@cpu)?.cycles()
}

internal fn Investigator.pending_digest(self, line: Line) -> Digest? {
  require line < @interrupts.size
  claim if result is some(digest) { @can_report(digest, line) }

  @watches[line].pending_record(@cpu)?.digest(line, @cpu.wiring, @steps)
}

internal fn Investigator.worst_digest(self, line: Line, place: Size) -> Digest? {
  require line < @interrupts.size
  claim if result is some(digest) { @can_report(digest, line) }
  claim result is none or place < @options.delays_kept

  @watches[line].worst_record(place)?.digest(line, @cpu.wiring, @steps)
}

// A table for a person to read, with a row for each interrupt.
pub fn Investigator.summary(self) -> Text {
  Report { subject: self, locate: hex_address }.summary()
}

// One interrupt's histogram, blockages and worst delays, for a person to read. To show symbols in
// place of addresses, pass a named function, as in `symbol_at(_, firmware)`.
pub fn Investigator.details(
  self,
  line: Line,
  take locate: fn(Address) -> Text = hex_address,
) -> Text {
  require line < @interrupts.size

  Report { subject: self, locate }.details(line)
}
