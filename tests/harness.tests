// Gives the same events to the package and to the model, and compares their findings.
import latency { Blockage, Delay, Event, Interrupt, Investigator, Line, Options }
import random { Rng }
import ./model { Model, Wait }

pub data Run { real: Investigator, plain: Model, options: Options, trace: List<Event> }

pub fn Run.lines(self) -> List<Line> { List.filled_by(@plain.priorities.size, line => Line(line)) }

pub fn Run.new(interrupts: [Interrupt], options: Options) -> Run {
  priorities = interrupts.map(interrupt => Int(interrupt.priority))
  Run {
    real: Investigator(interrupts, options),
    plain: Model { priorities, entry_cycles: options.entry_cycles },
    options,
    trace: [],
  }
}

// Gives an event to both, and checks that they accept the same ones.
pub fn Run.offer(edit self, event: Event) {
  if @plain.allows(event) {
    @real.observe(event)
    @plain.observe(event)
    @trace.push(event)
  } else {
    expect @real.observe(event) fails _
  }

  expect @real.due() == @plain.due() and @real.now() == @plain.now
}

pub fn Run.start_afresh(edit self) {
  @real.start_afresh()
  @plain.start_afresh()
  expect @real.due() == @plain.due() and @real.now() == @plain.now
  expect @real.started_afresh_at() == @plain.now
}

// Each turn either starts afresh or offers an event that it draws, and then makes the check. That's
// given a random line, in case it's too slow to make on all of them.
pub fn Run.play(
  edit self,
  edit rng: Rng,
  turns: Size,
  draw: fn(edit Rng, Model) -> Event,
  afresh_chance: F64,
  check: fn(Run, Line),
) {
  for _ in 0..turns {
    if rng.chance(afresh_chance) { @start_afresh() } else { @offer(draw(edit rng, @plain)) }
    check(self, rng.below(@plain.priorities.size))
  }
}

pub fn Run.expect_totals(self, line: Line) {
  totals = @real.totals(line)
  waits = @plain.waits.filter(wait => wait.line == line)
  expect totals.requests == waits.sum(wait => wait.requests.size)
  expect totals.lost == waits.sum(wait => wait.requests.size - 1)
  expect totals.is_pending == @plain.pending().has(line)
  expect totals.latencies.count == @plain.served(line).size
}

pub fn Run.expect_histogram(self, line: Line) {
  histogram = @real.totals(line).latencies
  latencies = @plain.served(line).map(wait => @plain.cycles_of(wait))
  expect histogram.shortest() == latencies.min() and histogram.longest() == latencies.max()
  expect histogram.mean()
    == if latencies.is_empty() { none } else { F64(latencies.sum()) / F64(latencies.size) }
  expect histogram.buckets().sum(bucket => bucket.count) == latencies.size
  for bucket in histogram.buckets() {
    expect bucket.count == latencies.count(cycles => bucket.shortest <= cycles <= bucket.longest)
  }
}

fn Run.expect_explains(self, delay: Delay, wait: Wait) {
  expect delay.line == wait.line and delay.lost == wait.requests.size - 1
  expect delay.requested_at == wait.start() and delay.cycles == @plain.cycles_of(wait)
  expect Map.of(delay.causes, share => (share.cause, share.cycles)) == @plain.causes_of(wait)
  expect delay.causes.sum(share => share.cycles) == delay.cycles
  expect delay.causes.is_sorted_by(share => -share.cycles)
  expect delay.listing == @plain.listing_of(wait, @options.steps_listed)
}

pub fn Run.expect_worst_delays(self, line: Line) {
  waits = @plain.served(line).sorted_by(wait => -@plain.cycles_of(wait))
  delays = @real.worst_delays(line)
  expect delays.size == min(waits.size, @options.delays_kept)
  for at, delay in delays { @expect_explains(delay, waits[at]) }
}

pub fn Run.expect_pending_delay(self, line: Line) {
  match @plain.waits.first_where(wait => wait.line == line and wait.served_at is none) {
    some(wait) => {
      delay = @real.pending_delay(line) else panic("the model has a request pending")
      @expect_explains(delay, wait)
    }
    none => expect @real.pending_delay(line) is none
  }
}

pub fn Run.expect_blockages(self, line: Line) {
  sorted = @plain.blockages(line).sorted_by(blockage => -blockage.cycles)
  longest = sorted.group_by(blockage => blockage.culprit).map((_, group) => group[0])
  expect @real.longest_blockages(line) == longest.first_items(@options.blockages_kept)
  expect @real.estimate(line)?.cycles
    == sorted.first().map(blockage => blockage.cycles + @options.entry_cycles)
}

pub fn Run.expect_deadline_status(self, line: Line) {
  expect @real.deadline_status(line)
    == @real.interrupts[line].deadline.map(deadline => @plain.status(line, deadline))
}

pub fn Run.expect_late_groups(self, line: Line) {
  groups = @real.late_groups(line)
  deadline = @real.interrupts[line].deadline else {
    expect groups.is_empty()
    return
  }

  expected = @plain.groups(line, deadline, @options.groups_kept)
  expect groups.size == expected.size
  for at, (culprit, waits) in expected {
    (group, worst, wait) = (groups[at], groups[at].worst, waits[0])
    expect group.culprit == culprit and group.late == waits.size
    expect group.lost == waits.sum(each => each.requests.size - 1)
    expect worst.requested_at == wait.start() and worst.cycles == @plain.cycles_of(wait)
    expect worst.lost == wait.requests.size - 1
    expect Map.of(worst.causes, share => (share.cause, share.cycles)) == @plain.causes_of(wait)
    expect worst.causes.is_sorted_by(share => -share.cycles)
  }
}

pub fn Run.expect_findings(self, line: Line) {
  @expect_totals(line)
  @expect_histogram(line)
  @expect_worst_delays(line)
  @expect_pending_delay(line)
  @expect_blockages(line)
  @expect_deadline_status(line)
  @expect_late_groups(line)
}

pub fn Run.expect_all_findings(self) {
  for line in @lines() { @expect_findings(line) }
}

// Runs it again to the end of a blockage, with a request added as that began.
pub fn Run.replay_through(self, blockage: Blockage, line: Line) -> Investigator {
  var replay = Investigator(@real.interrupts, Options { ..@options, delays_kept: 1 })
  var has_arrived = false
  for event in @trace {
    if replay.now() == blockage.start + blockage.cycles and event is not :request(_, _) { break }
    replay.observe(event)
    if not has_arrived and replay.now() > blockage.start {
      replay.observe(:request(line, blockage.start))
      has_arrived = true
    }
  }

  replay
}

// This goes by the causes of a real delay, so it doesn't rest on the model's idea of a culprit.
pub fn Run.expect_culprits_took_most(self, line: Line) {
  for blockage in @real.longest_blockages(line) {
    delay = @replay_through(blockage, line).pending_delay(line) else panic("it's still waiting")
    expect delay.cycles == blockage.cycles
    expect delay.causes.first_where(share => share.cause == blockage.culprit)?.cycles
      == delay.causes.map(share => share.cycles).max()
  }
}
