// Compares the package with the model, on random runs.
import latency { Address, Blockage, Deadline, Delay, Event, Interrupt, Investigator, Line, Options }
import random { Rng }
import sim
import ./model { Model, Wait }
import ./random_events { random_event, stormy_event }

data Run { real: Investigator, plain: Model, options: Options, trace: List<Event> }

fn Run.lines(self) -> List<Line> { List.filled_by(@plain.priorities.size, line => Line(line)) }

// An instruction that usually follows the one at this address, but may be anywhere and very slow.
fn next_instruction(edit rng: Rng, edit address: Address) -> Event {
  address = if rng.chance(0.9) { address +% 2 } else { Address.wrap(rng.next() >> rng.below(64)) }
  :execute(address, 1 + rng.below(if rng.chance(0.99) { 7 } else { 1 << rng.below(48) }))
}

fn random_options(edit rng: Rng) -> Options {
  Options {
    entry_cycles: 1 + rng.below(12),
    delays_kept: rng.below(5),
    steps_listed: [0, 5, 70, 800, 4096][rng.below(5)],
    blockages_kept: 1 + rng.below(8),
    groups_kept: [0, 1, 2, 5, 32][rng.below(5)],
  }
}

fn random_priorities(edit rng: Rng, line_count: Size) -> List<Int> {
  List.filled_by(line_count, _ => [1, 4, 5, 9, 15][rng.below(5)])
}

// Most lines get one, and it's often close to the length of an entry.
fn random_deadline(edit rng: Rng) -> Deadline? {
  if rng.chance(0.25) { none } else { 1 + rng.below([15, 40, 1000][rng.below(3)]) }
}

fn Run.new(edit rng: Rng, priorities: [Int], options: Options) -> Run {
  interrupts = priorities.map(priority => {
    Interrupt { name: "", priority, deadline: random_deadline(edit rng) }
  })

  Run {
    real: Investigator(interrupts, options),
    plain: Model { priorities, entry_cycles: options.entry_cycles },
    options,
    trace: [],
  }
}

// Gives an event to both, and checks that they accept the same ones.
fn Run.offer(edit self, event: Event) {
  if @plain.allows(event) {
    @real.observe(event)
    @plain.observe(event)
    @trace.push(event)
  } else {
    expect @real.observe(event) fails _
  }

  expect @real.due() == @plain.due() and @real.now() == @plain.now
}

fn Run.start_afresh(edit self) {
  @real.start_afresh()
  @plain.start_afresh()
  expect @real.due() == @plain.due() and @real.now() == @plain.now
  expect @real.started_afresh_at() == @plain.now
}

// Some runs have long stretches of instructions, and some start afresh.
fn random_run(seed: u64) -> Run {
  var rng = random.new(seed)
  line_count = if rng.chance(0.1) { 32 } else { rng.below(7) }
  priorities = random_priorities(edit rng, line_count)
  options = random_options(edit rng)
  var run = Run(edit rng, priorities, options)
  has_stretches = line_count < 32 and rng.chance(0.2)
  starts_afresh = rng.chance(0.3)
  var stretch_left = 0, address: Address = 0
  for _ in 0..rng.below(if has_stretches { 5000 } else { 800 }) {
    if has_stretches and stretch_left == 0 and run.plain.due() is none and rng.chance(0.05) {
      stretch_left = rng.below(1 << rng.below(13))
    }

    event = if stretch_left > 0 {
      stretch_left -= 1
      next_instruction(edit rng, edit address)
    } else {
      random_event(edit rng, run.plain)
    }

    run.offer(event)
    if starts_afresh and rng.chance(0.005) { run.start_afresh() }
  }

  run
}

fn Run.expect_totals(self, line: Line) {
  totals = @real.totals(line)
  waits = @plain.waits.filter(wait => wait.line == line)
  expect totals.requests == waits.sum(wait => wait.requests.size)
  expect totals.lost == waits.sum(wait => wait.requests.size - 1)
  expect totals.is_pending == @plain.pending().has(line)
  expect totals.latencies.count == @plain.served(line).size
}

test "every request is served, lost or pending" (seed: u64) {
  run = random_run(seed)
  for line in run.lines() { run.expect_totals(line) }
}

fn Run.expect_histogram(self, line: Line) {
  histogram = @real.totals(line).latencies
  latencies = @plain.served(line).map(wait => @plain.cycles_of(wait))
  expect histogram.shortest() == latencies.min() and histogram.longest() == latencies.max()
  expect histogram.mean()
    == if latencies.is_empty() { none } else { F64(latencies.sum()) / F64(latencies.size) }
  expect histogram.buckets().sum(bucket => bucket.count) == latencies.size
  for bucket in histogram.buckets() {
    expect bucket.count == latencies.count(cycles => bucket.shortest <= cycles <= bucket.longest)
  }
}

test "every latency is in its histogram" (seed: u64) {
  run = random_run(seed)
  for line in run.lines() { run.expect_histogram(line) }
}

fn Run.expect_explains(self, delay: Delay, wait: Wait) {
  expect delay.line == wait.line and delay.lost == wait.requests.size - 1
  expect delay.requested_at == wait.start() and delay.cycles == @plain.cycles_of(wait)
  expect Map.of(delay.causes, share => (share.cause, share.cycles)) == @plain.causes_of(wait)
  expect delay.causes.sum(share => share.cycles) == delay.cycles
  expect delay.causes.is_sorted_by(share => -share.cycles)
  expect delay.listing == @plain.listing_of(wait, @options.steps_listed)
}

fn Run.expect_worst_delays(self, line: Line) {
  waits = @plain.served(line).sorted_by(wait => -@plain.cycles_of(wait))
  delays = @real.worst_delays(line)
  expect delays.size == min(waits.size, @options.delays_kept)
  for at, delay in delays { @expect_explains(delay, waits[at]) }
}

test "the delays that are kept are the worst, and each is explained" (seed: u64) {
  run = random_run(seed)
  for line in run.lines() { run.expect_worst_delays(line) }
}

fn Run.expect_pending_delay(self, line: Line) {
  match @plain.waits.first_where(wait => wait.line == line and wait.served_at is none) {
    some(wait) => {
      delay = @real.pending_delay(line) else panic("the model has a request pending")
      @expect_explains(delay, wait)
    }
    none => expect @real.pending_delay(line) is none
  }
}

test "a pending request's delay so far is explained" (seed: u64) {
  run = random_run(seed)
  for line in run.lines() { run.expect_pending_delay(line) }
}

// When each activity of a delay first ran, how often, and for how many cycles in all.
fn tallies_of(delay: Delay) -> List<Text> {
  delay.listing.group_by(row => row.activity).map((_, rows) => {
    "+{rows[0].start - delay.requested_at} {rows.size} {rows.sum(row => row.cycles)}"
  })
}

test "a report's listings have the figures of the delays that they show" (seed: u64) {
  run = random_run(seed)
  for line in run.lines() {
    var delays = run.real.worst_delays(line)
    if run.real.pending_delay(line) is some(pending) { delays.insert(0, pending) }
    details = run.real.details(line)
    rows = details.lines().filter(row => row.trim().starts_with("+"))
    expect rows.map(row => row.words().list()[..3].join(" ")) == delays.flat_map(tallies_of)
  }
}

fn Run.expect_blockages(self, line: Line) {
  sorted = @plain.blockages(line).sorted_by(blockage => -blockage.cycles)
  longest = sorted.group_by(blockage => blockage.culprit).map((_, group) => group[0])
  expect @real.longest_blockages(line) == longest.first_items(@options.blockages_kept)
  expect @real.estimate(line)?.cycles
    == sorted.first().map(blockage => blockage.cycles + @options.entry_cycles)
}

test "the longest blockages are found, one for each culprit" (seed: u64) {
  run = random_run(seed)
  for line in run.lines() { run.expect_blockages(line) }
}

test "no request was ever later than the estimate" (seed: u64) {
  run = random_run(seed)
  for wait in run.plain.waits {
    estimate = run.real.estimate(wait.line)?.cycles else 0
    expect run.plain.cycles_of(wait) <= estimate
  }
}

test "both reports say \"at least\" just when an estimate's blockage is ongoing" (seed: u64) {
  run = random_run(seed)
  summary = run.real.summary()
  rows = summary.lines()[if run.plain.fresh_starts.is_empty() { 1 } else { 2 }..]
  for line in run.lines() {
    longest = run.plain.blockages(line).sorted_by(blockage => -blockage.cycles)
    is_ongoing = longest.first()?.is_ongoing else false
    expect rows[line].contains("at least") == is_ongoing
    expect run.real.details(line).contains("at least") == is_ongoing
  }
}

test "a request that arrives as the longest blockage begins is as late as estimated" (seed: u64) {
  run = random_run(seed)
  if run.lines().is_empty() { return }
  line = Line(Sim.below(run.lines().size))
  estimate = run.real.estimate(line) else return
  var replay = run.replay_through(estimate.blockage, line)
  expect (replay.due() == line) == not estimate.blockage.is_ongoing
  if estimate.blockage.is_ongoing { return }
  if run.real.started_afresh_at() is not none { replay.start_afresh() }  // It may have had worse.
  replay.observe(:enter(line))
  expect replay.worst_delays(line)[0].cycles == estimate.cycles
}

fn Run.expect_deadline_status(self, line: Line) {
  expect @real.deadline_status(line)
    == @real.interrupts[line].deadline.map(deadline => @plain.status(line, deadline))
}

test "late delays and overdue requests are found, and give the verdict" (seed: u64) {
  run = random_run(seed)
  for line in run.lines() { run.expect_deadline_status(line) }
}

fn Run.expect_late_groups(self, line: Line) {
  groups = @real.late_groups(line)
  deadline = @real.interrupts[line].deadline else {
    expect groups.is_empty()
    return
  }

  expected = @plain.groups(line, deadline, @options.groups_kept)
  expect groups.size == expected.size
  for at, (culprit, waits) in expected {
    (group, worst, wait) = (groups[at], groups[at].worst, waits[0])
    expect group.culprit == culprit and group.late == waits.size
    expect group.lost == waits.sum(each => each.requests.size - 1)
    expect worst.requested_at == wait.start() and worst.cycles == @plain.cycles_of(wait)
    expect worst.lost == wait.requests.size - 1
    expect Map.of(worst.causes, share => (share.cause, share.cycles)) == @plain.causes_of(wait)
    expect worst.causes.is_sorted_by(share => -share.cycles)
  }
}

test "every late delay is in its culprit's group, or else among the others" (seed: u64) {
  run = random_run(seed)
  for line in run.lines() { run.expect_late_groups(line) }
}

// With so few lengths to choose from, causes and groups often tie.
test "culprits and groups are right when every step is one cycle or two" (seed: u64) {
  var rng = random.new(seed)
  interrupts =
    List.filled_by(6, _ => Interrupt { name: "", priority: 1 + rng.below(6), deadline: 1 })
  options = Options { entry_cycles: 1 + rng.below(2), steps_listed: 0 }
  plain = Model {
    priorities: interrupts.map(each => each.priority),
    entry_cycles: options.entry_cycles,
  }

  var run = Run { real: Investigator(interrupts, options), plain, options, trace: [] }
  for _ in 0..500 {
    run.offer(match random_event(edit rng, run.plain) {
      :execute(address, cycles) | :sleep(address, cycles) => :execute(address, 1 + cycles % 2)
      :mask(address, _, level) => :mask(address, 1, level)
      :unmask(address, _) => :unmask(address, 1)
      :leave(address, _) => :leave(address, 1)
      event => event
    })
  }

  for line in run.lines() { run.expect_late_groups(line) }
}

fn Run.expect_findings(self, line: Line) {
  @expect_totals(line)
  @expect_histogram(line)
  @expect_worst_delays(line)
  @expect_pending_delay(line)
  @expect_blockages(line)
  @expect_deadline_status(line)
  @expect_late_groups(line)
}

test "the findings are right after every event, and not just the last" (seed: u64) {
  var rng = random.new(seed)
  priorities = random_priorities(edit rng, 1 + rng.below(4))
  options = random_options(edit rng)
  var run = Run(edit rng, priorities, options)
  for _ in 0..120 {
    run.offer(random_event(edit rng, run.plain))
    for line in run.lines() { run.expect_findings(line) }
  }
}

test "the findings are right after every event, however often a run starts afresh" (seed: u64) {
  var rng = random.new(seed)
  priorities = random_priorities(edit rng, 1 + rng.below(5))
  options = random_options(edit rng)
  var run = Run(edit rng, priorities, options)
  how_often = [0.02, 0.1, 0.4][rng.below(3)]
  for _ in 0..150 {
    if rng.chance(how_often) {
      run.start_afresh()
    } else {
      run.offer(random_event(edit rng, run.plain))
    }

    for line in run.lines() { run.expect_findings(line) }
  }
}

// Makes the check after each event of a storm, and after each fresh start in it.
fn through_storm(seed: u64, check: fn(Run, Line)) {
  var rng = random.new(seed)
  priorities = List.filled_by(2 + rng.below(4), _ => 1 + rng.below(6))
  options = Options { entry_cycles: 1 + rng.below(3), steps_listed: 0, blockages_kept: 8 }
  var run = Run(edit rng, priorities, options)
  how_often = [0.0, 0.05, 0.3][rng.below(3)]
  for _ in 0..200 {
    if rng.chance(how_often) {
      run.start_afresh()
    } else {
      run.offer(stormy_event(edit rng, run.plain))
    }

    check(run, rng.below(priorities.size))
  }
}

test "the longest blockages are right all through a storm" (seed: u64) {
  through_storm(seed, (run, _) => {
    for line in run.lines() { run.expect_blockages(line) }
  })
}

// Runs it again to the end of a blockage, with a request added as that began.
fn Run.replay_through(self, blockage: Blockage, line: Line) -> Investigator {
  var replay = Investigator(@real.interrupts, Options { ..@options, delays_kept: 1 })
  var has_arrived = false
  for event in @trace {
    if replay.now() == blockage.start + blockage.cycles and event is not :request(_, _) { break }
    replay.observe(event)
    if not has_arrived and replay.now() > blockage.start {
      replay.observe(:request(line, blockage.start))
      has_arrived = true
    }
  }

  replay
}

// This goes by the causes of a real delay, so it doesn't rest on the model's idea of a culprit.
fn Run.expect_culprits_took_most(self, line: Line) {
  for blockage in @real.longest_blockages(line) {
    delay = @replay_through(blockage, line).pending_delay(line) else panic("it's still waiting")
    expect delay.cycles == blockage.cycles
    expect delay.causes.first_where(share => share.cause == blockage.culprit)?.cycles
      == delay.causes.map(share => share.cycles).max()
  }
}

test "nothing is to blame for more of a blockage than its culprit" (seed: u64) {
  run = random_run(seed)
  for line in run.lines() { run.expect_culprits_took_most(line) }
  through_storm(seed, (stormy, line) => stormy.expect_culprits_took_most(line))
}

// Handlers come and go among the unlisted steps here, so the last rows often begin inside several.
test "a few steps from each end are right, however the handlers nest between them" (seed: u64) {
  var rng = random.new(seed)
  priorities = List.filled_by(8, _ => 1 + rng.below(15))
  options = Options { steps_listed: 1 + rng.below(8) }
  var run = Run(edit rng, priorities, options)
  for _ in 0..500 {
    run.offer(random_event(edit rng, run.plain))
    run.expect_pending_delay(rng.below(8))
  }

  for line in run.lines() { run.expect_worst_delays(line) }
}

// Gives 32 lines bursts of any events, between stretches of instructions that are often longer than
// the journal's ring or the listing. Some lines are compared after each stretch, and all at the
// end.
fn long_run(
  edit rng: Rng,
  options: Options,
  event_count: Size,
  starts_afresh: Bool = false,
) -> Run {
  priorities = List.filled_by(32, _ => 1 + rng.below(15))
  var run = Run(edit rng, priorities, options), address: Address = 0
  while run.trace.size < event_count {
    for _ in 0..rng.below(150) { run.offer(random_event(edit rng, run.plain)) }
    while run.plain.due() is some(due) { run.offer(:enter(due)) }
    for _ in 0..rng.below([300, 2500, 6024][rng.below(3)]) {
      run.offer(next_instruction(edit rng, edit address))
    }

    for _ in 0..2 { run.expect_findings(rng.below(32)) }
    if starts_afresh and rng.chance(0.3) { run.start_afresh() }
  }

  for line in run.lines() { run.expect_findings(line) }
  run
}

test "the findings are right when 32 lines wait through long stretches" (seed: u64) {
  set_time_limit(120s)
  var rng = random.new(seed)
  options = random_options(edit rng)
  _ = long_run(edit rng, options, 6000)
}

test "the findings are right in a long run at the default options" {
  set_time_limit(120s)
  var rng = random.new(1)
  run = long_run(edit rng, Options {}, 60_000)
  overflows = run.lines().count(line => run.real.worst_delays(line)
    .any(delay => { delay.listing.any(row => row.activity is :unlisted(_)) }))

  expect overflows >= 16  // Otherwise the run wouldn't be testing what it's meant to.
}

// Each wait is recorded over one that was forgotten, while others go on from before.
test "the findings are right in a long run that starts afresh" {
  set_time_limit(120s)
  var rng = random.new(2)
  run = long_run(
    edit rng,
    Options { delays_kept: 1, steps_listed: 800 },
    30_000,
    starts_afresh: true,
  )
  expect run.plain.fresh_starts.size >= 3
}
