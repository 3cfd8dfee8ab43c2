// Compares the package with the model, on random runs.
import latency { Address, Delay, Event, Interrupt, Investigator, Line, Options, Row }
import random { Rng }
import sim
import ./model { Model, Wait }

data Run { real: Investigator, plain: Model, options: Options, trace: List<Event> }

fn Run.lines(self) -> List<Line> { List.filled_by(@plain.priorities.size, line => Line(line)) }

// Any event at all, whether or not it's possible now. There are few addresses, so that they repeat.
fn random_event(edit rng: Rng, plain: Model) -> Event {
  if plain.due() is some(due) and rng.chance(0.6) { return :enter(due) }
  address = Address(4 * rng.below(6))
  cycles = 1 + rng.below(if rng.chance(0.1) { 300 } else { 3 })
  line = rng.below(min(plain.priorities.size + 1, 32))
  match rng.below(22) {
    0..=2 => :request(line, plain.now - rng.below(plain.now - plain.last_step_start() + 1))
    3 => :request(line, plain.now + 1 - rng.below(6))
    4..=6 => :mask(address, cycles, rng.below(16))
    7..=10 => :unmask(address, cycles)
    11..=15 => :leave(address, cycles)
    16 => :enter(line)
    17 => :sleep(address, cycles)
    else => :execute(address, cycles)
  }
}

// An instruction that usually follows the one at this address, but may be anywhere and very slow.
fn next_instruction(edit rng: Rng, edit address: Address) -> Event {
  address = if rng.chance(0.9) { address +% 2 } else { Address.wrap(rng.next() >> rng.below(64)) }
  :execute(address, 1 + rng.below(if rng.chance(0.99) { 7 } else { 1 << rng.below(48) }))
}

// Also checks that the two accept the same events. Some runs have long stretches of instructions.
fn random_run(seed: u64) -> Run {
  var rng = random.new(seed)
  line_count = if rng.chance(0.1) { 32 } else { rng.below(7) }
  priorities = List.filled_by(line_count, _ => [1, 4, 5, 9, 15][rng.below(5)])
  options = Options {
    entry_cycles: 1 + rng.below(12),
    delays_kept: rng.below(5),
    steps_listed: [0, 5, 70, 800, 4096][rng.below(5)],
    blockages_kept: 1 + rng.below(5),
  }

  var real = Investigator(priorities.map(priority => Interrupt { name: "", priority }), options)
  var plain = Model { priorities, entry_cycles: options.entry_cycles }
  var trace = List<Event>()
  has_stretches = line_count < 32 and rng.chance(0.2)
  var stretch_left = 0, address: Address = 0
  for _ in 0..rng.below(if has_stretches { 5000 } else { 800 }) {
    if has_stretches and stretch_left == 0 and plain.due() is none and rng.chance(0.05) {
      stretch_left = rng.below(1 << rng.below(13))
    }

    event = if stretch_left > 0 {
      stretch_left -= 1
      next_instruction(edit rng, edit address)
    } else {
      random_event(edit rng, plain)
    }

    if plain.allows(event) {
      real.observe(event)
      plain.observe(event)
      trace.push(event)
    } else {
      expect real.observe(event) fails _
    }

    expect real.due() == plain.due() and real.now() == plain.now
  }

  Run { real, plain, options, trace }
}

test "every request is served, lost or pending" (seed: u64) {
  run = random_run(seed)
  for line in run.lines() {
    totals = run.real.totals(line)
    waits = run.plain.waits.filter(wait => wait.line == line)
    expect totals.requests == waits.sum(wait => wait.requests.size)
    expect totals.lost == waits.sum(wait => wait.requests.size - 1)
    expect totals.is_pending == run.plain.pending().has(line)
    expect totals.latencies.count == run.plain.served(line).size
  }
}

test "every latency is in its histogram" (seed: u64) {
  run = random_run(seed)
  for line in run.lines() {
    histogram = run.real.totals(line).latencies
    latencies = run.plain.served(line).map(wait => run.plain.cycles_of(wait))
    expect histogram.shortest() == latencies.min() and histogram.longest() == latencies.max()
    expect histogram.buckets().sum(bucket => bucket.count) == latencies.size
    for bucket in histogram.buckets() {
      expect bucket.count == latencies.count(cycles => bucket.shortest <= cycles <= bucket.longest)
    }
  }
}

fn Run.expect_explains(self, delay: Delay, wait: Wait) {
  expect delay.line == wait.line and delay.lost == wait.requests.size - 1
  expect delay.requested_at == wait.start() and delay.cycles == @plain.cycles_of(wait)
  expect Map.of(delay.causes, share => (share.cause, share.cycles)) == @plain.causes_of(wait)
  expect delay.causes.sum(share => share.cycles) == delay.cycles
  expect delay.causes.is_sorted_by(share => -share.cycles)
  @expect_lists(delay.listing, @plain.listing_of(wait))
}

fn Run.expect_lists(self, listing: [Row], whole: [Row]) {
  var next = 0
  for row in listing {
    if row.activity is :unlisted(steps) {
      expect @options.steps_listed <= next <= @options.steps_listed + 1
      expect row.start == whole[next].start
      expect row.cycles == whole[next..next + steps].sum(left_out => left_out.cycles)
      next += steps
    } else {
      expect row == whole[next]
      next += 1
    }
  }

  expect next == whole.size
}

test "the delays that are kept are the worst, and each is explained" (seed: u64) {
  run = random_run(seed)
  for line in run.lines() {
    waits = run.plain.served(line).sorted_by(wait => -run.plain.cycles_of(wait))
    delays = run.real.worst_delays(line)
    expect delays.size == min(waits.size, run.options.delays_kept)
    for at, delay in delays { run.expect_explains(delay, waits[at]) }
  }
}

test "a pending request's delay so far is explained" (seed: u64) {
  run = random_run(seed)
  for line in run.lines() {
    match run.plain.waits.first_where(wait => wait.line == line and wait.served_at is none) {
      some(wait) => run.expect_explains(try run.real.pending_delay(line), wait)
      none => expect run.real.pending_delay(line) is none
    }
  }
}

test "the longest blockages are found, one for each culprit" (seed: u64) {
  run = random_run(seed)
  for line in run.lines() {
    sorted = run.plain.blockages(line).sorted_by(blockage => -blockage.cycles)
    longest = sorted.group_by(blockage => blockage.culprit).map((_, group) => group[0])
    expect run.real.longest_blockages(line) == longest.first_items(run.options.blockages_kept)
    expect run.real.estimate(line)?.cycles
      == sorted.first().map(blockage => blockage.cycles + run.options.entry_cycles)
  }
}

test "no request was ever later than the estimate" (seed: u64) {
  run = random_run(seed)
  for wait in run.plain.waits {
    estimate = run.real.estimate(wait.line)?.cycles else 0
    expect run.plain.cycles_of(wait) <= estimate
  }
}

test "a request that arrives as the longest blockage begins is as late as estimated" (seed: u64) {
  run = random_run(seed)
  if run.lines().is_empty() { return }
  line = Line(Sim.below(run.lines().size))
  estimate = run.real.estimate(line) else return
  start = estimate.blockage.start

  var replay = Investigator(run.real.interrupts, Options { ..run.options, delays_kept: 1 })
  var has_arrived = false
  for event in run.trace {
    if replay.now() == start + estimate.blockage.cycles and event is not :request(_, _) { break }
    replay.observe(event)
    if not has_arrived and replay.now() > start {
      replay.observe(:request(line, start))
      has_arrived = true
    }
  }

  expect (replay.due() == line) == not estimate.blockage.is_ongoing
  if estimate.blockage.is_ongoing { return }
  replay.observe(:enter(line))
  expect replay.worst_delays(line)[0].cycles == estimate.cycles
}
