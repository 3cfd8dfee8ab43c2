// Compares the package with the model, on random runs.
import latency { Delay, Interrupt, Line, Options }
import random
import sim
import ./generators {
  long_run, random_event, random_interrupts, random_options, random_run, random_start,
  through_storm,
}
import ./harness { Run }

test "every request is served, lost or pending" (seed: u64) {
  run = random_run(seed)
  for line in run.lines() { run.expect_totals(line) }
}

test "every latency is in its histogram" (seed: u64) {
  run = random_run(seed)
  for line in run.lines() { run.expect_histogram(line) }
}

test "the delays that are kept are the worst, and each is explained" (seed: u64) {
  run = random_run(seed)
  for line in run.lines() { run.expect_worst_delays(line) }
}

test "a pending request's delay so far is explained" (seed: u64) {
  run = random_run(seed)
  for line in run.lines() { run.expect_pending_delay(line) }
}

// When each activity of a delay first ran, how often, and for how many cycles in all.
fn tallies_of(delay: Delay) -> List<Text> {
  delay.listing.group_by(row => row.activity).map((_, rows) => {
    "+{rows[0].start - delay.requested_at} {rows.size} {rows.sum(row => row.cycles)}"
  })
}

test "a report's listings have the figures of the delays that they show" (seed: u64) {
  run = random_run(seed)
  for line in run.lines() {
    var delays = run.real.worst_delays(line)
    if run.real.pending_delay(line) is some(pending) { delays.insert(0, pending) }
    details = run.real.details(line)
    rows = details.lines().filter(row => row.trim().starts_with("+"))
    expect rows.map(row => row.words().list()[..3].join(" ")) == delays.flat_map(tallies_of)
  }
}

test "the longest blockages are found, one for each culprit" (seed: u64) {
  run = random_run(seed)
  for line in run.lines() { run.expect_blockages(line) }
}

test "no request was ever later than the estimate" (seed: u64) {
  run = random_run(seed)
  for wait in run.plain.waits {
    estimate = run.real.estimate(wait.line)?.cycles else 0
    expect run.plain.cycles_of(wait) <= estimate
  }
}

test "both reports say \"at least\" just when an estimate's blockage is ongoing" (seed: u64) {
  run = random_run(seed)
  summary = run.real.summary()
  rows = summary.lines()[if run.plain.fresh_starts.is_empty() { 1 } else { 2 }..]
  for line in run.lines() {
    longest = run.plain.blockages(line).sorted_by(blockage => -blockage.cycles)
    is_ongoing = longest.first()?.is_ongoing else false
    expect rows[line].contains("at least") == is_ongoing
    expect run.real.details(line).contains("at least") == is_ongoing
  }
}

test "a request that arrives as the longest blockage begins is as late as estimated" (seed: u64) {
  run = random_run(seed)
  if run.lines().is_empty() { return }
  line = Line(Sim.below(run.lines().size))
  estimate = run.real.estimate(line) else return
  var replay = run.replay_through(estimate.blockage, line)
  expect (replay.due() == line) == not estimate.blockage.is_ongoing
  if estimate.blockage.is_ongoing { return }
  if run.real.started_afresh_at() is not none { replay.start_afresh() }  // It may have had worse.
  replay.observe(:enter(line))
  expect replay.worst_delays(line)[0].cycles == estimate.cycles
}

test "late delays and overdue requests are found, and give the verdict" (seed: u64) {
  run = random_run(seed)
  for line in run.lines() { run.expect_deadline_status(line) }
}

test "every late delay is in its culprit's group, or else among the others" (seed: u64) {
  run = random_run(seed)
  for line in run.lines() { run.expect_late_groups(line) }
}

// With so few lengths to choose from, causes and groups often tie.
test "culprits and groups are right when every step is one cycle or two" (seed: u64) {
  var rng = random.new(seed)
  interrupts =
    List.filled_by(6, _ => Interrupt { name: "", priority: 1 + rng.below(6), deadline: 1 })
  var run = Run(interrupts, Options { entry_cycles: 1 + rng.below(2), steps_listed: 0 })
  for _ in 0..500 {
    run.offer(match random_event(edit rng, run.plain) {
      :execute(address, cycles) | :sleep(address, cycles) => :execute(address, 1 + cycles % 2)
      :mask(address, _, level) => :mask(address, 1, level)
      :unmask(address, _) => :unmask(address, 1)
      :leave(address, _) => :leave(address, 1)
      event => event
    })
  }

  for line in run.lines() { run.expect_late_groups(line) }
}

test "the findings are right after every event, and not just the last" (seed: u64) {
  var rng = random.new(seed)
  var run = random_start(edit rng, 1 + rng.below(4))
  run.play(edit rng, 120, random_event, afresh_chance: 0.0, check: (now, _) => {
    now.expect_all_findings()
  })
}

test "the findings are right after every event, however often a run starts afresh" (seed: u64) {
  var rng = random.new(seed)
  var run = random_start(edit rng, 1 + rng.below(5))
  afresh_chance = [0.02, 0.1, 0.4][rng.below(3)]
  run.play(edit rng, 150, random_event, afresh_chance, (now, _) => now.expect_all_findings())
}

test "the longest blockages are right all through a storm" (seed: u64) {
  through_storm(seed, (run, _) => {
    for line in run.lines() { run.expect_blockages(line) }
  })
}

test "nothing is to blame for more of a blockage than its culprit" (seed: u64) {
  run = random_run(seed)
  for line in run.lines() { run.expect_culprits_took_most(line) }
  through_storm(seed, (stormy, line) => stormy.expect_culprits_took_most(line))
}

// Handlers come and go among the unlisted steps here, so the last rows often begin inside several.
test "a few steps from each end are right, however the handlers nest between them" (seed: u64) {
  var rng = random.new(seed)
  priorities = List.filled_by(8, _ => 1 + rng.below(15))
  options = Options { steps_listed: 1 + rng.below(8) }
  var run = Run(random_interrupts(edit rng, priorities), options)
  run.play(edit rng, 500, random_event, afresh_chance: 0.0, check: (now, line) => {
    now.expect_pending_delay(line)
  })

  for line in run.lines() { run.expect_worst_delays(line) }
}

test "the findings are right when 32 lines wait through long stretches" (seed: u64) {
  set_time_limit(120s)
  var rng = random.new(seed)
  options = random_options(edit rng)
  _ = long_run(edit rng, options, 6000)
}

test "the findings are right in a long run at the default options" {
  set_time_limit(120s)
  var rng = random.new(1)
  run = long_run(edit rng, Options {}, 60_000)
  overflows = run.lines().count(line => run.real.worst_delays(line)
    .any(delay => { delay.listing.any(row => row.activity is :unlisted(_)) }))

  expect overflows >= 16  // Otherwise the run wouldn't be testing what it's meant to.
}

// Each wait is recorded over one that was forgotten, while others go on from before.
test "the findings are right in a long run that starts afresh" {
  set_time_limit(120s)
  var rng = random.new(2)
  run = long_run(
    edit rng,
    Options { delays_kept: 1, steps_listed: 800 },
    30_000,
    starts_afresh: true,
  )
  expect run.plain.fresh_starts.size >= 3
}
