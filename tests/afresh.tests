// What starting afresh forgets, and what it keeps.
import latency { Investigator, Options }
import ./figures { blockages, delays, groups, row_cycles }
import ./hoist {
  boot, go_on, masked, motor, outranked, overdue, section_mask, sensor, serve_sensor, slow, timer,
  with_deadline,
}

// The sensor's requests, and how many of them were lost.
fn counts(run: Investigator) -> (Int, Int) {
  totals = run.totals(sensor)
  (totals.requests, totals.lost)
}

fn estimates(run: Investigator) -> List<Int?> {
  [sensor, motor, timer].map(line => run.estimate(line)?.cycles)
}

fn booted() -> Investigator {
  var run = with_deadline(100)
  go_on(edit run, boot)
  run
}

test "a deadline can be met once the boot is forgotten" {
  var run = booted()
  expect estimates(run) == [50_014, 50_014, 50_014]
  expect run.deadline_status(sensor)?.verdict == :at_risk and run.started_afresh_at() is none

  run.start_afresh()
  expect run.started_afresh_at() == 50_002 and run.now() == 50_002
  for line in [sensor, motor, timer] { expect blockages(run, line) == [] }
  expect estimates(run) == [none, none, none] and run.deadline_status(sensor)?.verdict == :met

  masked(edit run, 50)
  expect delays(run) == [(63, 50_003)] and run.estimate(sensor)?.cycles == 64
  expect run.deadline_status(sensor)?.verdict == :met
}

fn shorter_episodes() -> Investigator {
  var run = with_deadline(100)
  masked(edit run, 500)
  outranked(edit run, 150)
  run.start_afresh()
  masked(edit run, 300)
  outranked(edit run, 50)
  run
}

test "shorter delays take the place of those that were forgotten" {
  run = shorter_episodes()
  expect delays(run) == [(313, 719), (84, 1042)]
  expect run.worst_delays(sensor).map(row_cycles) == [[300, 1, 12], [12, 50, 10, 12]]
  expect blockages(run)
    == [(302, 718, section_mask), (94, 1020, :handler(motor)), (22, 1114, :handler(sensor))]
  expect groups(run) == [(section_mask, 1, 313, 719)]
}

test "a shorter delay and blockage are kept even if there was no room left" {
  var run = with_deadline(100, Options { delays_kept: 1, blockages_kept: 1 })
  masked(edit run, 500)
  run.start_afresh()
  masked(edit run, 50)
  expect delays(run) == [(63, 525)] and blockages(run) == [(52, 524, section_mask)]
}

fn two_lost() -> Investigator {
  var run = with_deadline(100)
  go_on(edit run, [:mask(0x10, 1, level: 7), :execute(0x14, 200)])
  for at in [20, 90, 150] { run.observe(:request(sensor, at)) }
  run.observe(:unmask(0x18, 1))
  serve_sensor(edit run)
  run
}

test "the counts begin again" {
  var run = two_lost()
  expect counts(run) == (3, 2) and run.deadline_status(sensor)?.verdict == :missed
  run.start_afresh()
  expect counts(run) == (0, 0) and run.deadline_status(sensor)?.late == 0
  slow(edit run, 0x20, 3)
  expect counts(run) == (1, 0) and delays(run) == [(15, 224)] and run.estimate(sensor)?.cycles == 34
}

test "the room for groups goes to the first culprits again" {
  var run = with_deadline(100, Options { groups_kept: 1 })
  slow(edit run, 0x20, 100)
  slow(edit run, 0x24, 110)
  run.start_afresh()
  slow(edit run, 0x24, 95)
  slow(edit run, 0x20, 90)
  expect groups(run) == [(:instruction(0x24), 1, 107, 254), (none, 1, 102, 371)]
}

test "a mask that was open can still be closed, once" {
  var run = with_deadline(100)
  go_on(edit run, [:mask(0x30, 1, level: 2), :execute(0x34, 40)])
  run.start_afresh()
  run.observe(:unmask(0x38, 1))
  expect run.now() == 42
  expect run.observe(:unmask(0x38, 1)) fails :no_open_mask
}

test "a pending request is timed from the first, and keeps those that were lost in it" {
  var run = overdue()
  pending = run.pending_delay(sensor)
  run.start_afresh()
  expect run.pending_delay(sensor) == pending and counts(run) == (2, 1)
  expect run.deadline_status(sensor)?.verdict == :missed

  run.observe(:unmask(0x18, 1))
  serve_sensor(edit run)
  expect counts(run) == (2, 1) and groups(run) == [(section_mask, 1, 102, 10)]
  expect row_cycles(run.worst_delays(sensor)[0]) == [41, 47, 1, 1, 12]
}

test "an ongoing blockage is kept whole, but only on the lines that it blocks" {
  var run = with_deadline(100)
  go_on(edit run, [:execute(0x0c, 900), :mask(0x10, 1, level: 7), :execute(0x14, 500)])
  run.start_afresh()
  expect estimates(run) == [513, none, none] and run.estimate(sensor)?.blockage.is_ongoing == true
  run.observe(:unmask(0x18, 1))
  expect blockages(run) == [(502, 900, section_mask)] and estimates(run) == [514, 13, 13]
}

test "a request keeps the blockage that it arrived in, however late it's reported" {
  var run = booted()
  if each(true, false) {
    run.observe(:request(motor, 50_001))
    run.start_afresh()
  } else {
    run.start_afresh()
    run.observe(:request(motor, 50_001))
  }

  // The sensor is outranked, so its blockage goes on.
  expect estimates(run) == [50_014, 50_014, none]
  go_on(edit run, [:enter(motor), :leave(0x84, 10)])
  expect estimates(run) == [50_036, 50_014, 24]
}

test "a request that hasn't waited yet keeps no blockage on its line" {
  var run = booted()
  run.observe(:request(sensor, run.now()))
  run.start_afresh()
  expect estimates(run) == [none, none, none] and run.due() == sensor
}

test "the boot doesn't come back if a line is outranked just after the fresh start" {
  var run = booted()
  run.start_afresh()
  outranked(edit run, 50)
  expect delays(run) == [(84, 50_002)]
  expect blockages(run) == [(72, 50_002, :handler(motor)), (22, 50_074, :handler(sensor))]
  expect run.deadline_status(sensor)?.verdict == :met
}

test "a request that waited through the boot is late, unless it's served first" {
  var run = with_deadline(100)
  go_on(edit run, boot[..2] + [:request(sensor, 10)] + boot[2..])
  run.start_afresh()
  serve_sensor(edit run)
  expect delays(run) == [(50_004, 10)] and run.estimate(sensor)?.cycles == 50_014
  expect run.deadline_status(sensor)?.verdict == :missed

  run.start_afresh()
  expect run.deadline_status(sensor)?.verdict == :met
}

test "the summary begins with the cycle that it's measured from" {
  expect shorter_episodes().summary() == """
    Measured from cycle 718
    interrupt  priority  requests  lost  best   mean  worst  estimate  pending for  deadline  late  verdict
    sensor            5         2     0    84  198.5    313       314            -       100     1   missed
    motor             9         1     0    12   12.0     12       312            -         -     -        -
    timer            12         0     0     -      -      -       312            -         -     -        -

    """
}

test "the details have that cycle under their heading" {
  var run = two_lost()
  run.start_afresh()
  expect run.details(sensor) == """
    == sensor: line 0, priority 5 ==
    Measured from cycle 224

    Latencies, in cycles: none

    Longest blockages: none

    Deadline of 100 cycles: met, 0 late of 0 served

    """
}

fn reports(run: Investigator) -> Text {
  run.summary() + run.details(sensor) + run.details(motor) + run.details(timer)
}

test "it can start afresh before any event, and twice is the same as once" {
  var once = with_deadline(100)
  once.start_afresh()
  expect once.summary().starts_with("Measured from cycle 0\n")
  masked(edit once, 500)
  once.start_afresh()

  var twice = copy once
  twice.start_afresh()
  expect twice.started_afresh_at() == 524 and reports(twice) == reports(once)
  outranked(edit once, 50)
  outranked(edit twice, 50)
  expect reports(twice) == reports(once)
}
