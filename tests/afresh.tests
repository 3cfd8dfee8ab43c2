// What starting afresh forgets, and what it keeps.
import latency { Cause, Investigator, Mask, Options }
import ./hoist { go_on, masked, outranked, overdue, sensor, serve_sensor, slow, with_deadline }

const episode_mask = Cause.mask(Mask { address: 0x10, level: 7 })

// The sensor's worst delays, each with the cycle of its request.
fn delays(run: Investigator) -> List<(Int, Int)> {
  run.worst_delays(sensor).map(delay => (delay.cycles, delay.requested_at))
}

// The culprit and the count of each of the sensor's groups, and its worst delay.
fn groups(run: Investigator) -> List<(Cause?, Int, Int, Int)> {
  run.late_groups(sensor).map(group => {
    (group.culprit, group.late, group.worst.cycles, group.worst.requested_at)
  })
}

// The sensor's requests, and how many of them were lost.
fn counts(run: Investigator) -> (Int, Int) {
  totals = run.totals(sensor)
  (totals.requests, totals.lost)
}

fn shorter_episodes() -> Investigator {
  var run = with_deadline(100)
  masked(edit run, 500)
  outranked(edit run, 150)
  run.start_afresh()
  masked(edit run, 300)
  outranked(edit run, 50)
  run
}

test "shorter delays take the place of those that were forgotten" {
  run = shorter_episodes()
  expect delays(run) == [(313, 719), (84, 1042)]
  listings = run.worst_delays(sensor).map(delay => delay.listing.map(row => row.cycles))
  expect listings == [[300, 1, 12], [12, 50, 10, 12]]
  expect groups(run) == [(episode_mask, 1, 313, 719)]
}

test "a shorter delay is kept even if there was no room left" {
  var run = with_deadline(100, Options { delays_kept: 1 })
  masked(edit run, 500)
  run.start_afresh()
  masked(edit run, 50)
  expect delays(run) == [(63, 525)]
}

fn two_lost() -> Investigator {
  var run = with_deadline(100)
  go_on(edit run, [:mask(0x10, 1, level: 7), :execute(0x14, 200)])
  for at in [20, 90, 150] { run.observe(:request(sensor, at)) }
  run.observe(:unmask(0x18, 1))
  serve_sensor(edit run)
  run
}

test "the counts begin again" {
  var run = two_lost()
  expect counts(run) == (3, 2) and run.deadline_status(sensor)?.verdict == :missed
  run.start_afresh()
  expect counts(run) == (0, 0) and run.deadline_status(sensor)?.late == 0
  slow(edit run, 0x20, 3)
  expect counts(run) == (1, 0) and delays(run) == [(15, 224)]
}

test "the room for groups goes to the first culprits again" {
  var run = with_deadline(100, Options { groups_kept: 1 })
  slow(edit run, 0x20, 100)
  slow(edit run, 0x24, 110)
  run.start_afresh()
  slow(edit run, 0x24, 95)
  slow(edit run, 0x20, 90)
  expect groups(run) == [(:instruction(0x24), 1, 107, 254), (none, 1, 102, 371)]
}

test "a mask that was open can still be closed, once" {
  var run = with_deadline(100)
  go_on(edit run, [:mask(0x30, 1, level: 2), :execute(0x34, 40)])
  run.start_afresh()
  run.observe(:unmask(0x38, 1))
  expect run.now() == 42
  expect run.observe(:unmask(0x38, 1)) fails :no_open_mask
}

test "a pending request is timed from the first, and keeps those that were lost in it" {
  var run = overdue()
  pending = run.pending_delay(sensor)
  run.start_afresh()
  expect run.pending_delay(sensor) == pending and counts(run) == (2, 1)
  expect run.deadline_status(sensor)?.verdict == :missed

  run.observe(:unmask(0x18, 1))
  serve_sensor(edit run)
  expect counts(run) == (2, 1) and groups(run) == [(episode_mask, 1, 102, 10)]
  expect run.worst_delays(sensor)[0].listing.map(row => row.cycles) == [41, 47, 1, 1, 12]
}
