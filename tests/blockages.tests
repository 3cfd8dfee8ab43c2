// Where a blockage begins and ends, which are kept, and the estimate that they give.
import latency { Cause, Mask, Options }
import ./figures { blockages }
import ./hoist { bus, crowded, door, go_on, motor, sensor, timer, with_deadline }

test "a masked section that no request met still sets the estimate, if it blocks the line" {
  run = crowded([:execute(0, 3), :mask(4, 1, 5), :execute(8, 30), :execute(12, 20), :unmask(16, 1)])
  expect blockages(run)[0] == (52, 3, :mask(Mask { address: 4, level: 5 }))
  expect run.estimate(sensor)?.cycles == 64
  expect blockages(run, motor)[0] == (30, 4, :instruction(8))
  expect run.estimate(motor)?.cycles == 42
}

test "there's no estimate before anything has run" { expect crowded([]).estimate(sensor) is none }

test "a blockage goes on through a handler that would have been accepted first" {
  run = crowded([
    :mask(0, 1, 15),
    :request(bus, 1),
    :unmask(4, 20),
    :enter(bus),
    :leave(8, 30),
    :execute(12, 1),
  ])

  expect blockages(run, door)[0] == (63, 0, :handler(bus))

  // The sensor would have beaten the bus, so it had an opening between the two.
  expect blockages(run)[..2]
    == [(42, 21, :handler(bus)), (21, 0, :mask(Mask { address: 0, level: 15 }))]
}

test "a short mask isn't the culprit for a long handler that interrupts it" {
  run = crowded([:mask(0, 1, 5), :request(motor, 1), :enter(motor), :leave(8, 90), :unmask(4, 1)])
  expect blockages(run) == [(104, 0, :handler(motor))]
}

test "a culprit that recurs is listed once" {
  run = crowded(
    [:execute(0, 50), :execute(0, 60), :execute(4, 7), :execute(8, 9), :execute(0, 60)],
    Options { blockages_kept: 2 },
  )

  expect blockages(run) == [(60, 50, :instruction(0)), (9, 117, :instruction(8))]
}

// The leaderboard only has an index if it keeps more than 4.
test "room for one more blockage only adds the next longest" {
  kept = each(4, 5)
  var run = with_deadline(100, Options { blockages_kept: kept })
  go_on(edit run, [:execute(0x20, 5), :execute(0x24, 9), :execute(0x28, 7), :execute(0x2c, 9)])
  go_on(edit run, [:execute(0x30, 6), :execute(0x34, 8), :execute(0x20, 10)])
  expected: List<(Int, Int, Cause)> = [
    (10, 44, :instruction(0x20)),
    (9, 5, :instruction(0x24)),
    (9, 21, :instruction(0x2c)),
    (8, 36, :instruction(0x34)),
    (7, 14, :instruction(0x28)),
  ]

  expect blockages(run) == expected[..kept]
}

test "a mask that's never closed counts, and is marked as ongoing" {
  estimate = try crowded([:mask(0, 1, 5), :execute(4, 9), :execute(4, 9)]).estimate(sensor)
  expect estimate.cycles == 31 and estimate.blockage.is_ongoing
}

test "a sleep only blocks the lines that are masked" {
  run = crowded([:mask(0, 2, 4), :sleep(4, 1_000_000), :unmask(8, 1)])
  expect run.estimate(sensor)?.cycles == 14
  expect run.estimate(door)?.cycles == 1_000_015
}

test "a sleep under a mask is a blockage, even if the request that ends it hardly waits" {
  run = crowded([
    :mask(0, 1, 15),
    :sleep(4, 10_000),
    :request(sensor, 10_001),
    :unmask(8, 1),
    :enter(sensor),
  ])

  expect run.worst_delays(sensor)[0].cycles == 13
  for line in [door, sensor, bus, motor, timer] { expect run.estimate(line)?.blockage.start == 0 }
  expect run.estimate(sensor)?.cycles == 10_014
}

test "a slow instruction among quick ones is the culprit, and not the short handler after it" {
  var run = crowded([], Options { blockages_kept: 1 })
  for _ in 0..5 { run.observe(:execute(0, 1)) }
  run.observe(:execute(4, 500))
  run.observe(:request(motor, 505))
  run.observe(:enter(motor))
  run.observe(:leave(8, 5))
  expect blockages(run) == [(517, 5, :instruction(4))]
}
