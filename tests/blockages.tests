import latency { Cause, Investigator, Line, Mask, Options }
import ./elevator { after, brake, bus, door, sensor }
import ./hoist

fn longest(run: Investigator, line: Line) -> List<(Int, Int, Cause)> {
  run.longest_blockages(line).map(found => (found.start, found.cycles, found.culprit))
}

test "a masked section that no request met still sets the estimate, if it blocks the line" {
  run = after([:execute(0, 3), :mask(4, 1, 5), :execute(8, 30), :execute(12, 20), :unmask(16, 1)])
  expect longest(run, sensor)[0] == (3, 52, :mask(Mask { address: 4, level: 5 }))
  expect run.estimate(sensor)?.cycles == 62
  expect longest(run, brake)[0] == (4, 30, :instruction(8))
  expect run.estimate(brake)?.cycles == 40
}

test "there's no estimate before anything has run" { expect after([]).estimate(sensor) is none }

test "a blockage goes on through a handler that would have been accepted first" {
  run = after([
    :mask(0, 1, 15),
    :request(bus, 1),
    :unmask(4, 20),
    :enter(bus),
    :leave(8, 30),
    :execute(12, 1),
  ])

  expect longest(run, door)[0] == (0, 61, :handler(bus))

  // The sensor would have beaten the bus, so it had an opening between the two.
  expect longest(run, sensor)[..2]
    == [(21, 40, :handler(bus)), (0, 21, :mask(Mask { address: 0, level: 15 }))]
}

test "a short mask isn't the culprit for a long handler that interrupts it" {
  run = after([:mask(0, 1, 5), :request(brake, 1), :enter(brake), :leave(8, 90), :unmask(4, 1)])
  expect longest(run, sensor) == [(0, 102, :handler(brake))]
}

test "a culprit that recurs is listed once" {
  run = after(
    [:execute(0, 50), :execute(0, 60), :execute(4, 7), :execute(8, 9), :execute(0, 60)],
    Options { blockages_kept: 2 },
  )

  expect longest(run, sensor) == [(50, 60, :instruction(0)), (117, 9, :instruction(8))]
}

// The leaderboard only has an index if it keeps more than 4.
test "room for one more blockage only adds the next longest" {
  kept = each(4, 5)
  var run = hoist.with_deadline(100, Options { blockages_kept: kept })
  hoist.go_on(edit run, [
    :execute(0x20, 5),
    :execute(0x24, 9),
    :execute(0x28, 7),
    :execute(0x2c, 9),
  ])
  hoist.go_on(edit run, [:execute(0x30, 6), :execute(0x34, 8), :execute(0x20, 10)])
  expected: List<(Int, Int, Cause)> = [
    (44, 10, :instruction(0x20)),
    (5, 9, :instruction(0x24)),
    (21, 9, :instruction(0x2c)),
    (36, 8, :instruction(0x34)),
    (14, 7, :instruction(0x28)),
  ]

  expect longest(run, hoist.sensor) == expected[..kept]
}

test "a mask that's never closed counts, and is marked as ongoing" {
  estimate = try after([:mask(0, 1, 5), :execute(4, 9), :execute(4, 9)]).estimate(sensor)
  expect estimate.cycles == 29 and estimate.blockage.is_ongoing
}

test "a sleep only blocks the lines that are masked" {
  run = after([:mask(0, 2, 4), :sleep(4, 1_000_000), :unmask(8, 1)])
  expect run.estimate(sensor)?.cycles == 12
  expect run.estimate(door)?.cycles == 1_000_013
}

test "a sleep under a mask is a blockage, even if the request that ends it hardly waits" {
  run = after([
    :mask(0, 1, 15),
    :sleep(4, 10_000),
    :request(sensor, 10_001),
    :unmask(8, 1),
    :enter(sensor),
  ])

  expect run.worst_delays(sensor)[0].cycles == 11
  for line in [door, sensor, bus, brake] { expect run.estimate(line)?.blockage.start == 0 }
  expect run.estimate(sensor)?.cycles == 10_012
}

test "a slow instruction among quick ones is the culprit, and not the short handler after it" {
  var run = after([], Options { blockages_kept: 1 })
  for _ in 0..5 { run.observe(:execute(0, 1)) }
  run.observe(:execute(4, 500))
  run.observe(:request(brake, 505))
  run.observe(:enter(brake))
  run.observe(:leave(8, 5))
  expect longest(run, sensor) == [(5, 515, :instruction(4))]
}
