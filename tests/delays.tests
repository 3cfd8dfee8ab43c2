// What a delay is blamed on, how it's listed, and which delays are kept.
import latency { Cause, Event, Interrupt, Investigator, Mask, Options, Share }
import ./figures { causes_of, delays, row_cycles }
import ./hoist { bus, crowded, door, go_on, motor, sensor, with_deadline }

fn sensor_causes(trace: [Event]) -> List<(Cause, Int)> {
  causes_of(crowded(trace).worst_delays(sensor)[0])
}

test "of nested masks, the outermost one that blocks the priority is blamed" {
  causes = sensor_causes([
    :mask(0x10, 1, level: 4),
    :mask(0x20, 1, level: 5),
    :mask(0x30, 1, level: 15),
    :request(sensor, 3),
    :execute(0x34, 40),
    :unmask(0x38, 1),
    :unmask(0x24, 1),
    :enter(sensor),
  ])

  expect causes == [(:mask(Mask { address: 0x20, level: 5 }), 42), (:entry(sensor), 12)]
}

test "a mask that's too low isn't blamed for a slow instruction inside it" {
  causes = sensor_causes([:mask(0, 1, 4), :execute(4, 40), :request(sensor, 6), :enter(sensor)])
  expect causes == [(:instruction(4), 35), (:entry(sensor), 12)]
}

test "a mask that was closed as the request arrived isn't blamed" {
  causes = sensor_causes([:mask(0, 1, 15), :unmask(4, 1), :request(sensor, 2), :enter(sensor)])
  expect causes == [(:entry(sensor), 12)]
}

test "a more urgent handler inside a mask takes the blame for its own cycles" {
  causes = sensor_causes([
    :mask(0x10, 1, level: 5),
    :request(sensor, 1),
    :request(motor, 1),
    :enter(motor),
    :mask(0x90, 1, level: 15),
    :unmask(0x94, 1),
    :leave(0x98, 3),
    :unmask(0x14, 2),
    :enter(sensor),
  ])

  mask = Mask { address: 0x10, level: 5 }
  expect causes == [(:handler(motor), 17), (:entry(sensor), 12), (:mask(mask), 2)]
}

test "a handler of the same priority is blamed, and a less urgent one only for its entry" {
  expect sensor_causes([
    :request(bus, 0),
    :enter(bus),
    :request(sensor, 4),
    :leave(0, 7),
    :enter(sensor),
  ]) == [(:handler(bus), 15), (:entry(sensor), 12)]
  expect sensor_causes([:request(door, 0), :enter(door), :request(sensor, 4), :enter(sensor)])
    == [(:entry(sensor), 12), (:entry(door), 8)]
}

test "a request on a boundary waits for the next step if it's reported after that" {
  var before = with_deadline(100), later = with_deadline(100)
  go_on(edit before, [:execute(0x20, 5), :request(sensor, 5), :enter(sensor)])
  expect before.worst_delays(sensor)[0].cycles == 12

  go_on(edit later, [:execute(0x20, 5), :execute(0x24, 40)])
  go_on(edit later, [:request(sensor, 5), :enter(sensor)])
  delay = later.worst_delays(sensor)[0]
  expect delay.cycles == 52 and delay.causes[0] == Share { cause: :instruction(0x24), cycles: 40 }
}

test "only the worst delays are kept, and the earlier one wins a tie" {
  var run = crowded([], Options { delays_kept: 2 })
  for cycles in [5, 30, 9, 50, 30] {
    start = run.now()
    run.observe(:execute(0, cycles))
    run.observe(:request(sensor, start))
    run.observe(:enter(sensor))
    run.observe(:leave(4, 1))
  }

  expect delays(run) == [(62, 83), (42, 18)]
}

test "a request that's never served is still explained" {
  run = crowded([
    :mask(0x10, 1, 15),
    :request(sensor, 1),
    :execute(0x14, 500),
    :request(sensor, 300),
  ])
  delay = try run.pending_delay(sensor)
  expect delay.cycles == 500 and delay.lost == 1
  expect delay.causes.map(share => share.cause) == [:mask(Mask { address: 0x10, level: 15 })]
  expect run.worst_delays(sensor) == []
}

test "a delay is listed instruction by instruction, from the cycle of its request" {
  run = crowded([
    :mask(0x10, 4, level: 5),
    :request(sensor, 1),
    :execute(0x14, 20),
    :request(motor, 9),
    :enter(motor),
    :leave(0x90, 3),
    :unmask(0x18, 2),
    :enter(sensor),
  ])

  masked = Cause.mask(Mask { address: 0x10, level: 5 })
  expect run.worst_delays(sensor)[0].listing.map(row => (row.start, row.cycles, row.activity)) == [
    (1, 3, :instruction(0x10, :instruction(0x10))),
    (4, 20, :instruction(0x14, masked)),
    (24, 12, :entry(motor, :handler(motor))),
    (36, 3, :instruction(0x90, :handler(motor))),
    (39, 2, :instruction(0x18, masked)),
    (41, 12, :entry(sensor, :entry(sensor))),
  ]
}

test "a delay that's too long to list still has exact causes" {
  var run = crowded([:mask(0x10, 1, 5), :request(sensor, 1)], Options { steps_listed: 2 })
  for _ in 0..10_000 { run.observe(:execute(0x14, 3)) }
  go_on(edit run, [:request(motor, 30_001), :enter(motor), :leave(0x90, 5)])
  go_on(edit run, [:unmask(0x18, 1), :enter(sensor)])

  delay = run.worst_delays(sensor)[0]
  expect delay.causes.map(share => share.cycles) == [30_001, 17, 12]
  expect row_cycles(delay) == [3, 3, 30_006, 5, 1, 12]
  expect delay.listing[2].activity == :unlisted(9_999)
}

test "a delay as long as the clock allows is exact" {
  last_cycle = (1 << 62) - 1
  run = crowded([:mask(0, 1, 5), :request(sensor, 0), :unmask(4, last_cycle - 13), :enter(sensor)])
  expect run.worst_delays(sensor)[0].causes.map(share => share.cycles) == [last_cycle - 13, 12, 1]
  expect run.estimate(sensor)?.cycles == last_cycle
  expect run.estimate(door)?.cycles == last_cycle + 12
  expect run.details(sensor).contains("Delay 1: 4,611,686,018,427,387,903 cycles from cycle 0")
}

test "handlers of all 15 priorities can nest, and each is blamed for its own cycles" {
  var run = Investigator(List.filled_by(15, line => Interrupt { name: "", priority: line + 1 }))
  for line in 0..15 {
    run.observe(:request(line, run.now()))
    run.observe(:enter(line))
    if line == 0 { run.observe(:request(0, 0)) }
  }

  for line in reverse 0..15 { run.observe(:leave(0, 100 - line)) }
  run.observe(:enter(0))
  causes = run.worst_delays(0)[0].causes
  for line in 0..15 {
    expect causes[line] == Share { cause: :handler(line), cycles: 112 - line }
  }

  expect run.estimate(0)?.cycles == run.worst_delays(0)[0].cycles
}
