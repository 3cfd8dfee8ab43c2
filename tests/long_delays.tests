// A delay that's too long to list in full has both of its ends listed.
import latency { Address, Cause, Investigator, Mask, Options, Row }
import ./figures { causes_of, row_cycles }
import ./hoist { after, go_on, motor, section_mask, sensor, timer }

// Polls under a mask, with two instructions from this address. The motor then goes first.
fn poll(edit run: Investigator, address: Address) {
  run.observe(:mask(0x10, 1, level: 15))
  go_on(edit run, [:request(sensor, run.now()), :request(motor, run.now())])
  for _ in 0..5000 {
    go_on(edit run, [:execute(address, 3), :execute(address + 4, 1)])
  }

  go_on(edit run, [:execute(0x1c, 900), :unmask(0x20, 1)])
  go_on(edit run, [:enter(motor), :execute(0x80, 700), :leave(0x84, 10), :enter(sensor)])
}

fn after_polling(options: Options = Options {}) -> Investigator {
  var run = after([], options)
  poll(edit run, 0x14)
  run
}

test "a long delay shows where its mask was closed, and the handler that went first" {
  delay = after_polling().worst_delays(sensor)[0]
  masked = Cause.mask(Mask { address: 0x10, level: 15 })
  expect delay.cycles == 21_635 and delay.listing.size == 5122
  expect causes_of(delay) == [(masked, 20_901), (:handler(motor), 722), (:entry(sensor), 12)]
  expect delay.listing[4096] == Row { start: 8193, cycles: 9771, activity: :unlisted(4885) }
  expect delay.listing[4097]
    == Row { start: 17_964, cycles: 1, activity: :instruction(0x18, masked) }
  expect delay.listing.last_items(6).map(row => (row.start, row.activity)) == [
    (20_001, :instruction(0x1c, masked)),
    (20_901, :instruction(0x20, masked)),
    (20_902, :entry(motor, :handler(motor))),
    (20_914, :instruction(0x80, :handler(motor))),
    (21_614, :instruction(0x84, :handler(motor))),
    (21_624, :entry(sensor, :entry(sensor))),
  ]
}

test "the details count a loop's runs from both ends in one row" {
  expect after_polling().details(sensor).lines().last_items(10) == [
    "  first at  runs  cycles  step                                    cause",
    "        +0  2557    7671  0x0014                                  level 15 mask at 0x0010",
    "        +3  2558    2558  0x0018                                  level 15 mask at 0x0010",
    "     +8192     1    9771  (4885 more, past Options.steps_listed)",
    "    +20000     1     900  0x001c                                  level 15 mask at 0x0010",
    "    +20900     1       1  0x0020                                  level 15 mask at 0x0010",
    "    +20901     1      12  (enter motor)                           motor handler",
    "    +20913     1     700  0x0080                                  motor handler",
    "    +21613     1      10  0x0084                                  motor handler",
    "    +21623     1      12  (enter sensor)                          entry to sensor",
  ]
}

test "later delays don't disturb either end of one that's kept" {
  var run = after_polling()
  first = run.worst_delays(sensor)[0]
  run.observe(:leave(0xc8, 10))
  for _ in 0..10 {
    poll(edit run, 0x34)
    run.observe(:leave(0xc8, 10))
  }

  expect run.worst_delays(sensor)[0] == first
}

test "if no steps are to be listed, neither end is" {
  expect after_polling(Options { steps_listed: 0 }).worst_delays(sensor)[0].listing == [
    Row { start: 1, cycles: 21_623, activity: :unlisted(10_005) },
    Row { start: 21_624, cycles: 12, activity: :entry(sensor, :entry(sensor)) },
  ]
}

test "no step is listed twice, or left out before the two ends part" {
  var run = after([:mask(0x10, 1, level: 7), :execute(0x14, 10)], Options { steps_listed: 2 })
  run.observe(:request(sensor, 5))
  for cycles in 1..=3 { run.observe(:execute(0x18, cycles)) }
  expect row_cycles(try run.pending_delay(sensor)) == [6, 1, 2, 3]

  run.observe(:execute(0x18, 4))
  met = try run.pending_delay(sensor)
  expect row_cycles(met) == [6, 1, 2, 3, 4]
  expect met.listing.all(row => row.activity is not :unlisted(_))

  run.observe(:execute(0x18, 5))
  parted = try run.pending_delay(sensor)
  expect row_cycles(parted) == [6, 1, 2, 3, 4, 5] and parted.listing[3].activity == :unlisted(1)

  go_on(edit run, [:unmask(0x1c, 7), :enter(sensor)])
  served = run.worst_delays(sensor)[0]
  expect served.cycles == 40 and row_cycles(served) == [6, 1, 2, 7, 5, 7, 12]
  expect served.listing[3].activity == :unlisted(2)
}

test "handlers that were entered among the unlisted steps are blamed for their last steps" {
  var run = after([:mask(0x10, 1, level: 7), :request(sensor, 1)], Options { steps_listed: 4 })
  for _ in 0..4 { run.observe(:execute(0x14, 2)) }
  go_on(edit run, [:request(motor, 9), :enter(motor), :request(timer, 21), :enter(timer)])
  go_on(edit run, [:execute(0x90, 30), :leave(0x94, 10), :execute(0x80, 20), :leave(0x84, 10)])
  go_on(edit run, [:unmask(0x18, 1), :enter(sensor)])

  delay = run.worst_delays(sensor)[0]
  expect delay.cycles == 115
  expect causes_of(delay)
    == [(:handler(timer), 52), (:handler(motor), 42), (:entry(sensor), 12), (section_mask, 9)]
  expect delay.listing[..4].all(row => row.activity == :instruction(0x14, section_mask))
  expect delay.listing[4..].map(row => (row.start, row.cycles, row.activity)) == [
    (9, 54, :unlisted(3)),
    (63, 10, :instruction(0x94, :handler(timer))),
    (73, 20, :instruction(0x80, :handler(motor))),
    (93, 10, :instruction(0x84, :handler(motor))),
    (103, 1, :instruction(0x18, section_mask)),
    (104, 12, :entry(sensor, :entry(sensor))),
  ]
}
