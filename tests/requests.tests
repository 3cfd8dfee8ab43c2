import ./elevator { after, sensor }

test "a latency runs from the request to the handler's first instruction" {
  totals = after([:execute(0, 8), :request(sensor, 3), :enter(sensor)]).totals(sensor)
  expect totals.requests == 1 and totals.lost == 0 and not totals.is_pending
  expect totals.latencies.longest() == 5 + 10
}

test "requests that merge are lost, and timing runs from the first" {
  totals = after([
    :mask(0, 1, 5),
    :request(sensor, 1),
    :execute(4, 20),
    :request(sensor, 11),
    :request(sensor, 21),
    :unmask(8, 1),
    :enter(sensor),
  ]).totals(sensor)

  expect totals.requests == 3 and totals.lost == 2 and totals.latencies.count == 1
  expect totals.latencies.longest() == 31
}

test "the first request is the earliest, even if it's reported second" {
  run = after([:execute(0, 8), :request(sensor, 7), :request(sensor, 2), :enter(sensor)])
  expect run.totals(sensor).latencies.longest() == 16
}

test "a request during its own handler's entry isn't lost" {
  totals = after([:request(sensor, 0), :enter(sensor), :request(sensor, 4)]).totals(sensor)
  expect totals.lost == 0 and totals.is_pending
}

test "a run can go on after an event is refused" {
  var run = after([:request(sensor, 0)])
  expect run.observe(:execute(0, 50)) fails :must_enter(1)
  expect run.observe(:request(sensor, 7)) fails :outside_last_step(7, 0, 0)
  run.observe(:enter(sensor))
  expect run.totals(sensor).requests == 1 and run.totals(sensor).latencies.longest() == 10
}

test "a quick instruction is refused too, when a line is due or the clock is nearly out" {
  var run = after([:sleep(0, (1 << 62) - 100)])
  for at in 0..10 { run.observe(:execute(u32(at), 9)) }
  run.observe(:execute(0, 8))
  expect run.observe(:execute(0, 2)) fails :clock_overflow
  run.observe(:request(sensor, run.now()))
  expect run.observe(:execute(0, 1)) fails :must_enter(1)
  expect run.now() == (1 << 62) - 2
}
