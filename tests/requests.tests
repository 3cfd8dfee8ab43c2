// How requests are counted and timed.
import latency { Options }
import ./hoist { crowded, sensor }

test "a latency runs from the request to the handler's first instruction" {
  options = Options { entry_cycles: 10 }
  totals = crowded([:execute(0, 8), :request(sensor, 3), :enter(sensor)], options).totals(sensor)
  expect totals.requests == 1 and totals.lost == 0 and not totals.is_pending
  expect totals.latencies.longest() == 5 + 10
}

test "requests that merge are lost, and timing runs from the first" {
  totals = crowded([
    :mask(0, 1, 5),
    :request(sensor, 1),
    :execute(4, 20),
    :request(sensor, 11),
    :request(sensor, 21),
    :unmask(8, 1),
    :enter(sensor),
  ]).totals(sensor)

  expect totals.requests == 3 and totals.lost == 2 and totals.latencies.count == 1
  expect totals.latencies.longest() == 33
}

test "the first request is the earliest, even if it's reported second" {
  run = crowded([:execute(0, 8), :request(sensor, 7), :request(sensor, 2), :enter(sensor)])
  expect run.totals(sensor).latencies.longest() == 18
}

test "a request during its own handler's entry isn't lost" {
  totals = crowded([:request(sensor, 0), :enter(sensor), :request(sensor, 4)]).totals(sensor)
  expect totals.lost == 0 and totals.is_pending
}
