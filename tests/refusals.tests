// What a caller is told about an event that's refused, and how the run goes on.
import latency { Event, Investigator }
import ./hoist { bus, crowded, go_on, sensor, with_deadline }

fn refusal(edit run: Investigator, event: Event) -> Text? {
  run.observe(event) catch reason { return "{reason}" }
  none
}

test "a refusal says in words what was wrong" {
  var run = with_deadline(100)
  expect refusal(edit run, :request(3, 0)) == "no interrupt is on line 3"
  expect refusal(edit run, :enter(sensor))
    == "line 0 isn't the one that the controller would accept now"
  expect refusal(edit run, :unmask(0x18, 1)) == "the running code has no mask of its own to close"
  expect refusal(edit run, :leave(0xc8, 10)) == "no handler is running, so none can return"

  go_on(edit run, [:execute(0x20, 5), :sleep(0x24, 40)])
  expect refusal(edit run, :request(sensor, 5))
    == "the request on line 0 would have ended the sleep sooner"

  run.observe(:request(sensor, 45))
  expect refusal(edit run, :execute(0x20, 5))
    == "line 0 is due, so its handler has to be entered first"
}

test "a run can go on after an event is refused" {
  var run = crowded([:request(bus, 0)])
  expect run.observe(:execute(0, 50)) fails :must_enter(bus)
  expect run.observe(:request(bus, 7)) fails :outside_last_step(7, 0, 0)
  run.observe(:enter(bus))
  expect run.totals(bus).requests == 1 and run.totals(bus).latencies.longest() == 12
}

test "a quick instruction is refused too, when a line is due or the clock is nearly out" {
  var run = crowded([:sleep(0, (1 << 62) - 100)])
  for at in 0..10 { run.observe(:execute(u32(at), 9)) }
  run.observe(:execute(0, 8))
  expect run.observe(:execute(0, 2)) fails :clock_overflow
  run.observe(:request(bus, run.now()))
  expect run.observe(:execute(0, 1)) fails :must_enter(bus)
  expect run.now() == (1 << 62) - 2
}
