// Late delays, overdue requests and verdicts.
import latency { DeadlineStatus, Investigator, Verdict }
import ./hoist { go_on, masked, motor, outranked, sensor, serve_sensor, with_deadline }

fn expect_status(run: Investigator, verdict: Verdict, late: Int, is_overdue: Bool = false) {
  deadline = run.interrupts[sensor].deadline else panic("the sensor has one")
  expect run.deadline_status(sensor) == DeadlineStatus { deadline, verdict, late, is_overdue }
}

fn masked_for_100_cycles(deadline: Int) -> Investigator {
  var run = with_deadline(deadline)
  masked(edit run, 87)
  expect run.totals(sensor).latencies.longest() == 100 and run.estimate(sensor)?.cycles == 101
  run
}

test "only a delay or an estimate that's longer than the deadline counts against it" {
  expect_status(masked_for_100_cycles(deadline: 101), :met, late: 0)
  expect_status(masked_for_100_cycles(deadline: 100), :at_risk, late: 0)
  expect_status(masked_for_100_cycles(deadline: 99), :missed, late: 1)
}

test "a line with no deadline has no status" {
  var run = with_deadline(100)
  outranked(edit run, 500)
  expect run.deadline_status(motor) is none
}

test "a request is overdue once its entry can't end in time, and late once it's served" {
  var run = with_deadline(100)
  go_on(edit run, [:mask(0x10, 1, level: 7), :execute(0x14, 50)])
  go_on(edit run, [:request(sensor, 30), :request(sensor, 10), :execute(0x14, 47)])
  expect_status(run, :at_risk, late: 0)
  run.observe(:execute(0x14, 1))
  expect_status(run, :missed, late: 0, is_overdue: true)
  go_on(edit run, [:unmask(0x18, 1), :enter(sensor)])
  expect_status(run, :missed, late: 1)
}

test "a line can meet its deadline while it loses requests" {
  var run = with_deadline(100)
  go_on(edit run, [:execute(0x04, 50), :request(sensor, 1), :request(sensor, 20)])
  go_on(edit run, [:request(sensor, 40), :enter(sensor)])
  totals = run.totals(sensor)
  expect totals.requests == 3 and totals.lost == 2 and totals.latencies.longest() == 61
  expect run.estimate(sensor)?.cycles == 62
  expect_status(run, :met, late: 0)
}

test "with no estimate yet, the verdict goes by the entry's length" {
  expect_status(with_deadline(12), :met, late: 0)
  var run = with_deadline(11)
  expect_status(run, :at_risk, late: 0)
  run.observe(:request(sensor, 0))
  expect_status(run, :missed, late: 0, is_overdue: true)
  serve_sensor(edit run)
  expect_status(run, :missed, late: 1)
}

test "a deadline may be longer than the clock can run" {
  var run = with_deadline(Int.max_value())
  go_on(edit run, [:mask(0x10, 1, level: 7), :request(sensor, 0), :execute(0x14, (1 << 62) - 2)])
  expect_status(run, :met, late: 0)
}
