// Who is to blame for a blockage in which a handler runs many times.
import latency { Cycles, Investigator, Line }
import ./figures { blockages }
import ./hoist { go_on, motor, section_mask, sensor, with_deadline }

fn open_section(edit run: Investigator, cycles: Cycles) {
  go_on(edit run, [:mask(0x10, 1, level: 7), :execute(0x14, cycles)])
}

fn section(edit run: Investigator, cycles: Cycles) {
  open_section(edit run, cycles)
  run.observe(:unmask(0x18, 1))
}

fn storm(edit run: Investigator, runs: Size, line: Line = motor) {
  for _ in 0..runs {
    go_on(edit run, [:request(line, run.now()), :enter(line), :leave(0x84, 10)])
  }
}

fn is_ongoing(run: Investigator) -> Bool { run.longest_blockages(sensor)[0].is_ongoing }

test "a storm of short handlers is blamed on the handler, and not on a brief mask" {
  var run = with_deadline(100)
  section(edit run, 30)
  storm(edit run, 100)
  expect blockages(run) == [(2232, 0, :handler(motor))] and run.estimate(sensor)?.cycles == 2244
  expect run.details(sensor).contains("2,232 cycles  from cycle 0  motor handler")

  run.observe(:execute(0x1c, 1))
  section(edit run, 30)
  expect blockages(run)
    == [(2232, 0, :handler(motor)), (32, 2233, section_mask), (1, 2232, :instruction(0x1c))]
}

test "a handler's runs count together while the blockage is ongoing" {
  var run = with_deadline(100)
  open_section(edit run, 50)
  storm(edit run, 2)
  expect blockages(run) == [(95, 0, section_mask)] and is_ongoing(run)
  storm(edit run, 1)
  expect blockages(run) == [(117, 0, :handler(motor))] and is_ongoing(run)
  run.observe(:unmask(0x18, 1))
  expect blockages(run) == [(118, 0, :handler(motor))] and not is_ongoing(run)
}

test "a mask wins a tie with a storm that follows it, but loses if it's a cycle shorter" {
  var tied = with_deadline(100), shorter = with_deadline(100)
  section(edit tied, 43)
  storm(edit tied, 2)
  expect blockages(tied) == [(89, 0, section_mask)]
  section(edit shorter, 42)
  storm(edit shorter, 2)
  expect blockages(shorter) == [(88, 0, :handler(motor))]
}

test "a storm wins a tie with a mask that outlasts it" {
  var run = with_deadline(100)
  open_section(edit run, 43)
  storm(edit run, 2)
  run.observe(:unmask(0x18, 1))
  expect blockages(run) == [(89, 0, :handler(motor))]
}

// The mask has taken 21 cycles, and the motor's handler has been entered inside it.
fn interrupted_section() -> Investigator {
  var run = with_deadline(100)
  open_section(edit run, 21)
  go_on(edit run, [:request(motor, 22), :enter(motor)])
  run
}

test "of two suspects that tie and haven't finished, the outer one is the culprit" {
  var run = interrupted_section()
  run.observe(:execute(0x80, 9))
  expect blockages(run) == [(43, 0, section_mask)] and is_ongoing(run)
  run.observe(:execute(0x80, 1))
  expect blockages(run) == [(44, 0, :handler(motor))] and is_ongoing(run)
}

test "a handler that has finished wins a tie with a mask that hasn't" {
  var run = interrupted_section()
  run.observe(:leave(0x84, 9))
  expect blockages(run) == [(43, 0, :handler(motor))] and is_ongoing(run)
}

test "a handler's runs in other blockages don't count" {
  var run = with_deadline(100)
  for _ in 0..100 {
    storm(edit run, 1)
    run.observe(:execute(0x1c, 1))
  }

  section(edit run, 30)
  storm(edit run, 1)
  expect blockages(run)[..2] == [(54, 2300, section_mask), (23, 22, :handler(motor))]
  expect run.deadline_status(sensor)?.verdict == :met
}

test "a handler's runs on both sides of a fresh start count together" {
  var run = with_deadline(100)
  section(edit run, 30)
  storm(edit run, 1)
  run.start_afresh()
  expect run.started_afresh_at() == 54
  go_on(edit run, [:request(motor, 53), :enter(motor), :leave(0x84, 10)])
  expect blockages(run) == [(76, 0, :handler(motor))]
}
