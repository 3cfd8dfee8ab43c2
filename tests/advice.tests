// Following README.md's advice on when to start afresh gets rid of the boot.
import latency { Event, Investigator, Line, Options }
import random { Rng }
import ./figures { blockages }
import ./generators { random_event }
import ./hoist { boot, go_on, motor, sensor, timer, with_deadline }
import ./model { Model }

const timer_run: List<Event> = [:enter(timer), :leave(0x84, 10)]

fn plain_hoist() -> Model {
  priorities = with_deadline(none).interrupts.map(interrupt => Int(interrupt.priority))
  Model { priorities, entry_cycles: Options {}.entry_cycles }
}

// README.md's advice, for the moment before the `next` event.
fn is_advised(plain: Model, next: Event) -> Bool {
  has_booted = plain.now > 0
  has_booted and next is not :request(_, _) and plain.scopes.is_empty() and plain.due() is none
}

// Tries starting afresh at each moment of this trace at which that's advised.
fn expect_advice_works(trace: [Event]) {
  events = trace + [:execute(0x0c, 3)]
  var plain = plain_hoist(), tries = 0
  for at, event in events {
    if is_advised(plain, event) {
      var run = with_deadline(100)
      go_on(edit run, events[..at])
      run.start_afresh()
      go_on(edit run, events[at..])
      expect run.deadline_status(sensor)?.verdict == :met
      tries += 1
    }

    plain.observe(event)
  }

  expect tries > 0
}

test "the boot is forgotten if a request arrives as it ends" {
  expect_advice_works(boot + [:request(timer, 50_002)] + timer_run)
}

test "the boot is forgotten if a request arrives in its last step" {
  expect_advice_works(boot + [:request(timer, 50_001)] + timer_run)
}

test "the boot is forgotten if a request arrives in the handler of one that waited for it" {
  motor_run: List<Event> = [:request(motor, 50_020), :enter(motor), :leave(0x84, 10)]
  expect_advice_works(boot[..2] + [:request(timer, 1000)] + boot[2..] + timer_run + motor_run)
}

test "only what follows the fresh start is left once that request's handler has returned" {
  var run = with_deadline(100)
  go_on(edit run, boot + [:request(timer, 50_002)] + timer_run)
  run.start_afresh()
  run.observe(:execute(0x0c, 3))
  expect blockages(run) == [(3, 50_024, :instruction(0x0c))]
  expect run.estimate(sensor)?.cycles == 15 and run.deadline_status(sensor)?.verdict == :met
}

test "the boot is kept by starting afresh while a line is due" {
  var run = with_deadline(100)
  go_on(edit run, boot + [:request(timer, 50_002)])
  run.start_afresh()
  go_on(edit run, timer_run)
  expect run.estimate(sensor)?.cycles == 50_036
  expect run.deadline_status(sensor)?.verdict == :at_risk
}

// The boot, and then some random events.
fn random_trace(edit rng: Rng) -> List<Event> {
  var plain = plain_hoist(), trace = boot
  for event in boot { plain.observe(event) }
  while trace.size < 200 {
    event = random_event(edit rng, plain)
    if not plain.allows(event) { continue }
    plain.observe(event)
    trace.push(event)
  }

  trace
}

// The cycles at which all of the delays and blockages in a line's findings begin.
fn beginnings(run: Investigator, line: Line) -> List<Int> {
  var cycles = run.longest_blockages(line).map(blockage => blockage.start)
  cycles.append(run.worst_delays(line).map(delay => delay.requested_at))
  cycles.append(run.late_groups(line).map(group => group.worst.requested_at))
  if run.pending_delay(line) is some(delay) { cycles.push(delay.requested_at) }
  cycles
}

test "after starting afresh as advised, no delay or blockage begins before that cycle" (seed: u64) {
  var rng = random.new(seed), plain = plain_hoist()
  var run = with_deadline(12, Options { delays_kept: 8, blockages_kept: 8 }, motor_deadline: 1)
  for event in random_trace(edit rng) {
    if is_advised(plain, event) and rng.chance(0.5) { run.start_afresh() }
    run.observe(event)
    plain.observe(event)
    fresh_start = run.started_afresh_at() else continue
    for line in [sensor, motor, timer] {
      expect beginnings(run, line).filter(cycle => cycle < fresh_start) == []
    }
  }
}
