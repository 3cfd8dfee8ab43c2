// The controller that the examples in this folder use, and some episodes to play on it. Its three
// handlers can all nest, and entering one takes the default 12 cycles.
import latency { Address, Cause, Cycles, Deadline, Event, Interrupt, Investigator, Mask, Options }

pub const sensor = 0
pub const motor = 1
pub const timer = 2

// Only a `crowded` hoist has these two.
pub const door = 3
pub const bus = 4

// It ends at cycle 50002.
pub const boot: List<Event> = [:mask(0x00, 1, level: 15), :execute(0x04, 50_000), :unmask(0x08, 1)]

// The mask that most examples open. It blocks the sensor, but not the motor or the timer.
pub const section_mask = Cause.mask(Mask { address: 0x10, level: 7 })

pub fn with_deadline(
  deadline: Deadline?,
  options: Options = Options {},
  motor_deadline: Deadline? = none,
) -> Investigator {
  interrupts = [
    Interrupt { name: "sensor", priority: 5, deadline },
    Interrupt { name: "motor", priority: 9, deadline: motor_deadline },
    Interrupt { name: "timer", priority: 12 },
  ]

  Investigator(interrupts, options)
}

pub fn after(trace: [Event], options: Options = Options {}) -> Investigator {
  var run = with_deadline(none, options)
  go_on(edit run, trace)
  run
}

// The same, with a door that's less urgent than the sensor, and a bus that shares its priority.
pub fn crowded(trace: [Event], options: Options = Options {}) -> Investigator {
  more = [Interrupt { name: "door", priority: 2 }, Interrupt { name: "bus", priority: 5 }]
  var run = Investigator(with_deadline(none).interrupts + more, options)
  go_on(edit run, trace)
  run
}

pub fn go_on(edit run: Investigator, trace: [Event]) {
  for event in trace { run.observe(event) }
}

pub fn serve_sensor(edit run: Investigator) { go_on(edit run, [:enter(sensor), :leave(0xc8, 10)]) }

// In each of these episodes, the sensor waits for an instruction of this many cycles.
pub fn masked(edit run: Investigator, cycles: Cycles) {
  run.observe(:mask(0x10, 1, level: 7))
  go_on(edit run, [:request(sensor, run.now()), :execute(0x14, cycles), :unmask(0x18, 1)])
  serve_sensor(edit run)
}

pub fn outranked(edit run: Investigator, cycles: Cycles) {
  go_on(edit run, [:request(sensor, run.now()), :request(motor, run.now())])
  go_on(edit run, [:enter(motor), :execute(0x80, cycles), :leave(0x84, 10)])
  serve_sensor(edit run)
}

pub fn slow(edit run: Investigator, address: Address, cycles: Cycles) {
  go_on(edit run, [:execute(address, cycles), :request(sensor, run.now())])
  serve_sensor(edit run)
}

// The motor's handler makes the sensor late more often, but the mask makes it later.
pub fn two_culprits(
  options: Options = Options {},
  motor_deadline: Deadline? = none,
) -> Investigator {
  var run = with_deadline(100, options, motor_deadline)
  masked(edit run, 500)
  for cycles in [100, 150, 150, 50] { outranked(edit run, cycles) }
  masked(edit run, 300)
  run
}

pub fn four_culprits(options: Options) -> Investigator {
  var run = with_deadline(100, options)
  slow(edit run, 0x20, 100)
  slow(edit run, 0x24, 110)
  masked(edit run, 900)
  outranked(edit run, 200)
  slow(edit run, 0x20, 95)
  masked(edit run, 100)
  run
}

// The sensor's request has just become overdue, and another has merged into it.
pub fn overdue() -> Investigator {
  var run = with_deadline(100)
  go_on(edit run, [:mask(0x10, 1, level: 7), :execute(0x14, 50)])
  go_on(edit run, [
    :request(sensor, 30),
    :request(sensor, 10),
    :execute(0x14, 47),
    :execute(0x14, 1),
  ])
  run
}
