// A controller whose three handlers can all nest. Entering one takes the default 12 cycles.
import latency { Event, Interrupt, Investigator, Options }

pub const sensor = 0
pub const motor = 1
pub const timer = 2

pub fn after(trace: [Event], options: Options = Options {}) -> Investigator {
  interrupts = [
    Interrupt { name: "sensor", priority: 5 },
    Interrupt { name: "motor", priority: 9 },
    Interrupt { name: "timer", priority: 12 },
  ]

  var run = Investigator(interrupts, options)
  go_on(edit run, trace)
  run
}

pub fn go_on(edit run: Investigator, trace: [Event]) {
  for event in trace { run.observe(event) }
}
