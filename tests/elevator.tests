// The controller that most examples in this folder use. Entering a handler takes it 10 cycles.
import latency { Event, Interrupt, Investigator, Options }

pub const door = 0
pub const sensor = 1
pub const bus = 2
pub const brake = 3

pub fn after(trace: [Event], options: Options = Options {}) -> Investigator {
  interrupts = [
    Interrupt { name: "door", priority: 2 },
    Interrupt { name: "sensor", priority: 5 },
    Interrupt { name: "bus", priority: 5 },
    Interrupt { name: "brake", priority: 9 },
  ]

  var investigator = Investigator(interrupts, Options { ..options, entry_cycles: 10 })
  for event in trace { investigator.observe(event) }
  investigator
}
