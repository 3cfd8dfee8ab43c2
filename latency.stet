// Finds the stretches where simulated firmware keeps interrupts waiting, and explains the worst
// delays. Give an Investigator each event of a simulation, and ask it questions at any point.

pub module

import ./core/controller { Controller }
import ./core/delay
import ./core/events
import ./core/histogram
import ./core/journal { Journal }
import ./core/ledger { Time }
import ./core/watch { Watch }

pub type Address = events.Address
pub type Cycles = events.Cycles
pub type Event = events.Event
pub type Level = events.Level
pub type Line = events.Line
pub type Priority = events.Priority
pub type Refusal = events.Refusal

pub type Bucket = histogram.Bucket
pub type Histogram = histogram.Histogram
pub type Totals = watch.Totals

pub type Activity = delay.Activity
pub type Cause = delay.Cause
pub type Delay = delay.Delay
pub type Mask = controller.Mask
pub type Row = delay.Row
pub type Share = delay.Share

pub const max_lines = events.max_lines

pub data Interrupt { name: Text, priority: Priority }

pub data Options {
  // How long the controller takes from accepting a request to the handler's first instruction.
  entry_cycles: Cycles = 12,

  // How many of each interrupt's worst delays to keep.
  delays_kept: Size = 4,

  // How many steps of a delay to list between its first step and its handler's entry. Any more are
  // summed up in one row, and are still counted in the delay's causes.
  steps_listed: Size = 4096,
}

pub type Investigator {
  pub readonly interrupts: List<Interrupt>,
  cpu: Controller,
  watches: List<Watch>,
  steps: Journal,
}

// Starts at cycle 0, in the main program, with nothing masked. An interrupt's line is its position
// in the list.
pub fn Investigator.new(interrupts: [Interrupt], options: Options = Options {}) -> Investigator {
  require interrupts.size <= max_lines

  Investigator {
    interrupts,
    cpu: Controller(interrupts.map(interrupt => interrupt.priority), options.entry_cycles),
    watches: List.filled_by(interrupts.size, line => Watch(line, options.delays_kept)),
    steps: Journal(interrupts.size * (options.delays_kept + 1), options.steps_listed),
  }
}

// Takes the simulation's next event, or fails if the controller couldn't have produced it.
pub fn Investigator.observe(edit self, event: Event) fails Refusal {
  claim if fails { identical(self, old self) }
  claim never allocates

  @cpu.apply(event)
  if event is :request(line, at) {
    @watches[line].request(Time(at), @cpu, edit @steps)
    return
  }

  if event is :enter(line) { @watches[line].serve(@cpu, edit @steps) }
  @steps.add(@cpu.last_step)
}

// The cycle at which the last step ended.
pub fn Investigator.now(self) -> Int { @cpu.now() }

// The line whose handler has to be entered before another instruction runs. A simulator can ask
// this after each step, in place of having an interrupt controller of its own.
pub fn Investigator.due(self) -> Line? { @cpu.due() }

pub fn Investigator.totals(self, line: Line) -> Totals {
  require line < @interrupts.size

  @watches[line].totals()
}

// The longest delays of the requests that were served, longest first. The earlier one wins a tie.
pub fn Investigator.worst_delays(self, line: Line) -> List<Delay> {
  require line < @interrupts.size

  @watches[line].worst_delays(@cpu, @steps)
}

// The delay so far of a request that's still pending, which is all there is of one that's starved.
pub fn Investigator.pending_delay(self, line: Line) -> Delay? {
  require line < @interrupts.size

  @watches[line].pending_delay(@cpu, @steps)
}
