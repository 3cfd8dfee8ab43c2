// What a simulator reports about the firmware that it runs, and why a report may be refused.

pub const max_lines = 32
pub const max_priority = 15

// The clock stops here, which leaves room in an Int to add any two times.
pub const last_cycle = (1 << 62) - 1

// An interrupt's number.
pub type Line = Int where 0 <= it < max_lines

// A higher priority is more urgent.
pub type Priority = Int where 1 <= it <= max_priority

// A level blocks the priorities up to and including its own, so 0 blocks none.
pub type Level = Int where 0 <= it <= max_priority

pub type Address = u32
pub type Cycles = Int where 1 <= it <= last_cycle

// Every event but a request is a step, which begins when the last one ended and can't be
// interrupted. A step's effect on masking begins when the step ends.
pub type Event =
  // A device raised this line during the last step, which includes both of that step's ends.
  | request(line: Line, at: Int)
  // An instruction that has nothing to do with interrupts.
  | execute(address: Address, cycles: Cycles)
  // An instruction that idles. It ends at once if a request arrives that isn't blocked.
  | sleep(address: Address, cycles: Cycles)
  // An instruction that opens a mask, inside any that are already open.
  | mask(address: Address, cycles: Cycles, level: Level)
  // An instruction that closes the innermost mask.
  | unmask(address: Address, cycles: Cycles)
  // The controller accepts this line's request, and enters its handler.
  | enter(line: Line)
  // The instruction that returns from the running handler.
  | leave(address: Address, cycles: Cycles)

// Why an event couldn't have happened on this controller.
pub type Refusal =
  | unknown_line(Line)
  | outside_last_step(at: Int, earliest: Int, latest: Int)
  | slept_through(Line)
  | must_enter(Line)
  | not_due(Line)
  | no_open_mask
  | no_running_handler
  | mask_left_open
  | clock_overflow

pub Refusal is Shown {
  fn text(self) -> Text {
    match self {
      :unknown_line(line) => "no interrupt is on line {line}"
      :outside_last_step(at, earliest, latest) =>
        "a request at cycle {at} isn't in the last step, which ran from {earliest} to {latest}"
      :slept_through(line) => "the request on line {line} would have ended the sleep sooner"
      :must_enter(line) => "line {line} is due, so its handler has to be entered first"
      :not_due(line) => "line {line} isn't the one that the controller would accept now"
      :no_open_mask => "the running code has no mask of its own to close"
      :no_running_handler => "no handler is running, so none can return"
      :mask_left_open => "a handler has to close its masks before it returns"
      :clock_overflow => "the clock can't go past cycle {last_cycle}"
    }
  }
}
