// The clock, and whose code each of its cycles went to. The difference between two copies says
// where a delay went, so an instruction needn't visit the requests that are waiting for it.
import ./events { Cycles, last_cycle, max_lines }

pub type Time = Int where 0 <= it <= last_cycle

// Whose code is running: a handler's line, or main_program.
pub type Context = u8 where it <= max_lines
pub const main_program: Context = max_lines

// The running context is only charged when another takes over, so a step just moves the clock.
pub type Ledger {
  pub readonly now: Time = 0,
  pub readonly running: Context = main_program,
  charged_until: Time = 0,
  charged: [Time; max_lines + 1] = [Time(0); max_lines + 1],
}
  claim @charged_until == @charged.sum() and @charged_until <= @now

pub fn Ledger.new() -> Ledger { Ledger {} }

pub inline fn Ledger.has_time_for(self, cycles: Cycles) -> Bool { @now + cycles <= last_cycle }

pub inline fn Ledger.advance(edit self, cycles: Cycles) {
  require @has_time_for(cycles)

  @now += cycles
}

pub inline fn Ledger.switch_to(edit self, context: Context) {
  @charged[@running] += @now - @charged_until
  @charged_until = @now
  @running = context
}

pub inline fn Ledger.spent_by(self, context: Context) -> Int {
  @charged[context] + if context == @running { @now - @charged_until } else { 0 }
}

// The same, for every context.
pub fn Ledger.spent(self) -> [Time; max_lines + 1] {
  claim result.sum() == @now
  claim every context, cycles in result { cycles == @spent_by(Context(context)) }

  var spent = @charged
  spent[@running] += @now - @charged_until
  spent
}
