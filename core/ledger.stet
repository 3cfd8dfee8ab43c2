// The clock, and whose code each of its cycles went to. The difference between two copies says
// where a delay went, so an instruction needn't visit the requests that are waiting for it.
import ./events { Cycles, Refusal, last_cycle, max_lines }

pub type Time = Int where 0 <= it <= last_cycle

// Whose code is running: a handler's line, or main_program.
pub type Context = u8 where it <= max_lines
pub const main_program: Context = max_lines

pub type Ledger { pub readonly now: Time, pub readonly spent: [Time; max_lines + 1] }
  claim @now == @spent.sum()

pub fn Ledger.new() -> Ledger { Ledger { now: 0, spent: [Time(0); max_lines + 1] } }

pub fn Ledger.charge(edit self, context: Context, cycles: Cycles) fails Refusal {
  @now = Time.of(@now + cycles) else fail :clock_overflow
  @spent[context] += cycles
}

pub fn Ledger.spent_by(self, context: Context) -> Time { @spent[context] }
