// Weighs the open masks and the running handlers as culprits of the stretches that they block.
//
// A step doesn't visit them. Each is weighed once, by the ledger, as it's lowered. A question about
// a stretch that's still blocked weighs them in the same way, on a copy of that stretch.
import ./events { max_lines, max_priority }
import ./ledger { Context, Ledger, Time, main_program }
import ./stretch { Blame, Stretch }
import ./suspects { Suspect }
import ./wiring { LineCount, Rank }

// An open mask or a running handler. The ranks in `low..high` blame it for the cycles that its
// context spends, which leaves out those of any handler that interrupts it.
pub data Barrier {
  low: LineCount = 0,
  high: LineCount = 0,
  cause: Suspect = 0,
  context: Context = main_program,
  spent_before: Time = 0,
}

// The cycles that a context had spent when the stretch with this start first blamed it. That's how
// all of a handler's runs in a stretch count together. A mask begins the only stretch that blames
// it, and its context's handler doesn't block those ranks, so the two never share a baseline.
type Baseline { start: Int, spent: Time }

const no_baseline = Baseline { start: -1, spent: 0 }

// Each barrier has a higher level than the one around it.
pub type Depth = Int where 0 <= it <= max_priority

pub type Barriers {
  pub readonly count: Depth = 0,
  pub readonly stack: [Barrier; max_priority] = [Barrier {}; max_priority],  // From the outermost.

  // For each stretch's index, and each context. Any with another start are left over from earlier
  // stretches, so that a new one has nothing to clear.
  baselines: [[Baseline; max_lines + 1]; max_lines] = [[no_baseline; max_lines + 1]; max_lines],
}

pub fn Barriers.new() -> Barriers { Barriers {} }

pub inline fn Barriers.raise(edit self, barrier: Barrier) {
  proved require @count < max_priority

  @stack[@count] = barrier
  @count += 1
}

// Takes away the innermost barrier, and weighs it in each stretch of the chain that it blocked.
pub inline fn Barriers.lower(edit self, edit chain: [Stretch; max_lines + 1], ledger: Ledger) {
  proved require @count > 0
  proved require every at in 0..@stack[@count - 1].high { at < chain[at].high }
  claim @count == old @count - 1 and @stack == old @stack
  claim every at in 0..=max_lines { chain[at].has_weighed((old chain)[at], @stack[@count].cause) }

  @count -= 1
  barrier = @stack[@count]
  spent = ledger.spent_by(barrier.context)
  var at: LineCount = barrier.low
  while at < barrier.high {
    decreases barrier.high - at

    // Weighing only changes culprits, so the chain's links are still there to follow.
    invariant every each in 0..=max_lines {
      chain[each].has_weighed((old chain)[each], barrier.cause)
    }

    @baselines[at][barrier.context] = @weigh(barrier, spent, at, edit chain[at])
    at = chain[at].high
  }
}

// The stretch at this index, had it also weighed the barriers that still block it.
pub inline fn Barriers.weighed_so_far(self, stretch: Stretch, at: Rank, ledger: Ledger) -> Stretch {
  var weighed = copy stretch
  for barrier in @stack[..@count] {
    if barrier.low <= at < barrier.high {
      _ = @weigh(barrier, ledger.spent_by(barrier.context), at, edit weighed)
    }
  }

  weighed
}

// For a stretch that may be split, so that the handlers' earlier runs count in both of its parts.
pub inline fn Barriers.copy_baselines(edit self, from: Rank, to: Rank) {
  @baselines[to] = @baselines[from]
}

// The stretch at this index blames the barrier for what its context has spent since the baseline,
// which this returns.
inline fn Barriers.weigh(
  self,
  barrier: Barrier,
  spent: Int,
  at: Rank,
  edit stretch: Stretch,
) -> Baseline {
  var baseline = @baselines[at][barrier.context]
  if baseline.start != stretch.start {
    baseline = Baseline { start: stretch.start, spent: barrier.spent_before }
  }

  stretch.weigh(Blame { cause: barrier.cause, cycles: spent - baseline.spent })
  baseline
}
