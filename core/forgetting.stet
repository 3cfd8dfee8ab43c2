// Forgets blockages at a fresh start, apart from those that are still under way.
//
// The stretches that a fresh start ends are put by until the next step, since a request that
// arrived in one may still be reported. It then has to be recalled, as if it had never ended.
part of blockages

// The last fresh start was at this cycle. The ranks from `low` up haven't been recalled since.
type Forgotten {
  at: Time = 0,
  low: LineCount = 0,
  stretches: [Stretch; max_lines] = [Stretch {}; max_lines],  // The one that each rank was in.
}

// Forgets every blockage but those that are ongoing. The rank that's due keeps its latest too, if
// its request waited in that.
pub fn Blockages.start_afresh(edit self, due_has_waited: Bool, cpu: Controller) {
  spec cycles = cpu.last_step().cycles
  spec kept = if cpu.due() is some(due) { cpu.wiring.ranks[due] + Int(due_has_waited) } else { 0 }
  proved require @follows(cpu) and cpu.is_valid()
  claim @follows(cpu) and @forgotten.at == cpu.now()
  claim every rank in 0..max(@blocked, kept) {
    @since(rank, cpu.now(), cycles) == (old self).since(rank, cpu.now(), cycles)
  }

  claim every rank in 0..@line_count { @since(rank, cpu.now(), cycles) <= cpu.now() }
  claim if cpu.due() is none and not (old self).has_recalled(cpu.now()) {
    not @has_recalled(cpu.now())
      and every rank in @blocked..@line_count { @longest_cycles(rank, cpu.now()) == 0 }
  }

  now = cpu.now()
  if now == @forgotten.at { return }
  @catch_up(now, cpu.last_step())

  // A stretch that's recalled is split into one for each rank, so each gets its baselines.
  for rank in @blocked..@line_count {
    at = @stretch_of(rank, from: @blocked)
    @forgotten.stretches[rank] = @stretches[at]
    @barriers.copy_baselines(from: at, to: rank)
  }

  @longest.clear()
  @begin_top(now, no_culprit)
  (@forgotten.at, @forgotten.low) = (now, @blocked)
  if cpu.due() is some(due) { @recall_below(cpu.wiring.ranks[due] + Int(due_has_waited)) }
}

// A request from before the fresh start counts as if it had been reported first.
pub inline fn Blockages.request(edit self, line: Line, at: Time, cpu: Controller) {
  spec cycles = cpu.last_step().cycles
  spec rank = cpu.wiring.ranks[line]
  proved require @follows(cpu) and line < @line_count and cpu.now() - cycles <= at <= cpu.now()
  proved require at == cpu.now() or rank < @blocked or cpu.last_step().kind is not :sleep
  claim @follows(cpu) and @covers(old self, cpu.now(), cycles)
  claim @since(rank, cpu.now(), cycles) <= at
  claim if rank < @blocked {
    @has_recalled(cpu.now()) == (old self).has_recalled(cpu.now())
  }

  if at < @forgotten.at { @recall_below(cpu.wiring.ranks[line] + 1) }
}

// Gives the ranks below this one the stretches that they had before the fresh start.
fn Blockages.recall_below(edit self, high: LineCount) {
  proved require @is_valid() and @can_recall() and high <= @line_count
  claim @has_recalled_from(old self) and @forgotten.low == max(old @forgotten.low, high)

  while @forgotten.low < high {
    decreases high - @forgotten.low
    invariant @has_recalled_from(old self) and @forgotten.low <= max(old @forgotten.low, high)

    rank = @forgotten.low
    @stretches[rank + 1] = @stretches[rank]
    @stretches[rank] = Stretch { ..@forgotten.stretches[rank], high: rank + 1 }
    @heads = proof_only(joined_from(@heads, rank + 1))
    @forgotten.low = rank + 1
  }
}
