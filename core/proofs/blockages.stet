// What stays true of Blockages between events, and why none that could be the longest is skipped.
part of blockages

// It's in step with the controller, and no blockage began later than a request could have arrived.
pub spec fn Blockages.follows(self, cpu: Controller) -> Bool {
  last = cpu.last_step()
  @is_valid()
    and @line_count == cpu.wiring.priorities.size
    and @blocked == cpu.blocked()
    and @barrier_tops() == cpu.blocked_counts()
    and @is_current(cpu.now(), last.cycles)
    and (every rank in 0..@line_count {
      @real_start(rank, cpu.now(), last.cycles)
        <= cpu.now() - if last.kind is :sleep and rank >= @blocked { 0 } else { last.cycles }
    })
    and if @forgotten.at == cpu.now() {
      @can_recall()
    } else {
      @forgotten.at <= cpu.now() - last.cycles
    }
}

// No step has run since the fresh start, and the stretches that it ended could be put back.
spec fn Blockages.can_recall(self) -> Bool {
  @updated_at == @forgotten.at
    and @blocked <= @forgotten.low <= @line_count
    and @is_boundary(@forgotten.low)
    and (every rank in 0..@line_count { @longest.record(rank) == 0 })
    and every rank in @forgotten.low..@line_count {
      stretch = @forgotten.stretches[rank]
      @heads[rank] == @forgotten.low
        and stretch.start <= @start_for(rank) == @forgotten.at
        and is_among(stretch.culprit.cause, @line_count)
        and every lower in 0..rank {
          stretch.start
            >= if lower < @forgotten.low {
              @start_for(lower)
            } else {
              @forgotten.stretches[lower].start
            }
        }
    }
}

// Some more ranks have their stretches back, and the others are as they were.
spec fn Blockages.has_recalled_from(self, before: Blockages) -> Bool {
  @is_valid()
    and @can_recall()
    and @forgotten.low >= before.forgotten.low
    and every rank in 0..@line_count {
      is_recalled = before.forgotten.low <= rank < @forgotten.low
      @start_for(rank)
        == if is_recalled { @forgotten.stretches[rank].start } else { before.start_for(rank) }
    }
}

// The same as `since`, had there been no fresh start at this cycle.
spec fn Blockages.real_start(self, rank: Rank, now: Int, last_cycles: Int) -> Int {
  is_forgotten = @forgotten.at == now and rank >= @forgotten.low
  if is_forgotten { @forgotten.stretches[rank].start } else { @since(rank, now, last_cycles) }
}

// It has started afresh at this cycle, and given some rank its stretch back.
pub spec fn Blockages.has_recalled(self, now: Int) -> Bool {
  @forgotten.at == now and @forgotten.low > @blocked
}

// No rank's blockage began any later or got any shorter.
pub spec fn Blockages.covers(self, before: Blockages, now: Int, last_cycles: Int) -> Bool {
  every rank in 0..@line_count {
    @since(rank, now, last_cycles) <= before.since(rank, now, last_cycles)
      and @longest_cycles(rank, now) >= before.longest_cycles(rank, now)
  }
}

// When this rank's latest blockage began.
pub spec fn Blockages.since(self, rank: Int, now: Int, last_cycles: Int) -> Int {
  if @is_stale(rank, now) { now - last_cycles } else { @start_for(rank) }
}

// This rank's longest blockage so far, counting the latest.
pub spec fn Blockages.longest_cycles(self, rank: Int, now: Int) -> Int {
  max(@longest.record(rank), if @is_stale(rank, now) { 0 } else { now - @start_for(rank) })
}

// It followed the controller until this step began.
pub spec fn Blockages.is_ready_for(self, cycles: Int, cpu: Controller) -> Bool {
  start = cpu.now() - cycles
  @is_valid()
    and @line_count == cpu.wiring.priorities.size
    and cpu.last_step().cycles == cycles
    and (@updated_at == start or (@updated_at < start and @short_cycles > 0))
}

// No rank's longest blockage got shorter, and those that were blocked had no opening.
pub spec fn Blockages.has_passed(self, before: Blockages, cycles: Int, cpu: Controller) -> Bool {
  @follows(cpu) and @forgotten.at < cpu.now() and every rank in 0..@line_count {
    @longest_cycles(rank, cpu.now()) >= before.longest_cycles(rank, cpu.now() - cycles)
      and (rank >= before.blocked or @since(rank, cpu.now(), cycles) == before.start_for(rank))
  }
}

spec fn Blockages.is_stale(self, rank: Int, now: Int) -> Bool {
  rank >= @blocked and @updated_at != now
}

// Any steps that were left out were short.
spec fn Blockages.is_current(self, now: Int, last_cycles: Int) -> Bool {
  @updated_at == now or (@updated_at <= now - last_cycles and 0 < last_cycles <= @short_cycles)
}

spec fn Blockages.start_for(self, rank: Int) -> Int { @stretches[@heads.get(rank) else 0].start }

spec fn Blockages.barrier_tops(self) -> [Int] {
  @barriers.stack[..@barriers.count].map(barrier => Int(barrier.high))
}

spec fn Blockages.is_valid(self) -> Bool {
  @is_chain()
    and @line_count == @longest.line_count
    and @forgotten.at <= @updated_at
    and @blocked
      == (if @barriers.count == 0 { 0 } else { @barriers.stack[@barriers.count - 1].high })
    and (every at in 0..@barriers.count { @is_boundary(@barriers.stack[at].high) })
    and (every at in 0..@barriers.count {
      every outer in 0..at { @barriers.stack[outer].high <= @barriers.stack[at].high }
    })
    and (every rank in 0..@line_count { @start_for(rank) <= @updated_at })
    and (every rank in 0..@line_count {
      every lower in 0..rank { @start_for(lower) <= @start_for(rank) }
    })
    and (every stretch in @stretches { is_among(stretch.culprit.cause, @line_count) })
    and (every barrier in @barriers.stack { is_among(barrier.cause, @line_count) })
    and @short_cycles >= 0
    and every rank in @blocked..@line_count {
      @short_cycles <= @longest.record(rank)
        and (@short_cycles == 0 or @updated_at - @start_for(rank) <= @longest.record(rank))
    }
}

// Each rank is covered by the stretch that `heads` gives for it, and those are linked end to end.
spec fn Blockages.is_chain(self) -> Bool {
  @heads.size == max_lines
    and @is_boundary(@blocked)
    and (every at in 0..@line_count { at < @stretches[at].high <= @line_count })
    and (every rank in 0..@line_count {
      @heads[rank] <= rank < @stretches[@heads[rank]].high
        and @is_boundary(@stretches[@heads[rank]].high)
    })
    and every rank in 0..@line_count {
      every other in 0..@line_count {
        if @heads[rank] <= other < @stretches[@heads[rank]].high { @heads[other] == @heads[rank] }
      }
    }
}

spec fn Blockages.is_boundary(self, at: LineCount) -> Bool {
  at == @line_count or (at < @line_count and @heads.get(at) == at)
}

// The ranks from `low` up now share a stretch.
spec fn joined_from(heads: [LineCount], low: LineCount) -> [LineCount] {
  opaque

  claim result.size == heads.size
  claim every rank, head in result {
    head == if rank < low { heads[rank] } else { low }
  }

  range_list(0, heads.size).map(rank => if rank < low { heads[rank] } else { low })
}
