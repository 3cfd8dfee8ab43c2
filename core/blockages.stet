// Finds each line's longest blockages, whether or not a request was waiting in them.
//
// A line has an opening wherever a request on it would have been accepted, and a blockage runs from
// one opening to the next. An opening for one rank is also one for all the ranks above it. So the
// blockages in progress form a chain, each shared by a range of ranks, and a step needn't visit
// each line.
//
// Nearly all of them are too short to keep. Those are never ended, but just overwritten, and a
// short instruction that changes no masking needn't be reported here at all.
//
// This file keeps the chain, and hands the other jobs on:
// - barriers.stet weighs masks and handlers, to find a stretch's culprit.
// - leaderboard.stet keeps the longest of the stretches that have ended.
// - forgetting.stet puts stretches by at a fresh start, and brings back any that are still needed.
part forgetting, proofs/blockages

import ./barriers { Barrier, Barriers }
import ./controller { Controller, Mask, Step, with_count }
import ./events { Address, Cycles, Line, max_lines, max_priority }
import ./leaderboard { Blockage, BlockageCount, Span, Leaderboard }
import ./ledger { Context, Time }
import ./stretch { Blame, Stretch, blame_instruction, no_culprit }
import ./suspects { is_among, suspect }
import ./wiring { LineCount, Rank }

pub type Blockages {
  // An instruction that takes no more than this, and changes no masking, can be left out. It's 0 if
  // the next opening may end a blockage that's worth keeping.
  pub readonly short_cycles: Int = 0,

  // When the last step that wasn't left out ended. If others have run since, the stretches of the
  // ranks that aren't blocked are out of date.
  updated_at: Time = 0,
  line_count: LineCount,
  blocked: LineCount = 0,
  stretches: [Stretch; max_lines + 1],
  barriers: Barriers = Barriers(),
  longest: Leaderboard,
  forgotten: Forgotten = Forgotten {},
  heads: ProofOnly<List<LineCount>> = proof_only(range_list(0, max_lines).map(_ => LineCount(0))),
}

pub fn Blockages.new(line_count: LineCount, kept: BlockageCount) -> Blockages {
  claim every cpu: Controller {
    if cpu.is_valid()
        and cpu.now() == 0
        and cpu.wiring.priorities.size == line_count
        and cpu.blocked() == 0
        and cpu.blocked_counts() == [] {
      result.follows(cpu)
    }
  }

  stretches = [Stretch { high: line_count }; max_lines + 1]
  Blockages { line_count, stretches, longest: Leaderboard(line_count, kept) }
}

// Each of the next five takes in a step that the controller has just made.
pub inline fn Blockages.execute(edit self, address: Address, cycles: Cycles, cpu: Controller) {
  proved require @is_ready_for(cycles, cpu)
  proved require @blocked == cpu.blocked() and @barrier_tops() == cpu.blocked_counts()
  proved require cpu.last_step().kind is not :sleep
  claim @has_passed(old self, cycles, cpu)

  if cycles <= @short_cycles { return }
  @open_from(@blocked, cpu.now() - cycles)
  @begin_top(cpu.now(), blame_instruction(address, cycles))
}

// A sleep delays nothing, so it leaves a stretch of no cycles, which only an entry can extend.
pub inline fn Blockages.sleep(edit self, cycles: Cycles, cpu: Controller) {
  proved require cpu.last_step().kind is :sleep
  proved require @is_ready_for(cycles, cpu)
  proved require @blocked == cpu.blocked() and @barrier_tops() == cpu.blocked_counts()
  claim @has_passed(old self, cycles, cpu)

  @open_from(@blocked, cpu.now() - cycles)
  @begin_top(cpu.now(), no_culprit)
}

pub inline fn Blockages.mask(edit self, address: Address, cycles: Cycles, cpu: Controller) {
  proved require @is_ready_for(cycles, cpu)
  proved require @blocked <= cpu.blocked() and cpu.blocked_counts().size <= max_priority
  proved require cpu.blocked_counts() == with_count(@barrier_tops(), cpu.blocked())
  proved require cpu.last_step().kind is not :sleep
  claim @has_passed(old self, cycles, cpu)

  (low, high) = (@blocked, cpu.blocked())
  if high == low { return @execute(address, cycles, cpu) }
  start = Time(cpu.now() - cycles)
  culprit = blame_instruction(address, cycles)
  @open_from(low, start)

  // The lines that a new barrier blocks get a stretch of their own, so that only they can blame it.
  @stretches[low] = Stretch { high, start, culprit }
  @heads = proof_only(joined_from(@heads, low))
  cause = suspect(:mask(Mask { address, level: cpu.level() }))
  context = cpu.ledger.running
  spent_before = cpu.ledger.spent_by(context)
  @raise(Barrier { low, high, cause, context, spent_before })
  @begin_top(cpu.now(), culprit)
}

pub inline fn Blockages.enter(edit self, line: Line, previous: Step, cpu: Controller) {
  spec began = cpu.now() - cpu.wiring.entry_cycles
  spec entered = cpu.wiring.ranks[line]
  proved require @is_ready_for(cpu.wiring.entry_cycles, cpu) and @is_current(began, previous.cycles)
  proved require line < @line_count and @blocked <= entered < cpu.blocked()
  proved require cpu.ledger.spent_by(Context(line)) >= cpu.wiring.entry_cycles
  proved require @blocked <= cpu.blocked() and cpu.blocked_counts().size <= max_priority
  proved require cpu.blocked_counts() == with_count(@barrier_tops(), cpu.blocked())
  proved require cpu.last_step().kind is not :sleep
  claim @has_passed(old self, cpu.wiring.entry_cycles, cpu)
  claim every rank in 0..entered {
    @since(rank, cpu.now(), cpu.wiring.entry_cycles)
      == (old self).since(rank, began, previous.cycles)
  }

  (context, cycles) = (Context(line), cpu.wiring.entry_cycles)
  (rank, high) = (cpu.wiring.ranks[line], cpu.blocked())
  start = Time(cpu.now() - cycles)
  @catch_up(start, previous)

  // The ranks below this line's don't get an opening, so their stretches go on.
  @open_from(rank, start)
  @stretches[@stretch_of(rank, from: @blocked)].high = rank

  cause = suspect(:handler(line))
  @stretches[rank] = Stretch { high, start, culprit: Blame { cause, cycles } }
  @heads = proof_only(joined_from(@heads, rank))
  spent_before = cpu.ledger.spent_by(context) - cycles
  @raise(Barrier { low: 0, high, cause, context, spent_before })
  @begin_top(cpu.now(), Blame { cause: suspect(:entry(line)), cycles })
}

// The step is an `unmask` or a `leave`.
pub inline fn Blockages.release(edit self, address: Address, cycles: Cycles, cpu: Controller) {
  proved require @is_ready_for(cycles, cpu)
  proved require @blocked >= cpu.blocked() and cpu.blocked() == (cpu.blocked_counts().last() else 0)
  proved require @barrier_tops() == with_count(cpu.blocked_counts(), @blocked)
  proved require cpu.last_step().kind is not :sleep
  claim @has_passed(old self, cycles, cpu)

  (low, high) = (cpu.blocked(), @blocked)
  if low == high { return @execute(address, cycles, cpu) }
  @open_from(high, cpu.now() - cycles)
  @begin_top(cpu.now(), blame_instruction(address, cycles))
  @barriers.lower(edit @stretches, cpu.ledger)

  // Of the stretches that can now end, the lowest is the oldest.
  @blocked = low
  is_short = cpu.now() - @stretches[low].start <= @longest.to_beat_below(high)
  @short_cycles = if is_short { min(@short_cycles, @longest.to_beat_from(low)) } else { 0 }
}

inline fn Blockages.raise(edit self, barrier: Barrier) {
  @barriers.raise(barrier)
  @blocked = barrier.high
}

// An entry or a fresh start can make the last step part of a blockage that goes on. If that step
// was left out, this begins its stretch after all. Only a short instruction is ever left out.
inline fn Blockages.catch_up(edit self, now: Time, last: Step) {
  proved require @updated_at == now or last.cycles <= now

  if @updated_at != now {
    @begin_top(now, blame_instruction(last.address, last.cycles))
  }
}

// Begins the stretch of the ranks that aren't blocked, with the step that has just ended. With
// `no_culprit`, it begins now and has no cycles yet.
inline fn Blockages.begin_top(edit self, now: Time, step: Blame) {
  proved require 0 <= step.cycles <= now

  start = Time(now - step.cycles)
  @stretches[@blocked] = Stretch { high: @line_count, start, culprit: step }
  @heads = proof_only(joined_from(@heads, @blocked))
  @updated_at = now
  to_beat = @longest.to_beat_from(@blocked)
  @short_cycles = if step.cycles <= to_beat { to_beat } else { 0 }
}

// Gives an opening to this rank and those above it. The caller then replaces their stretches.
inline fn Blockages.open_from(edit self, rank: LineCount, now: Time) {
  if @short_cycles == 0 { @offer_from(rank, now) }
}

fn Blockages.offer_from(edit self, rank: LineCount, now: Time) {
  proved require @is_valid() and @updated_at <= now and rank >= @blocked
  claim @longest.line_count == @line_count
  claim every each in 0..@line_count {
    @longest.record(each)
      == max((old @longest).record(each), if each >= rank { now - @start_for(each) } else { 0 })
  }

  var at: LineCount = @blocked
  while at < @line_count {
    decreases @line_count - at
    invariant @is_boundary(at) and @longest.line_count == @line_count
    invariant every each in 0..@line_count {
      @longest.record(each) == max(
        (old @longest).record(each),
        if rank <= each < at { now - @start_for(each) } else { 0 },
      )
    }

    stretch = @stretches[at]
    if stretch.high > rank {
      @longest.offer(max(at, rank), stretch.high, stretch.until(now))
    }

    at = @stretch_after(at)
  }
}

inline fn Blockages.stretch_after(self, at: LineCount) -> LineCount {
  proved require at < @stretches[at].high
  claim result > at

  @stretches[at].high
}

// Follows the chain to the stretch that covers this rank.
inline fn Blockages.stretch_of(self, rank: Rank, from: LineCount) -> LineCount {
  proved require @is_chain() and @is_boundary(from) and from <= rank < @line_count
  claim result == @heads[rank]

  var at: LineCount = from
  while @stretches[at].high <= rank {
    decreases max_lines - at

    at = @stretch_after(at)
  }

  at
}

pub fn Blockages.longest_for(self, rank: Rank, cpu: Controller) -> List<Blockage> {
  proved require @follows(cpu) and rank < @line_count
  claim (result.first()?.cycles else 0) == @longest_cycles(rank, cpu.now())
  claim every blockage in result {
    0 < blockage.cycles <= events.last_cycle and blockage.culprit.is_among(@line_count)
  }

  is_outranked = cpu.due() is some(due) and rank < cpu.wiring.ranks[due]
  @longest.longest(rank, @latest_for(rank, cpu), is_ongoing: rank < @blocked or is_outranked)
}

// The blockage that the last step is part of. It's empty if that step was left out.
fn Blockages.latest_for(self, rank: Rank, cpu: Controller) -> Span {
  proved require @is_valid() and @updated_at <= cpu.now() and rank < @line_count
  claim is_among(result.culprit, @line_count)
  claim result.cycles == if @is_stale(rank, cpu.now()) { 0 } else { cpu.now() - @start_for(rank) }

  if rank >= @blocked and @updated_at != cpu.now() { return Span {} }
  at = @stretch_of(rank, from: 0)
  @barriers.weighed_so_far(@stretches[at], at, cpu.ledger).until(cpu.now())
}
