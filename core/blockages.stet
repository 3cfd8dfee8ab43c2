// Finds each line's longest blockages, whether or not a request was waiting in them.
//
// A line has an opening wherever a request on it would have been accepted, and a blockage runs from
// one opening to the next. An opening for one rank is also one for all the ranks above it. So the
// blockages in progress form a stack, each shared by a range of ranks, and a step needn't visit
// each line.
import ./controller { Controller, LineCount, Mask, Rank }
import ./delay { Cause }
import ./events { Line, max_lines, max_priority }
import ./ledger { Context, Time, main_program }

pub type BlockageCount = Size where it >= 1

pub data Blockage {
  start: Int,
  cycles: Int,
  culprit: Cause,    // The one masked section, handler run or step that took the most of them.
  is_ongoing: Bool,  // If it is, `cycles` is its length so far.
}

const unused = Blockage { start: 0, cycles: 0, culprit: :instruction(0), is_ongoing: false }

// A blockage in progress, for the ranks in `low..high`.
type Stretch {
  low: LineCount = 0,
  high: LineCount = 0,
  start: Time = 0,
  culprit: Cause = :instruction(0),
  culprit_cycles: Int = 0,
  cycles_to_beat: Int = 0,  // The shortest that was kept for its ranks, when it began.
}

// An open mask or a running handler. The ranks in `low..high` blame it for the cycles that its
// context spends, which leaves out those of any handler that interrupts it.
type Barrier {
  low: LineCount = 0,
  high: LineCount = 0,
  cause: Cause = :instruction(0),
  context: Context = main_program,
  spent_before: Int = 0,
}

pub type Blockages {
  line_count: LineCount,
  blocked: LineCount = 0,
  stretches: [Stretch; max_lines] = [Stretch {}; max_lines],
  stretch_count: LineCount = 0,
  barriers: [Barrier; max_priority] = [Barrier {}; max_priority],
  barrier_count: Size = 0,

  // For each range of ranks, the `kept` longest that have ended, each with a different culprit.
  longest: List<Blockage>,
  kept: BlockageCount,
}

pub fn Blockages.new(line_count: LineCount, kept: BlockageCount) -> Blockages {
  range_count = line_count * (line_count + 1) / 2
  Blockages { line_count, kept, longest: List.filled(range_count * kept, unused) }
}

// Numbers the ranges of ranks in the order 0..1, 0..2, 1..2, 0..3, and so on.
fn range_index(low: LineCount, high: LineCount) -> Int { high * (high - 1) / 2 + low }

// Takes in the step that the controller has just made.
pub inline fn Blockages.advance(edit self, cpu: Controller) {
  if not @advance_quickly(cpu) { @advance_fully(cpu) }
}

// Most steps are instructions that change no masking, where the lines that aren't blocked all share
// the top stretch, and that's too short to keep. Returns false, and changes nothing, for any other.
inline fn Blockages.advance_quickly(edit self, cpu: Controller) -> Bool {
  step = cpu.last_step
  if step.kind is not :instruction or cpu.blocked() != @blocked { return false }
  if @blocked == @line_count { return true }

  edit top = @stretches.get(@stretch_count - 1) else return false
  start = Time(cpu.now() - step.cycles)
  if top.low != @blocked or start - top.start > top.cycles_to_beat { return false }

  top.start = start
  top.culprit = :instruction(step.address)
  top.culprit_cycles = step.cycles
  true
}

fn Blockages.advance_fully(edit self, cpu: Controller) {
  step = cpu.last_step
  start = Time(cpu.now() - step.cycles)
  blocked = cpu.blocked()

  // The lines that a new barrier blocks get a stretch of their own, so that only they can blame it.
  match step.kind {
    :entry => {
      line = Line(step.context)
      @end_from(cpu.ranks[line], start)
      @begin_below(blocked, start, :handler(line), step.cycles)
      @begin_below(@line_count, start, :entry(line), step.cycles)
    }
    :instruction => {
      @end_from(@blocked, start)
      @begin_below(blocked, start, :instruction(step.address), step.cycles)
      @begin_below(@line_count, start, :instruction(step.address), step.cycles)
    }
    :sleep => @end_from(@blocked, start)
  }

  if blocked > @blocked { @raise_barrier(cpu) }
  if blocked < @blocked {
    @barrier_count -= 1
    for edit stretch in @stretches[..@stretch_count] {
      stretch.weigh(@barriers[@barrier_count], cpu)
    }
  }

  @blocked = blocked
}

// Gives an opening to this rank and those above it.
fn Blockages.end_from(edit self, rank: LineCount, now: Time) {
  for top in reverse 0..@stretch_count {
    edit stretch = @stretches[top]
    if stretch.high <= rank { return }
    low = max(stretch.low, rank)
    range = range_index(low, stretch.high)
    offer(edit @longest.chunk(range, @kept), stretch.until(now, is_ongoing: false))
    stretch.high = low
    if stretch.low == low { @stretch_count = top }
  }
}

// Begins a stretch for the ranks below `high` that aren't in one.
fn Blockages.begin_below(edit self, high: LineCount, start: Time, culprit: Cause, cycles: Int) {
  low = if @stretch_count == 0 { 0 } else { @stretches[@stretch_count - 1].high }
  if low >= high { return }
  cycles_to_beat = @longest[(range_index(low, high) + 1) * @kept - 1].cycles
  stretch = Stretch { low, high, start, culprit, culprit_cycles: cycles, cycles_to_beat }
  @stretches[@stretch_count] = stretch
  @stretch_count += 1
}

fn Blockages.raise_barrier(edit self, cpu: Controller) {
  step = cpu.last_step
  (context, high, spent) = (step.context, cpu.blocked(), cpu.ledger.spent[step.context])
  @barriers[@barrier_count] = if step.kind is :entry {
    Barrier {
      low: 0,
      high,
      cause: :handler(Line(context)),
      context,
      spent_before: spent - step.cycles,
    }
  } else {
    mask = Mask { address: step.address, level: cpu.level() }
    Barrier { low: @blocked, high, cause: :mask(mask), context, spent_before: spent }
  }

  @barrier_count += 1
}

// Makes the barrier the culprit, if it has taken more of this stretch than anything else.
fn Stretch.weigh(edit self, barrier: Barrier, cpu: Controller) {
  cycles = cpu.ledger.spent[barrier.context] - barrier.spent_before
  if barrier.low <= @low and @high <= barrier.high and cycles > @culprit_cycles {
    @culprit = barrier.cause
    @culprit_cycles = cycles
  }
}

fn Stretch.until(self, now: Time, is_ongoing: Bool) -> Blockage {
  Blockage { start: @start, cycles: now - @start, culprit: @culprit, is_ongoing }
}

// Keeps a blockage if it beats its culprit's longest, or else the shortest of those that are kept.
fn offer(edit longest: [Blockage], blockage: Blockage) {
  last = longest.size - 1
  if blockage.cycles <= longest[last].cycles { return }
  var at = longest.find_where(other => other.culprit == blockage.culprit) else last
  if blockage.cycles <= longest[at].cycles { return }
  while at > 0 and longest[at - 1].cycles < blockage.cycles {
    longest[at] = longest[at - 1]
    at -= 1
  }

  longest[at] = blockage
}

pub fn Blockages.longest_for(self, rank: Rank, cpu: Controller) -> List<Blockage> {
  var candidates = List<Blockage>()
  if @latest_for(rank, cpu) is some(latest) { candidates.push(latest) }
  for low in 0..=rank {
    for high in rank + 1..=@line_count {
      candidates.extend(@longest.chunk(range_index(low, high), @kept))
    }
  }

  candidates.sort_by(blockage => (-blockage.cycles, blockage.start))
  var found = List<Blockage>(), culprits = Set<Cause>()
  for blockage in candidates {
    if blockage.cycles == 0 or found.size == @kept { break }
    if not culprits.has(blockage.culprit) { found.push(blockage) }
    culprits.add(blockage.culprit)
  }

  found
}

// The blockage that the last step is part of.
fn Blockages.latest_for(self, rank: Rank, cpu: Controller) -> Blockage? {
  at = try @stretches[..@stretch_count].find_where(stretch => rank < stretch.high)
  var stretch = copy @stretches[at]
  for barrier in @barriers[..@barrier_count] { stretch.weigh(barrier, cpu) }
  is_outranked = cpu.due() is some(due) and rank < cpu.ranks[due]
  stretch.until(cpu.now(), is_ongoing: rank < @blocked or is_outranked)
}
