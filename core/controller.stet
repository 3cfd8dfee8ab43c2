// Follows the state of the invented interrupt controller, and refuses what it couldn't have done.
import ./events { Address, Cycles, Event, Level, Line, Priority, Refusal, max_lines, max_priority }
import ./ledger { Context, Ledger, Time, main_program }

// A line's rank is the number of lines that would be accepted after it. A level always blocks the
// lowest ranks, so a count of lines says which ones are blocked.
pub type Rank = Int where 0 <= it < max_lines
pub type LineCount = Int where 0 <= it <= max_lines

// The instruction that opened a mask, and the highest priority that it blocks.
pub data Mask { address: Address, level: Level }

pub type StepKind = instruction | sleep | entry

pub data Step {
  kind: StepKind = :instruction,
  address: Address = 0,  // An entry has none.
  cycles: Time = 0,
  context: Context = main_program,  // An entry belongs to the handler that it enters.
  level: u8 = 0,                    // The level that was in force when the step began.
}

// A running handler, or a mask that raised the level. Any other mask blocks nothing new, so it's
// only counted. That lets masks nest to any depth in a fixed amount of memory.
type Frame {
  level: Level = 0,
  context: Context = main_program,
  is_mask: Bool = false,
  inner_masks: Int = 0,
}

pub type Controller {
  pub readonly priorities: List<Priority>,
  pub readonly entry_cycles: Cycles,
  pub readonly ranks: List<Rank>,
  lines_by_rank: List<Line>,
  lines_blocked_by: [LineCount; max_priority + 1],
  pub readonly ledger: Ledger = Ledger(),
  pub readonly last_step: Step = Step {},
  pending_ranks: u64 = 0,
  frame: Frame = Frame {},

  // Each frame has a higher level than the one around it, so levels can index the stack.
  frame_around: [Frame; max_priority + 1] = [Frame {}; max_priority + 1],
  latest_masks: [Mask?; max_priority + 1] = [none; max_priority + 1],
}
  claim every priority, latest in @latest_masks {
    if latest is some(mask) { mask.level >= priority }
  }

pub fn Controller.new(priorities: [Priority], entry_cycles: Cycles) -> Controller {
  require priorities.size <= max_lines

  lines = List.filled_by(priorities.size, line => Line(line))
  lines_by_rank = lines.sorted_by(line => (priorities[line], -line))
  var ranks = List.filled(lines.size, Rank(0))
  for rank, line in lines_by_rank { ranks[line] = rank }

  var lines_blocked_by = [LineCount(0); max_priority + 1]
  for level in 0..=max_priority {
    lines_blocked_by[level] = priorities.count(priority => priority <= level)
  }

  Controller { priorities, entry_cycles, ranks, lines_by_rank, lines_blocked_by }
}

pub fn Controller.now(self) -> Time { @ledger.now }
pub fn Controller.level(self) -> Level { @frame.level }

// The latest mask that blocked this line when nothing else did. It may have been closed since.
pub fn Controller.latest_mask(self, line: Line) -> Mask? { @latest_masks[@priorities[line]] }

// How many lines the open masks and the running handler block.
pub fn Controller.blocked(self) -> LineCount { @lines_blocked_by[@frame.level] }

// The line whose request has to be accepted before another instruction runs.
pub fn Controller.due(self) -> Line? {
  if (@pending_ranks >> @blocked()) == 0 { return none }
  @lines_by_rank[@pending_ranks.bit_width() - 1]
}

pub inline fn Controller.apply(edit self, event: Event) fails Refusal {
  claim if fails { identical(self, old self) }
  claim @priorities == old @priorities

  match event {
    :request(line, at) => @request(line, at)
    :execute(address, cycles) => @execute(address, cycles)
    :sleep(address, cycles) => @sleep(address, cycles)
    :mask(address, cycles, level) => @mask(address, cycles, level)
    :unmask(address, cycles) => @unmask(address, cycles)
    :enter(line) => @enter(line)
    :leave(address, cycles) => @leave(address, cycles)
  }
}

fn Controller.request(edit self, line: Line, at: Int) fails Refusal {
  if line >= @ranks.size { fail :unknown_line(line) }
  earliest = @now() - @last_step.cycles
  if at < earliest or at > @now() { fail :outside_last_step(at, earliest, @now()) }
  would_wake = @last_step.kind is :sleep and @priorities[line] > @frame.level
  if would_wake and at < @now() { fail :slept_through(line) }
  @pending_ranks |= u64(1) << @ranks[line]
}

fn Controller.execute(edit self, address: Address, cycles: Cycles) fails Refusal {
  if @due() is some(line) { fail :must_enter(line) }
  @advance(:instruction, address, cycles, @frame.context)
}

fn Controller.sleep(edit self, address: Address, cycles: Cycles) fails Refusal {
  @execute(address, cycles)
  @last_step.kind = :sleep
}

fn Controller.mask(edit self, address: Address, cycles: Cycles, level: Level) fails Refusal {
  @execute(address, cycles)
  if level > @frame.level {
    for priority in @frame.level + 1..=level { @latest_masks[priority] = Mask { address, level } }
    @push(Frame { level, context: @frame.context, is_mask: true })
  } else {
    @frame.inner_masks += 1
  }
}

fn Controller.unmask(edit self, address: Address, cycles: Cycles) fails Refusal {
  if not @has_open_mask() { fail :no_open_mask }
  @execute(address, cycles)
  if @frame.inner_masks > 0 { @frame.inner_masks -= 1 } else { @pop() }
}

fn Controller.enter(edit self, line: Line) fails Refusal {
  if @due() != line { fail :not_due(line) }
  @advance(:entry, 0, @entry_cycles, Context(line))
  @pending_ranks &= ~(u64(1) << @ranks[line])
  @push(Frame { level: @priorities[line], context: Context(line) })
}

fn Controller.leave(edit self, address: Address, cycles: Cycles) fails Refusal {
  if @frame.context == main_program { fail :no_running_handler }
  if @has_open_mask() { fail :mask_left_open }
  @execute(address, cycles)
  @pop()
}

fn Controller.advance(edit self, kind: StepKind, address: Address, cycles: Cycles, context: Context)
    fails Refusal {
  @ledger.charge(context, cycles)
  @last_step = Step { kind, address, cycles, context, level: u8(@frame.level) }
}

// Only the running code's own masks count, and not those of the code that it interrupted.
fn Controller.has_open_mask(self) -> Bool { @frame.is_mask or @frame.inner_masks > 0 }

fn Controller.push(edit self, frame: Frame) {
  @frame_around[frame.level] = @frame
  @frame = frame
}

fn Controller.pop(edit self) { @frame = @frame_around[@frame.level] }
