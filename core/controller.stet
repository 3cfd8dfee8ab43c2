// Follows the state of the invented interrupt controller, and refuses what it couldn't have done.
part proofs/controller

import ./events { Address, Cycles, Level, Event, Line, Priority, Refusal, max_lines, max_priority }
import ./history { Past, address_of, masks_after }
import ./ledger { Context, Ledger, Time, main_program }
import ./wiring { LineCount, Running, Wiring, after_leaving }

// The instruction that opened a mask, and the highest priority that it blocks.
pub data Mask { address: Address, level: Level }

pub type StepKind = instruction | sleep | entry

pub data Step {
  kind: StepKind = :instruction,
  address: Address = 0,  // An entry has none.
  cycles: Time = 0,
  context: Context = main_program,  // An entry belongs to the handler that it enters.
  level: u8 = 0,                    // The level that was in force when the step began.
}

pub spec fn Step.is_same_as(self, past: Past) -> Bool {
  @context == past.context
    and if past.event is :enter(line) {
      @kind is :entry and @context == line
    } else {
      @kind is not :entry and address_of(past.event) == @address
    }
}

// A running handler, or a mask that raised the level. Any other mask blocks nothing new, so it's
// only counted. That lets masks nest to any depth in a fixed amount of memory.
type Frame { outer_level: Level = 0, is_mask: Bool = false, inner_masks: Int = 0 }

// A mask that raised the level.
type Raise { mask: Mask = Mask { address: 0, level: 0 }, at: Time = 0 }

// What set a step apart from an ordinary instruction, which leaves its context and level as it
// found them.
type Mark {
  ended_at: Time = 0,
  kind: StepKind = :instruction,
  context: Context = main_program,
  level: u8 = 0,
}

pub type Controller {
  // The line whose request has to be accepted before another instruction runs.
  due_line: Line? = none,
  last_address: Address = 0,
  last_cycles: Time = 0,
  pub readonly ledger: Ledger = Ledger(),
  last_mark: Mark = Mark {},
  pending_ranks: u64 = 0,
  pub readonly running: Running = 0,
  level_in_force: Level = 0,
  lines_blocked: LineCount = 0,

  pub readonly wiring: Wiring,

  // Each frame has a higher level than the one around it, so levels can index the stack.
  frames: [Frame; max_priority + 1] = [Frame {}; max_priority + 1],
  latest_raise_from: [Raise; max_priority + 1] = [Raise {}; max_priority + 1],

  pub readonly history: ProofOnly<List<Past>> = proof_only([]),
  pub readonly open_masks: ProofOnly<List<Mask>> = proof_only([]),
  scopes: ProofOnly<List<Scope>> = proof_only([Scope {}]),
}
  claim @pending_ranks < 1 << max_lines

  // No event changes the priorities, and one that's refused changes nothing at all.
  claim every method { identical(@wiring, old @wiring) }
  claim every pub method {
    if fails { identical(self, old self) }
  }
  claim every pub method { @is_valid() }
  claim every pub method except [request, enter] { @pending_ranks == old @pending_ranks }

pub fn Controller.new(take wiring: Wiring) -> Controller {
  claim result.is_valid() and identical(result.wiring, wiring) and result.now() == 0
  claim result.history == [] and result.open_masks == []
  claim every line: Line { not result.is_pending(line) }

  Controller { wiring }
}

pub spec fn Controller.is_pending(self, line: Line) -> Bool {
  line < @wiring.priorities.size and has_bit(@pending_ranks, @wiring.ranks[line])
}

// It has taken this step, and nothing else has happened since `before`.
pub spec fn Controller.has_stepped(self, before: Controller, event: Event) -> Bool {
  step = @step_since(before, event)
  @history == before.history + [step]
    and step.is_possible(@wiring)
    and @open_masks == masks_after(before.open_masks, event)
    and (event is :enter(_) or before.due() is none)
    and @last_step().cycles == step.end - step.start
    and (@last_step().kind is :sleep) == (event is :sleep(_, _))
    and (every context: Context {
      @ledger.spent_by(context)
        == before.ledger.spent_by(context)
          + if context == step.context { step.end - step.start } else { 0 }
    })
    and every line, priority in @wiring.priorities {
      if before.is_pending(Line(line)) {
        @mask_to_blame(priority) == before.mask_to_blame(priority)
          and (@wiring.priority_of(step.context) >= priority
            or (@mask_to_blame(priority) is some(mask) and step.masks.has(mask)))
      }
    }
}

// Nothing has changed since `before` but which requests are pending.
pub spec fn Controller.has_only_requested(self, before: Controller) -> Bool {
  identical(self, Controller { ..before, pending_ranks: @pending_ranks, due_line: @due_line })
}

// It's nested as deeply as `outside` is, or by one more mask or handler.
pub spec fn Controller.has_gone_in(self, outside: Controller) -> Bool {
  @blocked() >= outside.blocked()
    and @blocked_counts().size <= max_priority
    and @blocked_counts() == with_count(outside.blocked_counts(), @blocked())
    and outside.blocked() == (outside.blocked_counts().last() else 0)
}

spec fn Controller.step_since(self, before: Controller, event: Event) -> Past {
  Past {
    event,
    start: before.now(),
    end: @now(),
    masks: before.open_masks,
    context: if event is :enter(line) { Context(line) } else { before.ledger.running },
    running_before: before.running,
    running_after: @running,
  }
}

pub spec fn Controller.mask_to_blame(self, priority: Priority) -> Mask? {
  latest_mask_of(@latest_raise_from, priority)
}

pub fn Controller.now(self) -> Time { @ledger.now }
pub fn Controller.level(self) -> Level { @level_in_force }
pub fn Controller.due(self) -> Line? { @due_line }

// How many lines the open masks and the running handler block.
pub fn Controller.blocked(self) -> LineCount { @lines_blocked }

pub inline fn Controller.last_step(self) -> Step {
  mark = if @last_mark.ended_at == @now() { @last_mark } else { @mark(:instruction) }
  Step {
    kind: mark.kind,
    address: @last_address,
    cycles: @last_cycles,
    context: mark.context,
    level: mark.level,
  }
}

// The latest mask that blocked this line when nothing else did. It may have been closed since.
pub fn Controller.latest_mask(self, line: Line) -> Mask? {
  require line < @wiring.priorities.size
  claim if result is some(mask) { mask.level >= @wiring.priorities[line] }
  claim result == @mask_to_blame(@wiring.priorities[line])

  priority = @wiring.priorities[line]
  var latest: Mask? = none, latest_at: Time = 0
  for level, raise in @latest_raise_from[..priority] {
    spec so_far = latest_raise(@latest_raise_from[..level], priority)

    invariant latest_at == so_far.at and latest == if so_far.at == 0 { none } else { so_far.mask }

    if raise.mask.level >= priority and raise.at > latest_at {
      (latest, latest_at) = (raise.mask, raise.at)
    }
  }

  latest
}

// Runs an ordinary instruction, unless the clock would overflow.
pub inline fn Controller.try_execute(edit self, address: Address, cycles: Cycles) -> Bool {
  proved require @is_valid() and @due() is none
  claim result == (old @ledger).has_time_for(cycles)
  claim if result {
    @has_stepped(old self, :execute(address, cycles))
  } else {
    identical(self, old self)
  }

  if not @ledger.has_time_for(cycles) { return false }
  @advance(address, cycles)
  @remember(proof_only(old self), :execute(address, cycles))
  true
}

// Each event has a method of its name, which changes nothing if it fails.
pub inline fn Controller.request(edit self, line: Line, at: Int) fails Refusal {
  proved require @is_valid()
  claim @has_only_requested(old self)
  claim if succeeds {
    line < @wiring.priorities.size and @now() - @last_step().cycles <= at <= @now()
  }

  claim if succeeds {
    every other: Line {
      @is_pending(other) == (other == line or (old self).is_pending(other))
    }
  }

  if line >= @wiring.priorities.size { fail :unknown_line(line) }
  earliest = @now() - @last_cycles
  if at < earliest or at > @now() { fail :outside_last_step(at, earliest, @now()) }
  would_wake = @last_step().kind is :sleep and @wiring.priorities[line] > @level()
  if would_wake and at < @now() { fail :slept_through(line) }
  @pending_ranks |= u64(1) << @wiring.ranks[line]
  @find_due()
}

pub inline fn Controller.execute(edit self, address: Address, cycles: Cycles) fails Refusal {
  proved require @is_valid()
  claim if succeeds { @has_stepped(old self, :execute(address, cycles)) }

  @run(address, cycles)
  @remember(proof_only(old self), :execute(address, cycles))
}

pub inline fn Controller.sleep(edit self, address: Address, cycles: Cycles) fails Refusal {
  proved require @is_valid()
  claim if succeeds { @has_stepped(old self, :sleep(address, cycles)) }

  @run(address, cycles)
  @last_mark = @mark(:sleep)
  @remember(proof_only(old self), :sleep(address, cycles))
}

pub inline fn Controller.mask(edit self, address: Address, cycles: Cycles, level: Level)
    fails Refusal {
  proved require @is_valid()
  claim if succeeds { @has_stepped(old self, :mask(address, cycles, level)) }
  claim if succeeds { @has_gone_in(old self) }

  @run(address, cycles)
  @remember(proof_only(old self), :mask(address, cycles, level))
  if level <= @level() {
    @frames[@level()].inner_masks += 1
    return
  }

  @last_mark = @mark(:instruction)
  @latest_raise_from[@level()] = Raise { mask: Mask { address, level }, at: @now() }
  proof raise_is_latest(old @latest_raise_from, @latest_raise_from, @level())
  @push(level, is_mask: true)
}

pub inline fn Controller.unmask(edit self, address: Address, cycles: Cycles) fails Refusal {
  proved require @is_valid()
  claim if succeeds { @has_stepped(old self, :unmask(address, cycles)) }
  claim if succeeds { (old self).has_gone_in(self) }
  claim if succeeds { (old @open_masks).size > 0 }

  if not @has_open_mask() { fail :no_open_mask }
  @run(address, cycles)
  edit frame = @frames[@level_in_force]
  if frame.inner_masks > 0 { frame.inner_masks -= 1 } else { @pop() }
  @remember(proof_only(old self), :unmask(address, cycles))
}

pub inline fn Controller.enter(edit self, line: Line) fails Refusal {
  proved require @is_valid()
  claim if succeeds { @has_stepped(old self, :enter(line)) }
  claim if succeeds { @has_gone_in(old self) }
  claim if succeeds { (old self).due() == line and (old self).is_pending(line) }
  claim if succeeds {
    every other: Line {
      @is_pending(other) == (other != line and (old self).is_pending(other))
    }
  }

  if @due_line != line { fail :not_due(line) }
  if not @ledger.has_time_for(@wiring.entry_cycles) { fail :clock_overflow }
  proof @wiring.handlers_nest(@running, line)
  @running = @wiring.after_entering(@running, line)
  @ledger.switch_to(Context(line))
  @advance(0, @wiring.entry_cycles)
  @last_mark = @mark(:entry)
  @pending_ranks &= ~(u64(1) << @wiring.ranks[line])
  @push(@wiring.priorities[line], is_mask: false)
  @due_line = none  // It was the most urgent, so it blocks all the others.
  @remember(proof_only(old self), :enter(line))
}

pub inline fn Controller.leave(edit self, address: Address, cycles: Cycles) fails Refusal {
  proved require @is_valid()
  claim if succeeds { @has_stepped(old self, :leave(address, cycles)) }
  claim if succeeds { (old self).has_gone_in(self) }

  if @ledger.running == main_program { fail :no_running_handler }
  if @has_open_mask() { fail :mask_left_open }
  @run(address, cycles)
  @pop()
  proof @wiring.leaving_is_undone(@running)
  @running = after_leaving(@running)
  @ledger.switch_to(@wiring.innermost(@running))
  @remember(proof_only(old self), :leave(address, cycles))
}

inline fn Controller.run(edit self, address: Address, cycles: Cycles) fails Refusal {
  if @due_line is some(line) { fail :must_enter(line) }
  if not @ledger.has_time_for(cycles) { fail :clock_overflow }
  @advance(address, cycles)
}

inline fn Controller.advance(edit self, address: Address, cycles: Cycles) {
  @ledger.advance(cycles)
  (@last_address, @last_cycles) = (address, cycles)
}

// Marks the step that has just ended, before it takes effect.
inline fn Controller.mark(self, kind: StepKind) -> Mark {
  Mark { ended_at: @now(), kind, context: @ledger.running, level: u8(@level()) }
}

// Only the running code's own masks count, and not those of the code that it interrupted.
inline fn Controller.has_open_mask(self) -> Bool {
  @frames[@level()].is_mask or @frames[@level()].inner_masks > 0
}

inline fn Controller.push(edit self, level: Level, is_mask: Bool) {
  @frames[level] = Frame { outer_level: @level(), is_mask }
  @set_level(level)
  spec scope = Scope { level, running: @running, context: @ledger.running, masks: @open_masks }
  @scopes = proof_only(@scopes + [scope])
}

inline fn Controller.pop(edit self) {
  @scopes = proof_only(@scopes[..max(@scopes.size - 1, 0)])
  @last_mark = @mark(:instruction)
  @set_level(@frames[@level()].outer_level)
  @find_due()
}

inline fn Controller.set_level(edit self, level: Level) {
  @level_in_force = level
  @lines_blocked = @wiring.lines_blocked_by[level]
}

inline fn Controller.find_due(edit self) {
  if (@pending_ranks >> @lines_blocked) == 0 { return }
  proof highest_bit(@pending_ranks, @lines_blocked)
  @due_line = @wiring.lines_by_rank[@pending_ranks.bit_width() - 1]
}

// Adds the step that has just been taken to the history.
inline fn Controller.remember(edit self, before: ProofOnly<Controller>, event: Event) {
  @history = proof_only(@history + [@step_since(before, event)])
  @open_masks = proof_only(masks_after(@open_masks, event))
}
