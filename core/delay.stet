// Turns what was recorded of a request's wait into an explanation.
part proofs/delay

import ./controller { Controller, Mask, Step }
import ./events { Address, Line, max_priority }
import ./history { Past, address_of, move_of }
import ./journal { ExcerptId, Journal, OpenPage, tail_size }
import ./ledger { Context, Ledger, Time, main_program }
import ./packing { Slot }
import ./wiring { Running, Wiring, after_leaving }

// What kept an interrupt waiting.
pub type Cause =
  // A handler of the same or a higher priority, including its entry.
  | handler(Line)
  // Less urgent code that ran under this mask, which is the outermost one that blocked it.
  | mask(Mask)
  // An instruction that had begun, and had to finish.
  | instruction(Address)
  // The entry to its own handler, or one to a less urgent handler that had begun.
  | entry(Line)

pub data Share { cause: Cause, cycles: Int }

pub type Activity =
  | instruction(Address, Cause)
  | entry(Line, Cause)
  // This many steps, which came between the two ends that are listed.
  | unlisted(steps: Int)

// A step of a delay. The first only counts the cycles that came after the request.
pub data Row { start: Int, cycles: Int, activity: Activity }

pub data Delay {
  line: Line,
  requested_at: Int,
  cycles: Int,
  lost: Int,            // The later requests that merged into this one.
  causes: List<Share>,  // The largest comes first, and they add up to `cycles`.
  listing: List<Row>,   // These are in the order that they ran, and also add up to `cycles`.
}

// A delay as a report shows it. The rows of each activity are added up, so that loops stay short.
pub data Digest {
  requested_at: Int,
  cycles: Int,
  lost: Int,
  causes: List<Share>,
  tallies: Map<Activity, Tally>,  // These are in the order that they first ran.
}

// `first_at` counts from the request.
pub data Tally { first_at: Time, runs: Time = 0, cycles: Time = 0 }

// The causes add up to the delay, and so do the rows, each of which begins as the last one ends.
pub spec fn Delay.adds_up(self) -> Bool {
  total(@causes) == @cycles
    and (every share in @causes { share.cycles > 0 })
    and @listing.sum(row => row.cycles) == @cycles
    and are_end_to_end(@listing, @requested_at)
}

spec fn are_end_to_end(rows: [Row], start: Int) -> Bool {
  every at, row in rows {
    row.cycles > 0
      and row.start == if at == 0 { start } else { rows[at - 1].start + rows[at - 1].cycles }
  }
}

// Each cause had a part in a step of the delay, and each row shows what ran in its cycles.
pub spec fn Delay.is_true_to(self, history: [Past]) -> Bool {
  (every share in @causes {
    share.cause.had_part(history, @requested_at, @requested_at + @cycles)
  }) and every row in @listing { row.is_true_to(history) }
}

pub spec fn Cause.had_part(self, history: [Past], from: Int, until: Int) -> Bool {
  any step in history { from < step.end <= until and @is_true_of(step) }
}

// Above all, a mask was open throughout the step.
spec fn Cause.is_true_of(self, step: Past) -> Bool {
  match self {
    :mask(mask) => step.masks.has(mask)
    :handler(line) => step.context == line
    :instruction(address) => address_of(step.event) == address
    :entry(line) => step.event == :enter(line)
  }
}

spec fn Row.is_true_to(self, history: [Past]) -> Bool {
  any at, step in history {
    step.start <= @start and match @activity {
      :instruction(address, cause) => step.end == @start + @cycles
        and address_of(step.event) == address
        and cause.is_true_of(step)
      :entry(line, cause) =>
        step.end == @start + @cycles and step.event == :enter(line) and cause.is_true_of(step)
      :unlisted(steps) =>
        step.start == @start and steps > 0 and history.get(at + steps - 1)?.end == @start + @cycles
    }
  }
}

// No step is left out until this many have been listed.
pub spec fn Delay.lists_at_least(self, steps: Int) -> Bool {
  every at, row in @listing { row.activity is not :unlisted(_) or at >= steps }
}

// If any steps are left out, one row stands for them all, and just this many rows follow it.
pub spec fn Delay.lists_last(self, rows: Int) -> Bool {
  every at, row in @listing {
    row.activity is not :unlisted(_) or @listing.size - 1 - at == rows
  }
}

// Every mask that's blamed, as a cause or in the listing, blocks this priority.
pub spec fn Delay.blames_fairly(self, priority: Int) -> Bool {
  (every share in @causes { share.cause.is_fair(priority) })
    and every row in @listing { row.activity.is_fair(priority) }
}

// It names no line but one of these.
pub spec fn Cause.is_among(self, line_count: Int) -> Bool {
  if self is :handler(line) | :entry(line) { line < line_count } else { true }
}

pub spec fn Activity.is_among(self, line_count: Int) -> Bool {
  match self {
    :instruction(_, cause) => cause.is_among(line_count)
    :entry(line, cause) => line < line_count and cause.is_among(line_count)
    :unlisted(_) => true
  }
}

pub spec fn Digest.adds_up(self) -> Bool {
  total(@causes) == @cycles and @tallies.values().sum(tally => tally.cycles) == @cycles
}

pub spec fn Digest.blames_fairly(self, priority: Int) -> Bool {
  (every share in @causes { share.cause.is_fair(priority) })
    and every activity, _ in @tallies { activity.is_fair(priority) }
}

pub spec fn Digest.can_be_shown(self, line_count: Int) -> Bool {
  (every share in @causes { share.cause.is_among(line_count) })
    and every activity, _ in @tallies { activity.is_among(line_count) }
}

pub spec fn Cause.is_fair(self, priority: Int) -> Bool {
  if self is :mask(mask) { mask.level >= priority } else { true }
}

spec fn Activity.is_fair(self, priority: Int) -> Bool {
  match self {
    :instruction(_, cause) | :entry(_, cause) => cause.is_fair(priority)
    :unlisted(_) => true
  }
}

spec fn total(shares: [Share]) -> Int { shares.sum(share => share.cycles) }

pub data Record {
  excerpt: ExcerptId,  // It has the steps after the first, and before the handler's entry.
  requested_at: Time = 0,
  lost: Int = 0,

  // The step that the request arrived in, and the handlers and the ledger when that step ended.
  first_step: Step = Step {},
  running: Running = 0,
  before: Ledger = Ledger(),
  steps_before: ProofOnly<Int> = proof_only(0),  // The history's size then.

  // The rest is filled in by `finish`.
  after: Ledger = Ledger(),
  running_at_end: Running = 0,  // The handlers when the excerpt's last step ended.
  is_served: Bool = false,
  history: ProofOnly<List<Past>> = proof_only([]),

  // Once the mask that blocks a request is closed, less urgent code can't run again until that
  // request has been served. So a delay never has more than one mask to blame.
  mask: Mask? = none,
}

pub fn Record.finish(edit self, line: Line, cpu: Controller, is_served: Bool) {
  require line < cpu.wiring.priorities.size
  proved require not is_served or cpu.running != 0

  @after = cpu.ledger
  @running_at_end = if is_served { after_leaving(cpu.running) } else { cpu.running }
  @is_served = is_served
  @history = proof_only(cpu.history)
  @mask = cpu.latest_mask(line)
}

// The highest priority that this record can fairly explain.
pub spec fn Record.reach(self) -> Int {
  if @mask is some(mask) { mask.level } else { max_priority }
}

pub fn Record.cycles(self) -> Int { @after.now - @requested_at }

pub fn Record.explain(self, line: Line, wiring: Wiring, steps: Journal) -> Delay {
  proved require @can_be_explained(line, wiring, steps)
  claim result.is_true_to(@history) and result.lists_at_least(steps.steps_kept)
  claim result.lists_last(tail_size(steps.steps_kept) + Int(@is_served))
  claim result.adds_up() and result.blames_fairly(@reach())
  claim result.line == line and result.cycles == @cycles()
  claim result.requested_at == @requested_at and result.lost == @lost

  Delay {
    line,
    requested_at: @requested_at,
    cycles: @cycles(),
    lost: @lost,
    causes: @causes(line, wiring),
    listing: @listing(line, wiring, steps),
  }
}

pub fn Record.causes(self, line: Line, wiring: Wiring) -> List<Share> {
  proved require @is_sound(line, wiring)
  claim every share in result {
    share.cycles > 0 and share.cause.had_part(@history, @requested_at, @after.now)
  }

  claim total(result) == @cycles()
  claim every share in result { share.cause.is_among(wiring.priorities.size) }
  claim every share in result { share.cause.is_fair(@reach()) }

  var shares = List<Share>()
  in_first_step = @before.now - @requested_at
  add_share(edit shares, @first_cause(line, wiring), in_first_step)

  // The ledger charges the request's own entry to its handler, but that's a cause by itself.
  own_entry = @own_entry(wiring)
  (before, after) = (@before.spent(), @after.spent())
  for context in 0..after.size {
    invariant total(shares) + (if context > line { own_entry } else { 0 })
      == in_first_step + after[..context].sum() - before[..context].sum()
    invariant every share in shares { share.cause.is_among(wiring.priorities.size) }
    invariant every share in shares {
      share.cycles > 0
        and share.cause.is_fair(@reach())
        and share.cause.had_part(@history, @requested_at, @after.now)
    }

    spent = after[context] - before[context]
    cycles = if context == line { spent - own_entry } else { spent }
    if cycles != 0 {
      add_share(edit shares, @blocker(Context(context), line, wiring), cycles)
    }
  }

  add_share(edit shares, :entry(line), own_entry)
  shares.sorted_by(share => -share.cycles)
}

// The largest of the causes, leaving out the handler's own entry unless there's no other. In a tie
// a mask comes first, then handlers from the lowest line, and then any other. An event has to find
// this without allocating, so it can't ask `causes`.
pub fn Record.culprit(self, line: Line, wiring: Wiring) -> Cause {
  proved require @is_sound(line, wiring) and @is_served
  claim result.had_part(@history, @requested_at, @after.now)
  claim result.is_among(wiring.priorities.size) and result.is_fair(@reach())

  first = Share { cause: @first_cause(line, wiring), cycles: @before.now - @requested_at }
  was_blocked = first.cause is :mask(_) | :handler(_)
  nothing = Share { cause: :entry(line), cycles: 0 }
  var mask = nothing, handler = nothing
  (before, after) = (@before.spent(), @after.spent())
  for context in 0..after.size {
    invariant 0
      <= mask.cycles
      <= after[..context].sum() + (if context > @first_step.context { first.cycles } else { 0 })
    invariant @can_blame(mask.cause, wiring) and @can_blame(handler.cause, wiring)

    var cycles = after[context] - before[context]
    if context == line { cycles -= @own_entry(wiring) }
    if was_blocked and context == @first_step.context { cycles += first.cycles }
    if cycles == 0 { continue }
    cause = @blocker(Context(context), line, wiring)
    if cause is :mask(_) {
      mask = Share { cause, cycles: mask.cycles + cycles }
    } else if cycles > handler.cycles {
      handler = Share { cause, cycles }
    }
  }

  largest = if mask.cycles >= handler.cycles { mask } else { handler }
  if first.cycles > largest.cycles { first.cause } else { largest.cause }
}

fn Record.listing(self, line: Line, wiring: Wiring, steps: Journal) -> List<Row> {
  proved require @can_be_explained(line, wiring, steps)
  claim every row in result { row.activity.is_fair(@reach()) and row.is_true_to(@history) }
  claim result.sum(row => row.cycles) == @cycles() and are_end_to_end(result, @requested_at)
  claim every at, row in result { row.activity is not :unlisted(_) or at >= steps.steps_kept }
  claim every at, row in result {
    row.activity is not :unlisted(_)
      or result.size - 1 - at == tail_size(steps.steps_kept) + Int(@is_served)
  }

  var rows = List<Row>(), cursor = Cursor { start: @requested_at, running: @running }
  while cursor.start < @after.now {
    decreases @after.now - cursor.start
    invariant cursor.is_in(self, steps) and are_end_to_end(rows, @requested_at)

    // The rows so far add up to the cursor, which is why the listing adds up to the delay.
    invariant cursor.start == @requested_at + rows.sum(row => row.cycles)
    invariant cursor.start
      == if rows.last() is some(row) { row.start + row.cycles } else { @requested_at }
    invariant min(cursor.listed, steps.steps_kept) <= rows.size
    invariant every at, row in rows {
      row.activity is not :unlisted(_)
        or rows.size - 1 - at + cursor.rows_left(self)
          == tail_size(steps.steps_kept) + Int(@is_served)
    }

    rows.push(@next_row(edit cursor, line, wiring, steps))
  }

  rows
}

pub fn Record.digest(self, line: Line, wiring: Wiring, steps: Journal) -> Digest {
  proved require @can_be_explained(line, wiring, steps)
  claim result.can_be_shown(wiring.priorities.size)
  claim result.adds_up() and result.blames_fairly(@reach())
  claim (result.requested_at, result.cycles, result.lost) == (@requested_at, @cycles(), @lost)

  var tallies = Map<Activity, Tally>(), cursor = Cursor { start: @requested_at, running: @running }
  while cursor.start < @after.now {
    decreases @after.now - cursor.start
    invariant cursor.is_in(self, steps)
    invariant cursor.start == @requested_at + tallies.values().sum(tally => tally.cycles)
    invariant every activity, _ in tallies { activity.is_fair(@reach()) }
    invariant every activity, tally in tallies {
      activity.is_among(wiring.priorities.size) and tally.runs <= tally.cycles <= cursor.start
    }

    row = @next_row(edit cursor, line, wiring, steps)
    edit tally = tallies.get_or_insert(row.activity, Tally { first_at: row.start - @requested_at })
    tally.runs += 1
    tally.cycles += row.cycles
  }

  causes = @causes(line, wiring)
  Digest { requested_at: @requested_at, cycles: @cycles(), lost: @lost, causes, tallies }
}

// How far a listing has got: to this cycle, and through this many of the excerpt's steps.
type Cursor { start: Time, running: Running, listed: Int = 0, page: OpenPage = OpenPage() }

fn Record.next_row(self, edit cursor: Cursor, line: Line, wiring: Wiring, steps: Journal) -> Row {
  proved require @can_be_explained(line, wiring, steps)
  proved require cursor.is_in(self, steps) and cursor.start < @after.now
  claim cursor.is_in(self, steps) and result.cycles > 0
  claim result.activity.is_among(wiring.priorities.size)
  claim (result.start, result.start + result.cycles) == (old cursor.start, cursor.start)
  claim result.activity.is_fair(@reach()) and result.is_true_to(@history)
  claim cursor.rows_left(self) == (old cursor).rows_left(self) - 1
    or result.activity is :unlisted(_)
  claim if result.activity is :unlisted(_) {
    old cursor.listed == steps.steps_kept
      and cursor.rows_left(self) == tail_size(steps.steps_kept) + Int(@is_served)
      and cursor.rows_left(self) < (old cursor).rows_left(self)
  } else {
    cursor.listed <= old cursor.listed + 1
  }

  start = cursor.start
  if start < @before.now {
    cursor.start = @before.now
    activity = @first_activity(line, wiring)
    return Row { start, cycles: @before.now - start, activity }
  }

  steps_left = steps.step_count(@excerpt) - cursor.listed
  if steps_left == 0 {
    cursor.start = @after.now
    return Row { start, cycles: wiring.entry_cycles, activity: :entry(line, :entry(line)) }
  }

  spec step = @history[@steps_before + cursor.listed]
  prove step == @waited()[@steps_before + cursor.listed] and step.is_possible(wiring)
  left_out = steps_left - tail_size(steps.steps_kept)
  if cursor.listed == steps.steps_kept and left_out > 0 {
    @skip_to(cursor.listed + left_out, edit cursor, line, wiring, steps)
    spec last = @steps_before + cursor.listed - 1
    prove cursor.start == @waited()[last].end and @waited()[last] == @history[last]
    proof time_passes(@waited(), last + 1 - left_out, last)
    return Row { start, cycles: cursor.start - start, activity: :unlisted(left_out) }
  }

  // The request was pending as each of the other steps began, so something blocked it.
  move = steps.step(@excerpt, cursor.listed, edit cursor.page)
  prove move_of(step) == move
  if move is :entry(entered) {
    cursor.running = wiring.after_entering(cursor.running, entered)
  }

  cause = @blocker(wiring.innermost(cursor.running), line, wiring)
  if move is :leave(_, _, _) { cursor.running = after_leaving(cursor.running) }
  row = match move {
    :instruction(address, cycles) | :leave(address, cycles, _) => Row {
      start,
      cycles,
      activity: :instruction(address, cause),
    }
    :entry(entered) => Row { start, cycles: wiring.entry_cycles, activity: :entry(entered, cause) }
  }

  cursor.start += row.cycles
  cursor.listed += 1
  row
}

// Moves the cursor to a step in the excerpt's tail. The steps before that weren't kept, so its time
// and its handlers are found by undoing the steps from the end. Only the proof needs `line`.
fn Record.skip_to(
  self,
  index: Int,
  edit cursor: Cursor,
  line: Line,
  wiring: Wiring,
  steps: Journal,
) {
  spec count = @waited().size - @steps_before
  proved require @can_be_explained(line, wiring, steps) and cursor.page.is_from(steps)
  proved require max(count - tail_size(steps.steps_kept), 0) <= index <= count
  claim cursor.listed == index and cursor.page.is_from(steps)
  claim cursor.is_between_steps(self, wiring)

  cursor.start = @after.now - @own_entry(wiring)
  cursor.running = @running_at_end
  cursor.listed = steps.step_count(@excerpt)
  while cursor.listed > index {
    decreases cursor.listed - index
    invariant index <= cursor.listed <= count and cursor.page.is_from(steps)
    invariant cursor.is_between_steps(self, wiring)

    cursor.listed -= 1
    match steps.step(@excerpt, cursor.listed, edit cursor.page) {
      :instruction(_, cycles) => cursor.start -= cycles
      :leave(_, cycles, left) => {
        cursor.start -= cycles
        cursor.running = wiring.after_entering(cursor.running, left)
      }
      :entry(_) => {
        cursor.start -= wiring.entry_cycles
        cursor.running = after_leaving(cursor.running)
      }
    }
  }
}

fn Record.own_entry(self, wiring: Wiring) -> Int {
  if @is_served { wiring.entry_cycles } else { 0 }
}

fn Record.first_activity(self, line: Line, wiring: Wiring) -> Activity {
  proved require @is_sound(line, wiring)

  (step, cause) = (@first_step, @first_cause(line, wiring))
  if step.kind is :entry {
    :entry(Line(step.context), cause)
  } else {
    :instruction(step.address, cause)
  }
}

fn Record.first_cause(self, line: Line, wiring: Wiring) -> Cause {
  proved require @is_sound(line, wiring)

  step = @first_step
  if step.level >= wiring.priorities[line] or is_blocking_handler(step.context, line, wiring) {
    return @blocker(step.context, line, wiring)
  }

  if step.kind is :entry { :entry(Line(step.context)) } else { :instruction(step.address) }
}

// Why this context's code could run ahead of the pending request.
fn Record.blocker(self, context: Context, line: Line, wiring: Wiring) -> Cause {
  proved require line < wiring.priorities.size and wiring.has_context(context)
  proved require wiring.priority_of(context) >= wiring.priorities[line] or @mask is not none

  if is_blocking_handler(context, line, wiring) { return :handler(Line(context)) }
  :mask(@mask else never)  // Only a mask lets less urgent code run ahead of a request.
}

fn is_blocking_handler(context: Context, line: Line, wiring: Wiring) -> Bool {
  proved require line < wiring.priorities.size and wiring.has_context(context)

  context != main_program and wiring.priorities[context] >= wiring.priorities[line]
}

fn add_share(edit shares: List<Share>, cause: Cause, cycles: Int) {
  proved require every share in shares { share.cycles > 0 }
  proved require cycles >= 0 and total(shares) + cycles <= Int.max_value()
  claim total(shares) == total(old shares) + cycles
  claim every share in shares {
    (cycles != 0 and share.cause == cause and share.cycles == cycles) or any earlier in old shares {
      earlier.cause == share.cause
        and (share.cycles == earlier.cycles or share.cycles == earlier.cycles + cycles)
    }
  }

  if cycles == 0 { return }
  match shares.find_where(share => share.cause == cause) {
    some(at) => shares[at].cycles += cycles
    none => shares.push(Share { cause, cycles })
  }
}
