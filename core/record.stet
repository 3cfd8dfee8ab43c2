// What's recorded of a request's wait, and the causes and the culprit that follow from that.
part listing, proofs/record

import ./controller { Controller, Mask, Step }
import ./delay { Activity, Cause, Delay, Row, Share, are_end_to_end, total }
import ./digest { Digest, Tally }
import ./events { Line, max_priority }
import ./history { Past, move_of }
import ./journal { ExcerptId, Journal, OpenPage, tail_size }
import ./ledger { Context, Ledger, Time, main_program }
import ./packing { Slot }
import ./waits { Served, Wait }
import ./wiring { Running, Wiring, after_leaving }

pub data Record {
  excerpt: ExcerptId,  // It has the steps after the first, and before the handler's entry.
  requested_at: Time = 0,
  lost: Int = 0,

  // The step that the request arrived in, and the handlers and the ledger when that step ended.
  first_step: Step = Step {},
  running: Running = 0,
  before: Ledger = Ledger(),
  steps_before: ProofOnly<Int> = proof_only(0),  // The history's size then.

  // The rest is filled in by `finish`.
  after: Ledger = Ledger(),
  running_at_end: Running = 0,  // The handlers when the excerpt's last step ended.
  is_served: Bool = false,
  history: ProofOnly<List<Past>> = proof_only([]),

  // Once the mask that blocks a request is closed, less urgent code can't run again until that
  // request has been served. So a delay never has more than one mask to blame.
  mask: Mask? = none,
}

pub fn Record.finish(edit self, line: Line, cpu: Controller, is_served: Bool) {
  require line < cpu.wiring.priorities.size
  proved require not is_served or cpu.running != 0

  @after = cpu.ledger
  @running_at_end = if is_served { after_leaving(cpu.running) } else { cpu.running }
  @is_served = is_served
  @history = proof_only(cpu.history)
  @mask = cpu.latest_mask(line)
}

// The highest priority that this record can fairly explain.
pub spec fn Record.reach(self) -> Int {
  if @mask is some(mask) { mask.level } else { max_priority }
}

pub fn Record.cycles(self) -> Int { @after.now - @requested_at }

pub fn Record.explain(self, line: Line, wiring: Wiring, steps: Journal) -> Delay {
  proved require @can_be_explained(line, wiring, steps)
  claim result.is_true_to(@history) and result.lists_at_least(steps.steps_kept)
  claim result.lists_last(tail_size(steps.steps_kept) + Int(@is_served))
  claim result.adds_up() and result.blames_fairly(@reach())
  claim result.line == line and result.cycles == @cycles()
  claim result.requested_at == @requested_at and result.lost == @lost

  Delay {
    line,
    requested_at: @requested_at,
    cycles: @cycles(),
    lost: @lost,
    causes: @causes(line, wiring),
    listing: @listing(line, wiring, steps),
  }
}

pub fn Record.causes(self, line: Line, wiring: Wiring) -> List<Share> {
  proved require @is_sound(line, wiring)
  claim every share in result {
    share.cycles > 0 and share.cause.had_part(@history, @requested_at, @after.now)
  }

  claim total(result) == @cycles()
  claim every share in result { share.cause.is_among(wiring.priorities.size) }
  claim every share in result { share.cause.is_fair(@reach()) }

  var shares = List<Share>()
  in_first_step = @before.now - @requested_at
  add_share(edit shares, @first_cause(line, wiring), in_first_step)

  // The ledger charges the request's own entry to its handler, but that's a cause by itself.
  own_entry = @own_entry(wiring)
  (before, after) = (@before.spent(), @after.spent())
  for context in 0..after.size {
    invariant total(shares) + (if context > line { own_entry } else { 0 })
      == in_first_step + after[..context].sum() - before[..context].sum()
    invariant every share in shares { share.cause.is_among(wiring.priorities.size) }
    invariant every share in shares {
      share.cycles > 0
        and share.cause.is_fair(@reach())
        and share.cause.had_part(@history, @requested_at, @after.now)
    }

    spent = after[context] - before[context]
    cycles = if context == line { spent - own_entry } else { spent }
    if cycles != 0 {
      add_share(edit shares, @blocker(Context(context), line, wiring), cycles)
    }
  }

  add_share(edit shares, :entry(line), own_entry)
  shares.sorted_by(share => -share.cycles)
}

// The largest of the causes, leaving out the handler's own entry unless there's no other. In a tie
// a mask comes first, then handlers from the lowest line, and then any other. An event has to find
// this without allocating, so it can't ask `causes`.
pub fn Record.culprit(self, line: Line, wiring: Wiring) -> Cause {
  proved require @is_sound(line, wiring) and @is_served
  claim result.had_part(@history, @requested_at, @after.now)
  claim result.is_among(wiring.priorities.size) and result.is_fair(@reach())

  first = Share { cause: @first_cause(line, wiring), cycles: @before.now - @requested_at }
  was_blocked = first.cause is :mask(_) | :handler(_)
  nothing = Share { cause: :entry(line), cycles: 0 }
  var mask = nothing, handler = nothing
  (before, after) = (@before.spent(), @after.spent())
  for context in 0..after.size {
    invariant 0
      <= mask.cycles
      <= after[..context].sum() + (if context > @first_step.context { first.cycles } else { 0 })
    invariant @can_blame(mask.cause, wiring) and @can_blame(handler.cause, wiring)

    var cycles = after[context] - before[context]
    if context == line { cycles -= @own_entry(wiring) }
    if was_blocked and context == @first_step.context { cycles += first.cycles }
    if cycles == 0 { continue }
    cause = @blocker(Context(context), line, wiring)
    if cause is :mask(_) {
      mask = Share { cause, cycles: mask.cycles + cycles }
    } else if cycles > handler.cycles {
      handler = Share { cause, cycles }
    }
  }

  largest = if mask.cycles >= handler.cycles { mask } else { handler }
  if first.cycles > largest.cycles { first.cause } else { largest.cause }
}

fn Record.own_entry(self, wiring: Wiring) -> Int {
  if @is_served { wiring.entry_cycles } else { 0 }
}

fn Record.first_cause(self, line: Line, wiring: Wiring) -> Cause {
  proved require @is_sound(line, wiring)

  step = @first_step
  if step.level >= wiring.priorities[line] or is_blocking_handler(step.context, line, wiring) {
    return @blocker(step.context, line, wiring)
  }

  if step.kind is :entry { :entry(Line(step.context)) } else { :instruction(step.address) }
}

// Why this context's code could run ahead of the pending request.
fn Record.blocker(self, context: Context, line: Line, wiring: Wiring) -> Cause {
  proved require line < wiring.priorities.size and wiring.has_context(context)
  proved require wiring.priority_of(context) >= wiring.priorities[line] or @mask is not none

  if is_blocking_handler(context, line, wiring) { return :handler(Line(context)) }
  :mask(@mask else never)  // Only a mask lets less urgent code run ahead of a request.
}

fn is_blocking_handler(context: Context, line: Line, wiring: Wiring) -> Bool {
  proved require line < wiring.priorities.size and wiring.has_context(context)

  context != main_program and wiring.priorities[context] >= wiring.priorities[line]
}

fn add_share(edit shares: List<Share>, cause: Cause, cycles: Int) {
  proved require every share in shares { share.cycles > 0 }
  proved require cycles >= 0 and total(shares) + cycles <= Int.max_value()
  claim total(shares) == total(old shares) + cycles
  claim every share in shares {
    (cycles != 0 and share.cause == cause and share.cycles == cycles) or any earlier in old shares {
      earlier.cause == share.cause
        and (share.cycles == earlier.cycles or share.cycles == earlier.cycles + cycles)
    }
  }

  if cycles == 0 { return }
  match shares.find_where(share => share.cause == cause) {
    some(at) => shares[at].cycles += cycles
    none => shares.push(Share { cause, cycles })
  }
}
