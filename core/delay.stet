// Turns what was recorded of a request's wait into an explanation.
import ./controller { Controller, Mask, Step }
import ./events { Address, Line, max_priority }
import ./journal { ExcerptId, Journal, OpenPage }
import ./ledger { Context, Ledger, Time, main_program }
import ./wiring { Running, Wiring, after_leaving }

// What kept an interrupt waiting.
pub type Cause =
  // A handler of the same or a higher priority, including its entry.
  | handler(Line)
  // Less urgent code that ran under this mask, which is the outermost one that blocked it.
  | mask(Mask)
  // An instruction that had begun, and had to finish.
  | instruction(Address)
  // The entry to its own handler, or one to a less urgent handler that had begun.
  | entry(Line)

pub data Share { cause: Cause, cycles: Int }

pub type Activity =
  | instruction(Address, Cause)
  | entry(Line, Cause)
  // This many steps, which came after `Options.steps_listed` others.
  | unlisted(steps: Int)

// A step of a delay. The first only counts the cycles that came after the request.
pub data Row { start: Int, cycles: Int, activity: Activity }

pub data Delay {
  line: Line,
  requested_at: Int,
  cycles: Int,
  lost: Int,            // The later requests that merged into this one.
  causes: List<Share>,  // The largest comes first, and they add up to `cycles`.
  listing: List<Row>,   // These are in the order that they ran, and also add up to `cycles`.
}

// A delay as a report shows it. The rows of each activity are added up, so that loops stay short.
pub data Digest {
  requested_at: Int,
  cycles: Int,
  lost: Int,
  causes: List<Share>,
  tallies: Map<Activity, Tally>,  // These are in the order that they first ran.
}

// `first_at` counts from the request.
pub data Tally { first_at: Int, runs: Int = 0, cycles: Int = 0 }

pub spec fn Delay.adds_up(self) -> Bool { total(@causes) == @cycles }

// Every mask that's blamed, as a cause or in the listing, blocks this priority.
pub spec fn Delay.blames_fairly(self, priority: Int) -> Bool {
  (every share in @causes { share.cause.is_fair(priority) })
    and every row in @listing { row.activity.is_fair(priority) }
}

spec fn Cause.is_fair(self, priority: Int) -> Bool {
  if self is :mask(mask) { mask.level >= priority } else { true }
}

spec fn Activity.is_fair(self, priority: Int) -> Bool {
  match self {
    :instruction(_, cause) | :entry(_, cause) => cause.is_fair(priority)
    :unlisted(_) => true
  }
}

spec fn total(shares: [Share]) -> Int { shares.sum(share => share.cycles) }

pub data Record {
  excerpt: ExcerptId,  // It has the steps after the first, and before the handler's entry.
  requested_at: Time = 0,
  lost: Int = 0,

  // The step that the request arrived in, and the handlers and the ledger when that step ended.
  first_step: Step = Step {},
  running: Running = 0,
  before: Ledger = Ledger(),

  // The rest is filled in by `finish`.
  after: Ledger = Ledger(),
  is_served: Bool = false,

  // Once the mask that blocks a request is closed, less urgent code can't run again until that
  // request has been served. So a delay never has more than one mask to blame.
  mask: Mask? = none,
}

pub fn Record.finish(edit self, line: Line, cpu: Controller, is_served: Bool) {
  @after = cpu.ledger
  @is_served = is_served
  @mask = cpu.latest_mask(line)
}

// The highest priority that this record can fairly explain.
pub spec fn Record.reach(self) -> Int {
  if @mask is some(mask) { mask.level } else { max_priority }
}

pub fn Record.cycles(self) -> Int { @after.now - @requested_at }

pub fn Record.explain(self, line: Line, wiring: Wiring, steps: Journal) -> Delay {
  claim result.adds_up() and result.blames_fairly(@reach())
  claim result.line == line and result.cycles == @cycles()
  claim result.requested_at == @requested_at and result.lost == @lost

  Delay {
    line,
    requested_at: @requested_at,
    cycles: @cycles(),
    lost: @lost,
    causes: @causes(line, wiring),
    listing: @listing(line, wiring, steps),
  }
}

fn Record.causes(self, line: Line, wiring: Wiring) -> List<Share> {
  claim total(result) == @cycles()
  claim every share in result { share.cause.is_fair(@reach()) }

  var shares = List<Share>()
  in_first_step = @before.now - @requested_at
  add_share(edit shares, @cause_of(@first_step, line, wiring), in_first_step)

  // The ledger charges the request's own entry to its handler, but that's a cause by itself.
  own_entry = @own_entry(wiring)
  (before, after) = (@before.spent(), @after.spent())
  for context in 0..after.size {
    invariant total(shares) + (if context > line { own_entry } else { 0 })
      == in_first_step + after[..context].sum() - before[..context].sum()

    spent = after[context] - before[context]
    cycles = if context == line { spent - own_entry } else { spent }
    if cycles != 0 {
      add_share(edit shares, @blocker(Context(context), line, wiring), cycles)
    }
  }

  add_share(edit shares, :entry(line), own_entry)
  shares.sorted_by(share => -share.cycles)
}

fn Record.listing(self, line: Line, wiring: Wiring, steps: Journal) -> List<Row> {
  claim every row in result { row.activity.is_fair(@reach()) }

  var rows = List<Row>()
  @each_row(line, wiring, steps, row => rows.push(row))
  rows
}

pub fn Record.digest(self, line: Line, wiring: Wiring, steps: Journal) -> Digest {
  var tallies = Map<Activity, Tally>()
  @each_row(line, wiring, steps, row => {
    edit tally = tallies.get_or_insert(row.activity, Tally { first_at: row.start - @requested_at })
    tally.runs += 1
    tally.cycles += row.cycles
  })

  causes = @causes(line, wiring)
  Digest { requested_at: @requested_at, cycles: @cycles(), lost: @lost, causes, tallies }
}

inline fn Record.each_row(self, line: Line, wiring: Wiring, steps: Journal, visit: fn(Row)) {
  var start: Int = @before.now
  if @requested_at < start {
    activity = @activity_of(@first_step, line, wiring)
    visit(Row { start: @requested_at, cycles: start - @requested_at, activity })
  }

  // The request was pending as each of the other steps began, so something blocked it.
  var running = @running, page = OpenPage()
  listed = min(steps.step_count(@excerpt), steps.steps_kept)
  for index in 0..listed {
    move = steps.step(@excerpt, index, edit page)
    if move is :entry(entered) { running = wiring.after_entering(running, entered) }
    cause = @blocker(wiring.innermost(running), line, wiring)
    row = match move {
      :instruction(address, cycles) | :leave(address, cycles) => Row {
        start,
        cycles,
        activity: :instruction(address, cause),
      }
      :entry(entered) => Row {
        start,
        cycles: wiring.entry_cycles,
        activity: :entry(entered, cause),
      }
    }

    if move is :leave(_, _) { running = after_leaving(running) }
    visit(row)
    start += row.cycles
  }

  accepted_at = @after.now - @own_entry(wiring)
  unlisted = steps.step_count(@excerpt) - listed
  if unlisted > 0 {
    visit(Row { start, cycles: accepted_at - start, activity: :unlisted(unlisted) })
  }

  if @is_served {
    visit(Row {
      start: accepted_at,
      cycles: wiring.entry_cycles,
      activity: :entry(line, :entry(line)),
    })
  }
}

fn Record.own_entry(self, wiring: Wiring) -> Int {
  if @is_served { wiring.entry_cycles } else { 0 }
}

fn Record.activity_of(self, step: Step, line: Line, wiring: Wiring) -> Activity {
  cause = @cause_of(step, line, wiring)
  if step.kind is :entry {
    :entry(Line(step.context), cause)
  } else {
    :instruction(step.address, cause)
  }
}

fn Record.cause_of(self, step: Step, line: Line, wiring: Wiring) -> Cause {
  if step.level >= wiring.priorities[line] or is_blocking_handler(step.context, line, wiring) {
    return @blocker(step.context, line, wiring)
  }

  if step.kind is :entry { :entry(Line(step.context)) } else { :instruction(step.address) }
}

// Why this context's code could run ahead of the pending request.
fn Record.blocker(self, context: Context, line: Line, wiring: Wiring) -> Cause {
  if is_blocking_handler(context, line, wiring) { return :handler(Line(context)) }
  :mask(@mask else panic("only a mask lets less urgent code run ahead of a request"))
}

fn is_blocking_handler(context: Context, line: Line, wiring: Wiring) -> Bool {
  context != main_program and wiring.priorities[context] >= wiring.priorities[line]
}

fn add_share(edit shares: List<Share>, cause: Cause, cycles: Int) {
  claim total(shares) == total(old shares) + cycles

  if cycles == 0 { return }
  match shares.find_where(share => share.cause == cause) {
    some(at) => shares[at].cycles += cycles
    none => shares.push(Share { cause, cycles })
  }
}
