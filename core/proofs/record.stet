// What a Record knows about the steps that ran while its request waited.
part of record

pub spec fn Record.wait(self) -> Wait { Wait { requested_at: @requested_at, lost: @lost } }
pub spec fn Record.served(self) -> Served { Served { wait: @wait(), cycles: @cycles() } }

// The parts of a Record that are set when its request arrives.
pub spec data Arrival { at: Int, step: Step, running: Running, ledger: Ledger, steps_before: Int }

pub spec fn Record.arrival(self) -> Arrival {
  Arrival {
    at: @requested_at,
    step: @first_step,
    running: @running,
    ledger: @before,
    steps_before: @steps_before,
  }
}

// The request has waited through the rest of this history, which left the ledger as `spent` says.
// Each of those steps was run by a handler that blocks this priority, or else under this mask.
pub spec fn Arrival.has_waited(
  self,
  priority: Int,
  wiring: Wiring,
  history: [Past],
  mask: Mask?,
  until: Int,
) -> Bool {
  first = @steps_before
  0 <= first <= history.size
    and @is_in_step(priority, wiring, history, mask)
    and until == (if first == history.size { @ledger.now } else { history[history.size - 1].end })
    and until >= @ledger.now
    and every at in first..history.size {
      step = history[at]
      step.is_possible(wiring)
        and @ledger.now <= step.start
        and step.end <= until
        and (wiring.priority_of(step.context) >= priority
          or (mask is some(open) and step.masks.has(open)))
        and if at == first {
          step.start == @ledger.now and step.running_before == @running
        } else {
          step.start == history[at - 1].end and step.running_before == history[at - 1].running_after
        }
    }
}

spec fn Arrival.is_in_step(
  self,
  priority: Int,
  wiring: Wiring,
  history: [Past],
  mask: Mask?,
) -> Bool {
  is_masked = wiring.priority_of(@step.context) < priority <= @step.level
  @at <= @ledger.now
    and wiring.has_context(@step.context)
    and (@step.kind is not :entry or @step.context != main_program)
    and match history.get(@steps_before - 1) {
      none => @at == @ledger.now and not is_masked
      some(last) => last.start <= @at
        and last.end == @ledger.now
        and @step.is_same_as(last)
        and if is_masked { mask is some(open) and last.masks.has(open) }
    }
}

// A context has only been charged since the request if it ran one of the steps since.
pub spec fn Arrival.accounts_for(self, context: Context, spent: Int, history: [Past]) -> Bool {
  before = @ledger.spent_by(context)
  spent == before
    or (spent > before
      and any at in max(@steps_before, 0)..history.size { history[at].context == context })
}

// The journal has these steps of the wait.
pub spec fn Arrival.is_listed(self, history: [Past], slots: [Slot]) -> Bool {
  @steps_before >= 0
    and slots.size == history.size - @steps_before
    and every at, slot in slots { slot.move() == move_of(history[@steps_before + at]) }
}

// The history up to the handler's entry.
pub spec fn Record.waited(self) -> [Past] { @history[..max(@history.size - Int(@is_served), 0)] }

// It has been finished, and agrees with its copy of the history.
pub spec fn Record.is_sound(self, line: Line, wiring: Wiring) -> Bool {
  opaque
  own_entry = if @is_served { wiring.entry_cycles } else { 0 }
  accepted_at = @after.now - own_entry
  line < wiring.priorities.size
    and @arrival().has_waited(wiring.priorities[line], wiring, @waited(), @mask, accepted_at)
    and (@waited().last()?.running_after else 0) == @running_at_end
    and (every context: Context {
      @arrival().accounts_for(
        context,
        @after.spent_by(context) - if context == line { own_entry } else { 0 },
        @waited(),
      )
    })
    and if @is_served {
      @history.last() is some(entry)
        and entry.event == :enter(line)
        and (entry.start, entry.end) == (accepted_at, @after.now)
    }
}

pub spec fn Record.can_be_explained(self, line: Line, wiring: Wiring, steps: Journal) -> Bool {
  @is_sound(line, wiring)
    and steps.is_valid()
    and steps.can_read(Int(@excerpt))
    and @arrival().is_listed(@waited(), steps.steps_of(Int(@excerpt)))
}

// The cursor is at the start of one of the record's rows, or at the end of the last.
spec fn Cursor.is_in(self, record: Record, steps: Journal) -> Bool {
  waited = record.waited()
  next = record.steps_before + @listed
  @page.is_from(steps)
    and record.requested_at <= @start <= record.after.now
    and 0 <= record.steps_before
    and 0 <= @listed
    and next <= waited.size
    and if @start < record.before.now {
      @start == record.requested_at and @listed == 0 and @running == record.running
    } else if next < waited.size {
      @start == waited[next].start
        and @running == waited[next].running_before
        and (@listed <= steps.steps_kept or waited.size - next <= tail_size(steps.steps_kept))
    } else {
      @start == record.after.now or (record.is_served and record.history.last()?.start == @start)
    }
}

// It has the time and the handlers that the excerpt's first `listed` steps led to.
spec fn Cursor.is_between_steps(self, record: Record, wiring: Wiring) -> Bool {
  match record.waited().get(record.steps_before + @listed) {
    some(next) => @start == next.start and @running == next.running_before
    none =>
      @start == record.after.now - record.own_entry(wiring) and @running == record.running_at_end
  }
}

// How many more rows there would be if no step were left out.
spec fn Cursor.rows_left(self, record: Record) -> Int {
  Int(@start < record.before.now)
    + (record.waited().size - record.steps_before - @listed)
    + Int(record.is_served and @start < record.after.now)
}

// Steps that run end to end take some time between them.
proof fn time_passes(history: [Past], first: Int, last: Int) {
  require 0 <= first <= last < history.size
  require every at in first..=last { history[at].start < history[at].end }
  require every at in first + 1..=last { history[at].start == history[at - 1].end }
  claim history[first].start < history[last].end

  if first < last { time_passes(history, first, last - 1) }
}

spec fn Record.can_blame(self, cause: Cause, wiring: Wiring) -> Bool {
  cause.had_part(@history, @requested_at, @after.now)
    and cause.is_among(wiring.priorities.size)
    and cause.is_fair(@reach())
}
