// How a Watch keeps in step with the controller and the journal, though most events never visit it.
part of watch

// Its records agree with the controller's history.
pub spec fn Watch.follows(self, cpu: Controller) -> Bool {
  opaque
  @line < cpu.wiring.priorities.size
    and @is_pending == cpu.is_pending(@line)
    and (not @is_pending or is_waiting(@current.arrival(), cpu.wiring.priorities[@line], cpu))
    and every record in @worst {
      if record.is_served {
        record.is_sound(@line, cpu.wiring) and record.history.is_prefix_of(cpu.history)
      }
    }
    and if @lateness is some(lateness) { lateness.follows(@line, cpu.wiring, cpu.history) }
}

spec fn is_waiting(arrival: Arrival, priority: Priority, cpu: Controller) -> Bool {
  arrival.has_waited(priority, cpu.wiring, cpu.history, cpu.mask_to_blame(priority), cpu.now())
    and (cpu.history.last()?.running_after else 0) == cpu.running
    and (arrival.steps_before < cpu.history.size or arrival.running == cpu.running)
    and every context: Context {
      arrival.accounts_for(context, cpu.ledger.spent_by(context), cpu.history)
    }
}

pub proof fn Watch.follows_step(self, before: Controller, cpu: Controller, event: Event) {
  about @follows(before), cpu.has_stepped(before, event)

  require @follows(before), cpu.has_stepped(before, event), identical(cpu.wiring, before.wiring)
  require cpu.is_pending(@line) == before.is_pending(@line)

  claim @follows(cpu)
}

pub proof fn Watch.follows_request(self, before: Controller, cpu: Controller) {
  about @follows(before), cpu.has_only_requested(before)

  require @follows(before), cpu.has_only_requested(before)
  require cpu.is_pending(@line) == before.is_pending(@line)

  claim @follows(cpu)
}

// The journal has the steps of its records, up to the end of this history.
pub spec fn Watch.is_recorded(self, history: [Past], steps: Journal) -> Bool {
  opaque
  @first_excerpt >= 0
    and @first_excerpt + @kept() < steps.excerpt_count()
    and steps.records(@line) == @is_pending
    and (if @is_pending {
      steps.excerpt_of(@line) == Int(@current.excerpt)
        and @current.arrival().is_listed(history, steps.steps_of(Int(@current.excerpt)))
    })
    and every record in @worst {
      if record.is_served {
        steps.is_kept(Int(record.excerpt))
          and record.arrival().is_listed(record.waited(), steps.steps_of(Int(record.excerpt)))
      }
    }
}

// It has forgotten the waits that were served, and nothing else.
pub spec fn Watch.is_fresh_from(self, before: Watch, cpu: Controller, steps: Journal) -> Bool {
  @served == []
    and @pending() == before.pending()
    and @is_for(before.line, events.max_priority)
    and (@kept(), @deadline()) == (before.kept(), before.deadline())
    and @first_excerpt == before.first_excerpt
    and @follows(cpu)
    and @is_recorded(cpu.history, steps)
}

pub spec fn Watch.owns(self, id: Int) -> Bool { @first_excerpt <= id <= @first_excerpt + @kept() }

// The excerpt that its next wait will be recorded in, if it isn't recording one now.
pub spec fn Watch.excerpt(self) -> Int {
  claim @owns(result)

  Int(@current.excerpt)
}

pub proof fn Watch.records_step(
  self,
  before: Controller,
  cpu: Controller,
  event: Event,
  earlier: Journal,
  steps: Journal,
  move: Move,
) {
  about @is_recorded(before.history, earlier),
    cpu.has_stepped(before, event),
    steps.has_added(earlier, move)

  require @is_recorded(before.history, earlier),
    cpu.has_stepped(before, event),
    steps.has_added(earlier, move)
  require cpu.history.last() is some(step) and move_of(step) == move
  require steps.excerpt_count() == earlier.excerpt_count()

  claim @is_recorded(cpu.history, steps)
}

// An ordinary instruction isn't given to the journal at all if nothing is waiting.
pub proof fn Watch.skips_step(
  self,
  before: Controller,
  cpu: Controller,
  event: Event,
  steps: Journal,
) {
  about @is_recorded(before.history, steps), cpu.has_stepped(before, event)

  require @is_recorded(before.history, steps),
    cpu.has_stepped(before, event),
    not steps.is_recording()

  claim @is_recorded(cpu.history, steps)
}

pub proof fn Watch.is_left_alone(
  self,
  history: [Past],
  before: Journal,
  steps: Journal,
  line: Line,
  id: Int,
) {
  about @is_recorded(history, before), steps.leaves_others(before, line, id)

  require @is_recorded(history, before), steps.leaves_others(before, line, id)
  require line != @line, not @owns(id), steps.excerpt_count() == before.excerpt_count()

  claim @is_recorded(history, steps)
}

// Putting a new wait's length in its place, or nowhere if it's too short, keeps the longest in
// order.
proof fn places_are_kept(lengths: [Int], waits: [Served], newest: Served, place: Int) {
  require every at, cycles in lengths { is_in_place(cycles, at, waits) }
  require 0 <= place <= lengths.size
  require every at, cycles in lengths { (at < place) == (cycles >= newest.cycles) }
  claim every at in 0..lengths.size {
    is_in_place(
      if at == place { newest.cycles } else { lengths[at - Int(at > place)] },
      at,
      waits + [newest],
    )
  }
}
