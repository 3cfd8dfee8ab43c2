// Times the requests of one interrupt, and keeps records of its worst delays.
part proofs/watch

import ./controller { Controller }
import ./delay { Delay }
import ./events { Cycles, Event, Line, Priority, max_lines }
import ./histogram { Histogram }
import ./history { Past, move_of }
import ./journal { ExcerptId, Journal, tail_size }
import ./lateness { LateGroup, Lateness }
import ./ledger { Context, Time }
import ./packing { Move }
import ./record { Arrival, Record }
import ./waits { Served, Wait, is_in_place, with_request }

pub data Totals {
  requests: Int,  // Each one has been served, was lost or is pending.
  lost: Int,      // These merged into a request that was already pending.
  is_pending: Bool,
  latencies: Histogram,  // It has one for each request that was served.
}

pub type Watch {
  pub readonly line: Line,
  requests: Int = 0,
  lost: Int = 0,
  is_pending: Bool = false,
  cycles_to_beat: Int = 0,  // The shortest of the worst.
  latencies: Histogram = Histogram(),
  current: Record,
  worst: List<Record>,  // The longest comes first. A record that's still unused has 0 cycles.
  pub readonly lateness: Lateness?,  // It's none if the line has no deadline.
  pub readonly served: ProofOnly<List<Served>> = proof_only([]),
  pub readonly first_excerpt: ProofOnly<Int>,
}
  claim @requests == @latencies.count + @lost + Int(@is_pending)
  claim @lost == @served.sum(each => each.wait.lost) + if @is_pending { @current.lost } else { 0 }
  claim every each in @served { each.cycles > 0 }
  claim @latencies.holds(@served.map(each => each.cycles))

  // The records hold waits that were served, and the longest of them.
  claim every record in @worst {
    if record.is_served { @served.has(record.served()) }
  }
  claim every record in @worst {
    record.cycles() >= 0 and record.is_served == (record.cycles() > 0)
  }
  claim every place, record in @worst { is_in_place(record.cycles(), place, @served) }
  claim every later in 0..@worst.size {
    every place in 0..later { @worst[place].cycles() >= @worst[later].cycles() }
  }
  claim every record in @worst { @cycles_to_beat <= record.cycles() }

  // The late ones are all in groups.
  claim if @lateness is some(lateness) { lateness.holds(@served) }
  claim if @is_pending { @current.lost >= 0 }
  claim (@lateness?.lost() else 0) + (if @is_pending { @current.lost } else { 0 }) <= @lost

  // Each record has an excerpt of its own.
  claim @owns(Int(@current.excerpt))
  claim every place, record in @worst {
    @owns(Int(record.excerpt))
      and record.excerpt != @current.excerpt
      and every earlier in 0..place { @worst[earlier].excerpt != record.excerpt }
  }

pub spec fn served_as(delay: Delay) -> Served {
  Served { wait: Wait { requested_at: delay.requested_at, lost: delay.lost }, cycles: delay.cycles }
}

pub spec fn Watch.pending(self) -> Wait? {
  if @is_pending { @current.wait() } else { none }
}

// It times this line, and each mask that it has recorded blocks this priority.
pub spec fn Watch.is_for(self, line: Int, priority: Int) -> Bool {
  @line == line and every record in @worst { record.reach() >= priority }
}

pub spec fn Watch.kept(self) -> Int { @worst.size }
pub spec fn Watch.deadline(self) -> Int? { @lateness?.deadline }

pub spec fn Watch.late_waits(self) -> [Served] {
  @served.filter(each => @deadline() is some(deadline) and each.cycles > deadline)
}

// Each line has `kept + 1` of the journal's excerpts, which its records pass between them.
pub fn Watch.new(line: Line, kept: Size, take lateness: Lateness?) -> Watch {
  proved require if lateness is some(late) { late.holds([]) }
  claim result.first_excerpt == line * (kept + 1) and result.kept() == kept

  first = line * (kept + 1)
  Watch {
    line,
    current: Record { excerpt: ExcerptId(first + kept) },
    worst: List.filled_by(kept, at => Record { excerpt: ExcerptId(first + at) }),
    lateness,
    first_excerpt: proof_only(first),
  }
}

pub fn Watch.request(
  edit self,
  at: Time,
  cpu: Controller,
  edit steps: Journal,
  before: ProofOnly<Controller>,
) {
  proved require @follows(before) and cpu.has_only_requested(before) and cpu.is_valid()
  proved require cpu.is_pending(@line) and cpu.now() - cpu.last_step().cycles <= at <= cpu.now()
  proved require steps.is_valid() and @is_recorded(cpu.history, steps)
  proved require every other in 0..max_lines {
    if other != @line and steps.records(other) { not @owns(steps.excerpt_of(other)) }
  }

  claim @follows(cpu) and @is_recorded(cpu.history, steps)
  claim steps.is_valid() and steps.leaves_others(old steps, @line, (old self).excerpt())
  claim steps.excerpt_count() == (old steps).excerpt_count()
  claim @is_pending and @requests == old @requests + 1
  claim @pending() == with_request((old self).pending(), at) and @served == old @served
  claim if old @is_pending {
    @lost == old @lost + 1 and @current.requested_at == min(old @current.requested_at, at)
  } else {
    @lost == old @lost and @current.requested_at == at
  }

  @requests += 1
  if @is_pending {
    @lost += 1
    @current.lost += 1

    // Requests within one step may be reported in any order, so this one may have been the first.
    @current.requested_at = min(@current.requested_at, at)
    return
  }

  @is_pending = true
  @current.requested_at = at
  @current.lost = 0
  @current.first_step = cpu.last_step()
  @current.running = cpu.running
  @current.before = cpu.ledger
  @current.steps_before = proof_only(cpu.history.size)
  steps.begin(@line, @current.excerpt)
}

// Ends the pending request's wait, once the controller has entered its handler.
pub fn Watch.serve(edit self, cpu: Controller, edit steps: Journal, before: ProofOnly<Controller>) {
  require @is_pending, @line < cpu.wiring.priorities.size
  proved require @is_for(@line, cpu.wiring.priorities[@line])
  proved require @follows(before) and cpu.has_stepped(before, :enter(@line))
  proved require identical(cpu.wiring, before.wiring) and not cpu.is_pending(@line)
  proved require steps.is_valid() and @is_recorded(before.history, steps)
  spec priority = cpu.wiring.priorities[old @line]
  claim @is_for(old @line, priority)
  claim @kept() == (old self).kept() and @deadline() == (old self).deadline()
  claim @pending() is none
  claim @follows(cpu) and @is_recorded(before.history, steps)
  claim steps.is_valid() and steps.leaves_others(old steps, @line, (old self).excerpt())
  claim steps.excerpt_count() == (old steps).excerpt_count()
  claim (old self).pending() is some(wait)
    and @served == old @served + [Served { wait, cycles: cpu.now() - wait.requested_at }]

  prove every at, record in @worst { (record.cycles() > 0) == (at < @latencies.count) }

  cycles = Cycles(cpu.now() - @current.requested_at)
  spec wait = @current.wait()
  spec earlier = @served.map(each => each.cycles)
  @served = proof_only(@served + [Served { wait, cycles }])
  @is_pending = false
  @latencies.add(cycles)
  proof @latencies.holds_one_more(old @latencies, earlier, cycles)
  proof if @lateness is some(lateness) {
    lateness.keeps_following(@line, cpu.wiring, before.history, cpu.history)
  }

  // Finishing a record copies the ledger, so that's only done if a group or the worst will take it.
  is_late = @lateness is some(lateness) and cycles > lateness.deadline
  if not is_late and (cycles <= @cycles_to_beat or @worst.is_empty()) {
    return steps.discard(@line)
  }

  @current.finish(@line, cpu, is_served: true)
  prove @current.waited() == before.history and @current.is_sound(@line, cpu.wiring)
  if is_late and edit @lateness is some(lateness) {
    lateness.add(@current, @line, cpu.wiring, proof_only(old @served))
  }

  if cycles <= @cycles_to_beat { return steps.discard(@line) }
  place = @worst.find_where(record => record.cycles() < cycles) else return steps.discard(@line)
  steps.keep(@line)
  proof places_are_kept(
    @worst.map(record => record.cycles()),
    old @served,
    Served { wait, cycles },
    place,
  )

  // The records past these are still unused, and there may be very many.
  used = min(@latencies.count, @worst.size)
  insert(edit @current, place, edit @worst[..used])
  @cycles_to_beat = @worst[@worst.size - 1].cycles()
}

// Each record from this place on moves down one, and the one that drops out takes the new one's
// place.
inline fn insert(edit record: Record, place: Size, edit worst: [Record]) {
  proved require place < worst.size
  claim identical(record, (old worst)[worst.size - 1])
  claim every at, now in worst {
    identical(now, if at == place { old record } else { (old worst)[at - Int(at > place)] })
  }

  for next in place..worst.size {
    invariant identical(record, if next == place { old record } else { (old worst)[next - 1] })

    // Those before `next` have moved, and the rest are where they were.
    invariant every at, now in worst {
      identical(
        now,
        if at == place and place < next {
          old record
        } else {
          (old worst)[at - Int(place < at < next)]
        },
      )
    }

    swap(edit worst[next], edit record)
  }
}

// Forgets the waits that have ended. One that's pending goes on, with the requests lost in it.
pub fn Watch.start_afresh(edit self, cpu: ProofOnly<Controller>, steps: ProofOnly<Journal>) {
  proved require @follows(cpu) and @is_recorded(cpu.history, steps)
  claim @is_fresh_from(old self, cpu, steps)

  @lost = if @is_pending { @current.lost } else { 0 }
  @requests = @lost + Int(@is_pending)
  @latencies = Histogram()
  @served = proof_only([])
  if edit @lateness is some(lateness) { lateness.clear() }

  // The journal needn't be told, since an excerpt lets go of its old pages as it's used again.
  for edit record in @worst { record = Record { excerpt: record.excerpt } }
  @cycles_to_beat = 0
}

// A request is pending, and arrived before this cycle.
pub fn Watch.has_waited(self, now: Time) -> Bool { @is_pending and @current.requested_at < now }

pub fn Watch.totals(self) -> Totals {
  Totals { requests: @requests, lost: @lost, is_pending: @is_pending, latencies: @latencies }
}

pub fn Watch.worst_delays(self, cpu: Controller, steps: Journal) -> List<Delay> {
  proved require @follows(cpu) and steps.is_valid() and @is_recorded(cpu.history, steps)
  claim every delay in result {
    delay.is_true_to(cpu.history)
      and delay.lists_at_least(steps.steps_kept)
      and delay.lists_last(tail_size(steps.steps_kept) + 1)
  }

  claim result.size == min(@kept(), @served.size)
  claim every place, delay in result {
    delay.line == @line
      and @served.has(served_as(delay))
      and is_in_place(delay.cycles, place, @served)
  }

  count = min(@worst.size, @latencies.count)
  prove @served.count(each => each.cycles > 0) == @served.size
  prove every place in 0..count {
    @worst[place].cycles() > 0 and @served.has(@worst[place].served())
  }

  List.filled_by(count, place => @worst[place].explain(@line, cpu.wiring, steps))
}

pub fn Watch.late_groups(self, cpu: Controller) -> List<LateGroup> {
  proved require @follows(cpu)
  spec late = @late_waits()
  claim result.sum(group => group.late) == (@lateness?.late else 0)
  claim result.sum(group => group.lost) == (@lateness?.lost() else 0)
  claim result.sum(group => group.late) == late.size
  claim result.sum(group => group.lost) == late.sum(each => each.wait.lost)
  claim every group in result { group.late > 0 and late.has(group.worst.served()) }
  claim every group in result { group.worst.adds_up() and group.is_true_to(cpu.history) }
  claim every group in result {
    group.blames_fairly(cpu.wiring.priorities[@line])
      and group.can_be_shown(cpu.wiring.priorities.size)
  }

  @lateness?.late_groups(@line, cpu.wiring, cpu.history, @served) else []
}

// The record in this place among the worst, if that many requests have been served.
pub fn Watch.worst_record(self, place: Size) -> Record? {
  record = try @worst.get(place)
  if record.is_served { record } else { none }
}

pub fn Watch.pending_record(self, cpu: Controller) -> Record? {
  proved require @follows(cpu)
  claim if result is some(record) {
    record.is_sound(@line, cpu.wiring) and record.history == cpu.history
  }

  if not @is_pending { return none }
  var record = copy @current
  record.finish(@line, cpu, is_served: false)
  record
}
