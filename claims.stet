// The words that latency.stet's claims use. None of this is built.
part of latency

// For claims, these two are the request that's waiting on a line, and all those that were served
// since the last fresh start.
pub spec fn Investigator.pending(self, line: Int) -> Wait? {
  require 0 <= line < @interrupts.size

  @watches[line].pending()
}

pub spec fn Investigator.served(self, line: Int) -> List<Served> {
  require 0 <= line < @interrupts.size

  @watches[line].served
}

// These two are every step that has run, and the masks that are open now.
pub spec fn Investigator.history(self) -> [Past] { @cpu.history }
pub spec fn Investigator.open_masks(self) -> [Mask] { @cpu.open_masks }

// Their controllers are in the same state, whatever each has found.
pub spec fn Investigator.is_in_step_with(self, other: Investigator) -> Bool {
  identical(@cpu, other.cpu)
}

spec fn Investigator.has_observed(self, before: Investigator, event: Event) -> Bool {
  @has_logged(before, event)
    and @interrupts == before.interrupts
    and @started_afresh_at() == before.started_afresh_at()
    and every line in 0..@interrupts.size { @has_timed(before, event, line) }
}

// A step joins the history, along with the masks that were open as it began.
spec fn Investigator.has_logged(self, before: Investigator, event: Event) -> Bool {
  @open_masks() == masks_after(before.open_masks(), event)
    and if event is :request(_, _) {
      @history() == before.history() and @now() == before.now()
    } else {
      @history().last() is some(step)
        and @history() == before.history() + [step]
        and step.event == event
        and step.masks == before.open_masks()
        and (step.start, step.end) == (before.now(), @now())
        and step.end - step.start == history.cycles_of(event, @options.entry_cycles)
    }
}

// What an event does to one line. Only its own requests and its own handler's entry change it.
spec fn Investigator.has_timed(self, before: Investigator, event: Event, line: Int) -> Bool {
  require 0 <= line < @interrupts.size, line < before.interrupts.size

  match event {
    :request(raised, at) if raised == line => @pending(line)
        == with_request(before.pending(line), at)
      and @served(line) == before.served(line)
    :enter(entered) if entered == line => before.pending(line) is some(wait)
      and @pending(line) is none
      and @served(line)
        == before.served(line) + [Served { wait, cycles: @now() - wait.requested_at }]
    else => @pending(line) == before.pending(line) and @served(line) == before.served(line)
  }
}

// These events are never refused. README.md's rules allow others too.
spec fn Investigator.is_plainly_possible(self, event: Event) -> Bool {
  match event {
    :request(line, at) => line < @interrupts.size and at == @now()
    :enter(line) => @due() == line and @now() + @options.entry_cycles <= events.last_cycle
    :execute(_, cycles) | :sleep(_, cycles) | :mask(_, cycles, _) =>
      @due() is none and @now() + cycles <= events.last_cycle
    :unmask(_, _) | :leave(_, _) => false
  }
}

// An open mask or a running handler blocks this line.
spec fn Investigator.is_blocked(self, line: Int) -> Bool {
  require 0 <= line < @interrupts.size

  @interrupts[line].priority <= @cpu.level()
}

spec fn Investigator.is_late(self, served: Served, line: Line) -> Bool {
  require line < @interrupts.size

  @interrupts[line].deadline is some(deadline) and served.cycles > deadline
}

spec fn Investigator.can_report(self, digest: Digest, line: Line) -> Bool {
  require line < @interrupts.size

  digest.adds_up()
    and digest.blames_fairly(@interrupts[line].priority)
    and digest.can_be_shown(@interrupts.size)
}

// None of the line's waits, whether served or pending, was longer than its longest blockage allows.
spec fn is_covered(watch: Watch, rank: Int, blocking: Blockages, cpu: Controller) -> Bool {
  longest = blocking.longest_cycles(rank, cpu.now())
  (every each in watch.served {
    longest > 0 and each.cycles <= longest + cpu.wiring.entry_cycles
  })
    and if watch.pending() is some(wait) {
      blocking.since(rank, cpu.now(), cpu.last_step().cycles) <= wait.requested_at <= cpu.now()
    }
}

// A line that stayed blocked through a step, or had nothing pending, is still covered.
proof fn stays_covered(
  watch: Watch,
  rank: Int,
  before: Investigator,
  blocking: Blockages,
  cpu: Controller,
) {
  spec cycles = cpu.last_step().cycles

  require is_covered(watch, rank, before.blocking, before.cpu), before.cpu.now() <= cpu.now()
  require cpu.wiring.entry_cycles == before.cpu.wiring.entry_cycles
  require blocking.longest_cycles(rank, cpu.now())
    >= before.blocking.longest_cycles(rank, before.cpu.now())
  require watch.pending() is none
    or blocking.since(rank, cpu.now(), cycles)
      == before.blocking.since(rank, before.cpu.now(), before.cpu.last_step().cycles)

  claim is_covered(watch, rank, blocking, cpu)
}
