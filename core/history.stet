// What claims say about the steps that have run. None of this is built.
import ./controller { Mask }
import ./events { Address, Event, Line }
import ./packing { Move }
import ./wiring { Running, Wiring, after_leaving }

pub spec data Past {
  event: Event,
  start: Int,
  end: Int,
  masks: List<Mask>,  // Those that were open throughout the step, from the outermost.
  context: Int,       // The line of the handler that it belongs to, or 32 for the main program.
  running_before: Running,
  running_after: Running,
}

// Its length and its handlers are the ones that its event gives it.
internal spec fn Past.is_possible(self, wiring: Wiring) -> Bool {
  @start < @end
    and @end - @start == cycles_of(@event, wiring.entry_cycles)
    and wiring.has_context(@context)
    and match @event {
      :enter(line) => @running_after == wiring.after_entering(@running_before, line)
        and @running_after != 0
        and @running_before == after_leaving(@running_after)
        and @context == line
        and @context == wiring.innermost(@running_after)
      :leave(_, _) => @running_before != 0
        and @running_after == after_leaving(@running_before)
        and @context == wiring.innermost(@running_before)
        and Line.of(@context) is some(line)
        and @running_before == wiring.after_entering(@running_after, line)
      else => @running_after == @running_before and @context == wiring.innermost(@running_before)
    }
}

pub spec fn cycles_of(event: Event, entry_cycles: Int) -> Int {
  match event {
    :request(_, _) => 0
    :enter(_) => entry_cycles
    :execute(_, cycles) | :sleep(_, cycles) | :mask(_, cycles, _) => cycles
    :unmask(_, cycles) | :leave(_, cycles) => cycles
  }
}

// The masks that are open once this event has happened.
pub spec fn masks_after(masks: [Mask], event: Event) -> [Mask] {
  match event {
    :mask(address, _, level) => masks + [Mask { address, level }]
    :unmask(_, _) => masks[..max(masks.size - 1, 0)]
    else => masks
  }
}

// Only an instruction has one.
pub spec fn address_of(event: Event) -> Address? {
  match event {
    :request(_, _) | :enter(_) => none
    :execute(address, _) | :sleep(address, _) | :mask(address, _, _) => address
    :unmask(address, _) | :leave(address, _) => address
  }
}

// What the journal should be given for a step.
pub spec fn move_of(step: Past) -> Move? {
  match step.event {
    :request(_, _) => none
    :enter(line) => :entry(line)
    :leave(address, cycles) => :leave(address, cycles, try Line.of(step.context))
    :execute(address, cycles) | :sleep(address, cycles) => :instruction(address, cycles)
    :mask(address, cycles, _) | :unmask(address, cycles) => :instruction(address, cycles)
  }
}
