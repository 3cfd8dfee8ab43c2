// The words that claims use about a Delay and its causes. None of this is built.
part of delay

import ../history { Past, address_of }

// The causes add up to the delay, and so do the rows, each of which begins as the last one ends.
pub spec fn Delay.adds_up(self) -> Bool {
  total(@causes) == @cycles
    and (every share in @causes { share.cycles > 0 })
    and @listing.sum(row => row.cycles) == @cycles
    and are_end_to_end(@listing, @requested_at)
}

internal spec fn are_end_to_end(rows: [Row], start: Int) -> Bool {
  every at, row in rows {
    row.cycles > 0
      and row.start == if at == 0 { start } else { rows[at - 1].start + rows[at - 1].cycles }
  }
}

// Each cause had a part in a step of the delay, and each row shows what ran in its cycles.
pub spec fn Delay.is_true_to(self, history: [Past]) -> Bool {
  (every share in @causes {
    share.cause.had_part(history, @requested_at, @requested_at + @cycles)
  }) and every row in @listing { row.is_true_to(history) }
}

pub spec fn Cause.had_part(self, history: [Past], from: Int, until: Int) -> Bool {
  any step in history { from < step.end <= until and @is_true_of(step) }
}

// Above all, a mask was open throughout the step.
internal spec fn Cause.is_true_of(self, step: Past) -> Bool {
  match self {
    :mask(mask) => step.masks.has(mask)
    :handler(line) => step.context == line
    :instruction(address) => address_of(step.event) == address
    :entry(line) => step.event == :enter(line)
  }
}

internal spec fn Row.is_true_to(self, history: [Past]) -> Bool {
  any at, step in history {
    step.start <= @start and match @activity {
      :instruction(address, cause) => step.end == @start + @cycles
        and address_of(step.event) == address
        and cause.is_true_of(step)
      :entry(line, cause) =>
        step.end == @start + @cycles and step.event == :enter(line) and cause.is_true_of(step)
      :unlisted(steps) =>
        step.start == @start and steps > 0 and history.get(at + steps - 1)?.end == @start + @cycles
    }
  }
}

// No step is left out until this many have been listed.
pub spec fn Delay.lists_at_least(self, steps: Int) -> Bool {
  every at, row in @listing { row.activity is not :unlisted(_) or at >= steps }
}

// If any steps are left out, one row stands for them all, and just this many rows follow it.
pub spec fn Delay.lists_last(self, rows: Int) -> Bool {
  every at, row in @listing {
    row.activity is not :unlisted(_) or @listing.size - 1 - at == rows
  }
}

// Every mask that's blamed, as a cause or in the listing, blocks this priority.
pub spec fn Delay.blames_fairly(self, priority: Int) -> Bool {
  (every share in @causes { share.cause.is_fair(priority) })
    and every row in @listing { row.activity.is_fair(priority) }
}

// It names no line but one of these.
pub spec fn Cause.is_among(self, line_count: Int) -> Bool {
  if self is :handler(line) | :entry(line) { line < line_count } else { true }
}

pub spec fn Activity.is_among(self, line_count: Int) -> Bool {
  match self {
    :instruction(_, cause) => cause.is_among(line_count)
    :entry(line, cause) => line < line_count and cause.is_among(line_count)
    :unlisted(_) => true
  }
}

pub spec fn Cause.is_fair(self, priority: Int) -> Bool {
  if self is :mask(mask) { mask.level >= priority } else { true }
}

internal spec fn Activity.is_fair(self, priority: Int) -> Bool {
  match self {
    :instruction(_, cause) | :entry(_, cause) => cause.is_fair(priority)
    :unlisted(_) => true
  }
}

internal spec fn total(shares: [Share]) -> Int { shares.sum(share => share.cycles) }

pub proof fn Delay.stays_true(self, history: [Past], longer: [Past]) {
  about @is_true_to(history), history.is_prefix_of(longer)

  require @is_true_to(history), history.is_prefix_of(longer)

  claim @is_true_to(longer)
}
