// What stays true of a Controller between events.
part of controller

pub spec fn Controller.is_valid(self) -> Bool {
  @knows_what_is_due() and @is_nested() and @knows_last_step()
}

// The line that's due is the most urgent one that's pending and isn't blocked.
spec fn Controller.knows_what_is_due(self) -> Bool {
  @lines_blocked == @wiring.lines_blocked_by[@level_in_force]
    and (every rank in 0..64 {
      if has_bit(@pending_ranks, rank) { rank < @wiring.priorities.size }
    })
    and match @due_line {
      none => every rank in 0..64 {
        if has_bit(@pending_ranks, rank) { rank < @lines_blocked }
      }
      some(line) => @is_pending(line)
        and @wiring.ranks[line] >= @lines_blocked
        and every rank in 0..64 {
          if has_bit(@pending_ranks, rank) { rank <= @wiring.ranks[line] }
        }
    }
}

proof fn highest_bit(word: u64, low: LineCount) {
  require (word >> low) != 0
  claim word.bit_width() > low and has_bit(word, word.bit_width() - 1)
  claim every k in 0..64 {
    if has_bit(word, k) { k < word.bit_width() }
  }
}

// How things stood as a frame began. The first is the main program's.
spec data Scope {
  level: Level = 0,
  running: Running = 0,
  context: Context = main_program,
  masks: List<Mask> = [],
}

// The frames are linked in the order of the scopes, and they count every mask that's open.
spec fn Controller.is_nested(self) -> Bool {
  innermost = @scopes.last() else return false
  @scopes[0] == Scope {}
    and not @frames[0].is_mask
    and (innermost.level, innermost.running) == (@level_in_force, @running)
    and innermost.context == @ledger.running
    and @open_masks.size == innermost.masks.size + @frames[@level_in_force].inner_masks
    and (every raise in @latest_raise_from { raise.at <= @ledger.now })
    and (every at, scope in @scopes {
      scope.level >= at
        and @frames[scope.level].inner_masks >= 0
        and scope.masks.is_prefix_of(@open_masks)
        and scope.fits(@wiring)
        and finds_open_masks(
          @latest_raise_from,
          @wiring.priority_of(scope.context),
          scope.level,
          scope.masks,
        )
    })
    and (every at, scope in @scopes {
      every outer in 0..at {
        @scopes[outer].level < scope.level and @scopes[outer].masks.size <= scope.masks.size
      }
    })
    and every at in 1..@scopes.size { is_just_inside(@scopes[at], @scopes[at - 1], @frames) }
}

// How many lines each scope blocks, leaving out those that block no more than the one around them.
pub spec fn Controller.blocked_counts(self) -> [Int] {
  claim result.size < max(@scopes.size, 1)

  blocked_counts_of(@scopes, @wiring)
}

spec fn blocked_counts_of(scopes: [Scope], wiring: Wiring) -> [Int] {
  claim result.size < max(scopes.size, 1)
  claim if scopes.size > 1 {
    (result.last() else 0) == wiring.lines_blocked_by[scopes[scopes.size - 1].level]
  }

  if scopes.size <= 1 { return [] }
  with_count(
    blocked_counts_of(scopes[..scopes.size - 1], wiring),
    wiring.lines_blocked_by[scopes[scopes.size - 1].level],
  )
}

pub spec fn with_count(counts: [Int], count: Int) -> [Int] {
  if count == (counts.last() else 0) { counts } else { counts + [count] }
}

spec fn Scope.fits(self, wiring: Wiring) -> Bool {
  wiring.has_context(@context)
    and @context == wiring.innermost(@running)
    and wiring.priority_of(@context) <= @level
    and @running.bit_width() <= wiring.lines_blocked_by[@level]
}

spec fn is_just_inside(scope: Scope, outer: Scope, frames: [Frame; max_priority + 1]) -> Bool {
  frame = frames[scope.level]
  frame.outer_level == outer.level
    and scope.masks.size == outer.masks.size + frames[outer.level].inner_masks + Int(frame.is_mask)
    and if frame.is_mask {
      scope.running == outer.running
    } else {
      scope.running != 0 and after_leaving(scope.running) == outer.running
    }
}

// For each priority in `above + 1..=level`, the mask that would be blamed is one of these.
spec fn finds_open_masks(
  raises: [Raise; max_priority + 1],
  above: Int,
  level: Level,
  masks: [Mask],
) -> Bool {
  every priority in 1..=max_priority {
    if above < priority <= level {
      latest_mask_of(raises, priority) is some(mask) and masks.has(mask)
    }
  }
}

spec fn latest_mask_of(raises: [Raise; max_priority + 1], priority: Priority) -> Mask? {
  opaque
  latest = latest_raise(raises[..priority], priority)
  if latest.at == 0 { none } else { latest.mask }
}

spec fn latest_raise(raises: [Raise], priority: Int) -> Raise {
  claim result.at == 0 or (raises.has(result) and result.mask.level >= priority)
  claim every raise in raises {
    if raise.mask.level >= priority { raise.at <= result.at }
  }

  last = raises.last() else return Raise {}
  earlier = latest_raise(raises[..raises.size - 1], priority)
  if last.mask.level >= priority and last.at > earlier.at { last } else { earlier }
}

// A new mask becomes the latest for just the priorities that it's the first to block.
proof fn raise_is_latest(
  before: [Raise; max_priority + 1],
  after: [Raise; max_priority + 1],
  from: Level,
) {
  require every level in 0..=max_priority { level == from or after[level] == before[level] }
  require every raise in before { raise.at < after[from].at }
  claim every priority in 1..=max_priority {
    if priority <= from {
      latest_mask_of(after, priority) == latest_mask_of(before, priority)
    }
  }

  claim every priority in 1..=max_priority {
    if from < priority <= after[from].mask.level {
      latest_mask_of(after, priority) == after[from].mask
    }
  }
}

// `last_step` agrees with the history, and could only be blamed on a mask that was open.
spec fn Controller.knows_last_step(self) -> Bool {
  step = @last_step()
  @history.size <= @now()
    and @last_mark.ended_at <= @now()
    and @last_cycles <= @now()
    and @wiring.has_context(step.context)
    and (step.kind is not :entry or step.context != main_program)
    and step.level <= max_priority
    and match @history.last() {
      none => @now() == 0 and step.level == 0 and @running == 0
      some(last) => (last.start, last.end) == (@now() - step.cycles, @now())
        and step.is_same_as(last)
        and last.running_after == @running
        and finds_open_masks(
          @latest_raise_from,
          @wiring.priority_of(step.context),
          Level(step.level),
          last.masks,
        )
    }
}
