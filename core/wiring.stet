// The part of the controller that no event changes: its lines, and the order of their urgency.
import ./events { Cycles, Line, Priority, max_lines, max_priority }
import ./ledger { Context, main_program }

// A line's rank is the number of lines that would be accepted after it. A level always blocks the
// lowest ranks, so a count of lines says which ones are blocked.
pub type Rank = Int where 0 <= it < max_lines
pub type LineCount = Int where 0 <= it <= max_lines

// The ranks of the handlers that have been entered and haven't returned.
pub type Running = u32

pub type Wiring {
  pub readonly priorities: List<Priority>,
  pub readonly entry_cycles: Cycles,
  pub readonly ranks: [Rank; max_lines],
  pub readonly lines_by_rank: [Line; max_lines],
  pub readonly lines_blocked_by: [LineCount; max_priority + 1],
}
  // The tables agree with the priorities.
  claim @priorities.size <= max_lines
  claim every line in 0..@priorities.size {
    @ranks[line] < @priorities.size and @lines_by_rank[@ranks[line]] == line
  }
  claim every rank in 0..@priorities.size {
    @lines_by_rank[rank] < @priorities.size and @ranks[@lines_by_rank[rank]] == rank
  }
  claim every line in 0..@priorities.size {
    every other in 0..@priorities.size {
      (@ranks[other] < @ranks[line]) == goes_after(@priorities, other, line)
    }
  }
  claim every level in 0..=max_priority {
    @lines_blocked_by[level] == @priorities.count(priority => priority <= level)
  }
  claim every line, priority in @priorities {
    every level in 0..=max_priority {
      (@ranks[line] < @lines_blocked_by[level]) == (priority <= level)
    }
  }

// If both were pending, this line would be accepted after the other.
pub spec fn goes_after(priorities: [Int], line: Int, other: Int) -> Bool {
  require 0 <= line < priorities.size, 0 <= other < priorities.size

  priorities[line] < priorities[other] or (priorities[line] == priorities[other] and line > other)
}

pub fn Wiring.new(priorities: [Priority], entry_cycles: Cycles) -> Wiring {
  require priorities.size <= max_lines
  claim result.priorities == priorities and result.entry_cycles == entry_cycles

  lines = List.filled_by(priorities.size, line => Line(line))
  var ranks = [Rank(0); max_lines], lines_by_rank = [Line(0); max_lines]
  order = lines.sorted_by(line => (priorities[line], -line))
  for rank, line in order {
    ranks[line] = rank
    lines_by_rank[rank] = line
  }

  var lines_blocked_by = [LineCount(0); max_priority + 1]
  for level in 0..=max_priority {
    lines_blocked_by[level] = priorities.count(priority => priority <= level)
  }

  spec ascending = order.map(line => Int(priorities[line]))
  prove every level in 0..=max_priority {
    every rank in 0..order.size {
      (rank < lines_blocked_by[level]) == (ascending[rank] <= level)
    }
  } by {
    lowest_come_first(ascending, level)
  }

  Wiring { priorities, entry_cycles, ranks, lines_by_rank, lines_blocked_by }
}

proof fn lowest_come_first(ascending: [Int], level: Int) {
  require every j in 0..ascending.size {
    every i in 0..j { ascending[i] <= ascending[j] }
  }

  claim every at, priority in ascending {
    (at < ascending.count(each => each <= level)) == (priority <= level)
  }
}

pub spec fn Wiring.has_context(self, context: Int) -> Bool {
  context == main_program or 0 <= context < @priorities.size
}

pub spec fn Wiring.priority_of(self, context: Int) -> Int { @priorities.get(context) else 0 }

pub inline fn Wiring.after_entering(self, running: Running, line: Line) -> Running {
  running | (u32(1) << @ranks[line])
}

// A handler can only be interrupted by one of a higher rank, so the highest is the innermost.
pub inline fn Wiring.innermost(self, running: Running) -> Context {
  if running == 0 { main_program } else { Context(@lines_by_rank[running.bit_width() - 1]) }
}

pub inline fn after_leaving(running: Running) -> Running {
  require running != 0
  claim never panics

  running ^ (u32(1) << (running.bit_width() - 1))
}

// Entering a handler that outranks all those that are running is undone by leaving it.
pub proof fn Wiring.handlers_nest(self, running: Running, line: Line) {
  require line < @priorities.size, running.bit_width() <= @ranks[line]

  spec inside = @after_entering(running, line)
  claim inside.bit_width() == @ranks[line] + 1 and @innermost(inside) == line
  claim after_leaving(inside) == running
}

// Leaving the innermost handler is undone by entering it again.
pub proof fn Wiring.leaving_is_undone(self, running: Running) {
  require running != 0, running.bit_width() <= @priorities.size
  claim @after_entering(after_leaving(running), Line(@innermost(running))) == running
}
