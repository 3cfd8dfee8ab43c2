// A slow, plain investigator, written from README.md's rules. It remembers the whole run, searches
// it to answer each question, and shares only types with the package.
import latency { Address, Event, Line }

type Scope = masked(Address, level: Int) | handling(Line)

// The requests that were pending together, and when their handler began.
pub data Wait { line: Line, requests: List<Int>, served_at: Int? = none }

pub fn Wait.start(self) -> Int { @requests.sorted()[0] }

pub data Model {
  priorities: List<Int>,
  entry_cycles: Int,
  now: Int = 0,
  last_step_start: Int = 0,
  scopes: List<Scope> = [],
  waits: List<Wait> = [],
}

fn Model.blocks(self, scope: Scope, line: Line) -> Bool {
  match scope {
    :masked(_, level) => level >= @priorities[line]
    :handling(running) => @priorities[running] >= @priorities[line]
  }
}

fn Model.winner(self, pending: [Line], scopes: [Scope]) -> Line? {
  ready = pending.filter(line => not scopes.any(scope => @blocks(scope, line)))
  ready.min_by(line => (-@priorities[line], line))
}

pub fn Model.pending(self) -> List<Line> {
  @waits.filter(wait => wait.served_at is none).map(wait => wait.line)
}

pub fn Model.due(self) -> Line? { @winner(@pending(), @scopes) }

pub fn Model.allows(self, event: Event) -> Bool {
  match event {
    :request(line, at) => line < @priorities.size and @last_step_start <= at <= @now
    :enter(line) => @due() == line
    :execute(_, _) | :mask(_, _, _) => @due() is none
    :unmask(_, _) => @due() is none and @scopes.last() is some(:masked(_, _))
    :leave(_, _) => @due() is none and @scopes.last() is some(:handling(_))
  }
}

pub fn Model.observe(edit self, event: Event) {
  match event {
    :request(line, at) => {
      if not @pending().has(line) { @waits.push(Wait { line, requests: [] }) }
      @waits[@latest_wait(line)].requests.push(at)
    }
    :execute(_, cycles) => @step(cycles)
    :mask(address, cycles, level) => {
      @step(cycles)
      @scopes.push(:masked(address, level))
    }
    :enter(line) => {
      @step(@entry_cycles)
      @scopes.push(:handling(line))
      @waits[@latest_wait(line)].served_at = @now
    }
    :unmask(_, cycles) | :leave(_, cycles) => {
      @step(cycles)
      _ = @scopes.pop()
    }
  }
}

fn Model.step(edit self, cycles: Int) {
  @last_step_start = @now
  @now += cycles
}

fn Model.latest_wait(self, line: Line) -> Int {
  @waits.find_last_where(wait => wait.line == line) else panic("the line has been requested")
}

pub fn Model.served(self, line: Line) -> List<Wait> {
  @waits.filter(wait => wait.line == line and wait.served_at is not none)
}

pub fn Model.cycles_of(self, wait: Wait) -> Int { (wait.served_at else @now) - wait.start() }
