// A slow, plain investigator, written from README.md's rules. It remembers the whole run, searches
// it to answer each question, and shares only types with the package.
import latency { Address, Blockage, Cause, DeadlineStatus, Event, Line, Mask, Row, Verdict }

// `since` tells two runs of the same code apart.
type Scope = masked(Address, level: Int, since: Int) | handling(Line, since: Int)

// A step, with the scopes that were open and the lines that were pending as it began.
type Past { event: Event, start: Int, end: Int, scopes: List<Scope>, pending: List<Line> }

// The requests that were pending together, how many steps came before, and when their handler
// began.
pub data Wait { line: Line, requests: List<Int>, steps_before: Int, served_at: Int? = none }

pub fn Wait.start(self) -> Int { @requests.sorted()[0] }

// How things stood at a fresh start. `waiting` has the lines whose requests arrived before its
// cycle.
type FreshStart { at: Int, scopes: List<Scope>, pending: List<Line>, waiting: List<Line> }

pub data Model {
  priorities: List<Int>,
  entry_cycles: Int,
  now: Int = 0,
  scopes: List<Scope> = [],
  waits: List<Wait> = [],
  history: List<Past> = [],
  fresh_starts: List<FreshStart> = [],
}

fn Model.blocks(self, scope: Scope, line: Line) -> Bool {
  match scope {
    :masked(_, level, _) => level >= @priorities[line]
    :handling(running, _) => @priorities[running] >= @priorities[line]
  }
}

fn Model.winner(self, pending: [Line], scopes: [Scope]) -> Line? {
  ready = pending.filter(line => not scopes.any(scope => @blocks(scope, line)))
  ready.min_by(line => (-@priorities[line], line))
}

pub fn Model.pending(self) -> List<Line> {
  @waits.filter(wait => wait.served_at is none).map(wait => wait.line)
}

pub fn Model.due(self) -> Line? { @winner(@pending(), @scopes) }

fn Model.would_wake(self, step: Past, line: Line) -> Bool {
  step.event is :sleep(_, _) and @winner([line], step.scopes) == line
}

pub fn Model.last_step_start(self) -> Int { @history.last()?.start else 0 }

fn Model.earliest_request(self, line: Line) -> Int {
  if @history.last() is some(step) and @would_wake(step, line) { @now } else { @last_step_start() }
}

pub fn Model.allows(self, event: Event) -> Bool {
  match event {
    :request(line, at) => line < @priorities.size and @earliest_request(line) <= at <= @now
    :enter(line) => @due() == line
    :execute(_, _) | :sleep(_, _) | :mask(_, _, _) => @due() is none
    :unmask(_, _) => @due() is none and @scopes.last() is some(:masked(_, _, _))
    :leave(_, _) => @due() is none and @scopes.last() is some(:handling(_, _))
  }
}

pub fn Model.observe(edit self, event: Event) {
  match event {
    :request(line, at) => {
      if not @pending().has(line) {
        @waits.push(Wait { line, requests: [], steps_before: @history.size })
      }

      @waits[@latest_wait(line)].requests.push(at)
      for edit fresh in @fresh_starts {
        if at < fresh.at { fresh.waiting.push(line) }
      }
    }
    :execute(_, cycles) | :sleep(_, cycles) => @step(event, cycles)
    :mask(address, cycles, level) => {
      @step(event, cycles)
      @scopes.push(:masked(address, level, @now))
    }
    :enter(line) => {
      @step(event, @entry_cycles)
      @scopes.push(:handling(line, @now))
      @waits[@latest_wait(line)].served_at = @now
    }
    :unmask(_, cycles) | :leave(_, cycles) => {
      @step(event, cycles)
      _ = @scopes.pop()
    }
  }
}

pub fn Model.start_afresh(edit self) {
  if @fresh_starts.last()?.at == @now { return }
  @waits.retain(wait => wait.served_at is none)
  waiting = @waits.filter(wait => wait.start() < @now).map(wait => wait.line)
  @fresh_starts.push(FreshStart { at: @now, scopes: @scopes, pending: @pending(), waiting })
}

// A blockage outlives a fresh start if it's ongoing, or a request is waiting in it.
fn Model.keeps_blockage(self, fresh: FreshStart, line: Line) -> Bool {
  fresh.waiting.has(line) or @winner(fresh.pending + fresh.waiting + [line], fresh.scopes) != line
}

fn Model.step(edit self, event: Event, cycles: Int) {
  @history.push(Past {
    event,
    start: @now,
    end: @now + cycles,
    scopes: @scopes,
    pending: @pending(),
  })

  @now += cycles
}

fn Model.latest_wait(self, line: Line) -> Int {
  @waits.find_last_where(wait => wait.line == line) else panic("the line has been requested")
}

pub fn Model.served(self, line: Line) -> List<Wait> {
  @waits.filter(wait => wait.line == line and wait.served_at is not none)
}

pub fn Model.cycles_of(self, wait: Wait) -> Int { (wait.served_at else @now) - wait.start() }

// The innermost handler that blocks the line during this step, or else the outermost mask.
fn Model.blocker(self, step: Past, line: Line) -> Scope? {
  var blocking = copy step.scopes
  if step.event is :enter(entered) { blocking.push(:handling(entered, step.end)) }
  blocking.retain(scope => @blocks(scope, line))
  blocking.last_where(scope => scope is :handling(_, _)) else blocking.first()
}

fn Model.blame(self, step: Past, line: Line) -> Cause {
  match @blocker(step, line) {
    some(:handling(running, _)) => :handler(running)
    some(:masked(address, level, _)) => :mask(Mask { address, level })
    none => if step.event is :enter(entered) {
      :entry(entered)
    } else {
      :instruction(address_of(step.event))
    }
  }
}

fn address_of(event: Event) -> Address {
  match event {
    :execute(address, _) | :sleep(address, _) | :mask(address, _, _) => address
    :unmask(address, _) | :leave(address, _) => address
    :request(_, _) | :enter(_) => panic("only an instruction has an address")
  }
}

// The parts of steps that a wait covers, each with what's to blame for it.
fn Model.steps_of(self, wait: Wait) -> List<(Past, Cause)> {
  start = wait.start()
  covered = @history.filter(step => start < step.end <= (wait.served_at else @now))
  covered.map(step => {
    cause = if wait.served_at == step.end {
      Cause.entry(wait.line)
    } else {
      @blame(step, wait.line)
    }

    (Past { ..step, start: max(step.start, start) }, cause)
  })
}

pub fn Model.causes_of(self, wait: Wait) -> Map<Cause, Int> {
  var causes = Map<Cause, Int>()
  for (step, cause) in @steps_of(wait) { causes.get_or_insert(cause, 0) += step.end - step.start }
  causes
}

pub fn Model.listing_of(self, wait: Wait, steps_listed: Size) -> List<Row> {
  rows = @full_listing_of(wait)
  counted =
    @history[wait.steps_before..].filter(step => step.end < (wait.served_at else (@now + 1)))
  left_out = counted.size - steps_listed - min(steps_listed, 1024)
  if left_out <= 0 { return rows }
  (start, end) = (counted[steps_listed].start, counted[steps_listed + left_out - 1].end)
  var listing = rows.filter(row => row.start < start)
  listing.push(Row { start, cycles: end - start, activity: :unlisted(left_out) })
  listing + rows.filter(row => row.start >= end)
}

fn Model.full_listing_of(self, wait: Wait) -> List<Row> {
  @steps_of(wait).map(((step, cause)) => Row {
    start: step.start,
    cycles: step.end - step.start,
    activity: if step.event is :enter(line) {
      :entry(line, cause)
    } else {
      :instruction(address_of(step.event), cause)
    },
  })
}

// Every blockage that hasn't been forgotten, in order.
pub fn Model.blockages(self, line: Line) -> List<Blockage> {
  var stretches = List<List<Past>>(), was_idle = true
  for step in @history {
    if @would_wake(step, line) {
      was_idle = true
    } else {
      is_opening = @winner(step.pending + [line], step.scopes) == line
      if is_opening or was_idle { stretches.push([]) }
      stretches[stretches.size - 1].push(step)
      was_idle = false
    }

    if @fresh_starts.first_where(fresh => fresh.at == step.end) is some(fresh) {
      if not @keeps_blockage(fresh, line) { was_idle = true }
      stretches = if was_idle { [] } else { copy stretches.last_items(1) }
    }
  }

  is_blocked = @winner(@pending() + [line], @scopes) != line
  stretches.map(steps => {
    (start, end) = (steps[0].start, steps[steps.size - 1].end)
    culprit = @culprit(steps, line)
    Blockage { start, cycles: end - start, culprit, is_ongoing: end == @now and is_blocked }
  })
}

// Of those that took the most cycles in all, the first to finish its last run. Any that haven't
// finished come after those, from the outermost.
fn Model.culprit(self, steps: [Past], line: Line) -> Cause {
  suspects = steps.group_by(step => @blame(step, line)).map((cause, own) => {
    last = own[own.size - 1]
    depth = @scopes.find_where(scope => @blocker(last, line) == scope)
    finish = if depth is some(outside) { @now + 1 + outside } else { last.end }
    (own.sum(step => step.end - step.start), finish, cause)
  })

  suspects.sorted_by(((cycles, finish, _)) => (-cycles, finish))[0].2
}

fn Model.late(self, line: Line, deadline: Int) -> List<Wait> {
  @served(line).filter(wait => @cycles_of(wait) > deadline)
}

pub fn Model.status(self, line: Line, deadline: Int) -> DeadlineStatus {
  late = @late(line, deadline).size
  is_overdue = @waits.any(wait => {
    wait.line == line and wait.served_at is none and @cycles_of(wait) + @entry_cycles > deadline
  })

  estimate = (@blockages(line).map(blockage => blockage.cycles).max() else 0) + @entry_cycles
  var verdict = Verdict.met
  if estimate > deadline { verdict = :at_risk }
  if late > 0 or is_overdue { verdict = :missed }
  DeadlineStatus { deadline, verdict, late, is_overdue }
}

pub fn Model.culprit_of(self, wait: Wait) -> Cause {
  var causes = @causes_of(wait)
  if causes.size > 1 { _ = causes.swap_remove(:entry(wait.line)) }
  causes.keys().sorted_by(cause => (-causes[cause], place_in_tie(cause)))[0]
}

fn place_in_tie(cause: Cause) -> Int {
  match cause {
    :mask(_) => -1
    :handler(line) => line
    :instruction(_) | :entry(_) => 32
  }
}

// Each culprit's late waits, from the worst. The others have no culprit.
pub fn Model.groups(self, line: Line, deadline: Int, room: Size) -> List<(Cause?, List<Wait>)> {
  var named = Map<Cause, List<Wait>>(), others = List<Wait>()
  for wait in @late(line, deadline) {
    culprit = @culprit_of(wait)
    if named.has(culprit) or named.size < room {
      named.get_or_insert(culprit, []).push(wait)
    } else {
      others.push(wait)
    }
  }

  var groups = List<(Cause?, List<Wait>)>()
  for culprit, waits in named { groups.push((culprit, @worst_first(waits))) }
  groups.sort_by(((_, waits)) => (-waits.size, -@cycles_of(waits[0]), waits[0].start()))
  if not others.is_empty() { groups.push((none, @worst_first(others))) }
  groups
}

fn Model.worst_first(self, waits: [Wait]) -> List<Wait> {
  waits.sorted_by(wait => (-@cycles_of(wait), wait.start()))
}
