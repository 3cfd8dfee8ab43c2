// Walks through the steps of a Record's wait, to list them or to add them up in a digest.
part of record

fn Record.listing(self, line: Line, wiring: Wiring, steps: Journal) -> List<Row> {
  proved require @can_be_explained(line, wiring, steps)
  claim every row in result { row.activity.is_fair(@reach()) and row.is_true_to(@history) }
  claim result.sum(row => row.cycles) == @cycles() and are_end_to_end(result, @requested_at)
  claim every at, row in result { row.activity is not :unlisted(_) or at >= steps.steps_kept }
  claim every at, row in result {
    row.activity is not :unlisted(_)
      or result.size - 1 - at == tail_size(steps.steps_kept) + Int(@is_served)
  }

  var rows = List<Row>(), cursor = Cursor { start: @requested_at, running: @running }
  while cursor.start < @after.now {
    decreases @after.now - cursor.start
    invariant cursor.is_in(self, steps) and are_end_to_end(rows, @requested_at)

    // The rows so far add up to the cursor, which is why the listing adds up to the delay.
    invariant cursor.start == @requested_at + rows.sum(row => row.cycles)
    invariant cursor.start
      == if rows.last() is some(row) { row.start + row.cycles } else { @requested_at }
    invariant min(cursor.listed, steps.steps_kept) <= rows.size
    invariant every at, row in rows {
      row.activity is not :unlisted(_)
        or rows.size - 1 - at + cursor.rows_left(self)
          == tail_size(steps.steps_kept) + Int(@is_served)
    }

    rows.push(@next_row(edit cursor, line, wiring, steps))
  }

  rows
}

pub fn Record.digest(self, line: Line, wiring: Wiring, steps: Journal) -> Digest {
  proved require @can_be_explained(line, wiring, steps)
  claim result.can_be_shown(wiring.priorities.size)
  claim result.adds_up() and result.blames_fairly(@reach())
  claim (result.requested_at, result.cycles, result.lost) == (@requested_at, @cycles(), @lost)

  var tallies = Map<Activity, Tally>(), cursor = Cursor { start: @requested_at, running: @running }
  while cursor.start < @after.now {
    decreases @after.now - cursor.start
    invariant cursor.is_in(self, steps)
    invariant cursor.start == @requested_at + tallies.values().sum(tally => tally.cycles)
    invariant every activity, _ in tallies { activity.is_fair(@reach()) }
    invariant every activity, tally in tallies {
      activity.is_among(wiring.priorities.size) and tally.runs <= tally.cycles <= cursor.start
    }

    row = @next_row(edit cursor, line, wiring, steps)
    edit tally = tallies.get_or_insert(row.activity, Tally { first_at: row.start - @requested_at })
    tally.runs += 1
    tally.cycles += row.cycles
  }

  causes = @causes(line, wiring)
  Digest { requested_at: @requested_at, cycles: @cycles(), lost: @lost, causes, tallies }
}

// How far a listing has got: to this cycle, and through this many of the excerpt's steps.
type Cursor { start: Time, running: Running, listed: Int = 0, page: OpenPage = OpenPage() }

fn Record.next_row(self, edit cursor: Cursor, line: Line, wiring: Wiring, steps: Journal) -> Row {
  proved require @can_be_explained(line, wiring, steps)
  proved require cursor.is_in(self, steps) and cursor.start < @after.now
  claim cursor.is_in(self, steps) and result.cycles > 0
  claim result.activity.is_among(wiring.priorities.size)
  claim (result.start, result.start + result.cycles) == (old cursor.start, cursor.start)
  claim result.activity.is_fair(@reach()) and result.is_true_to(@history)
  claim cursor.rows_left(self) == (old cursor).rows_left(self) - 1
    or result.activity is :unlisted(_)
  claim if result.activity is :unlisted(_) {
    old cursor.listed == steps.steps_kept
      and cursor.rows_left(self) == tail_size(steps.steps_kept) + Int(@is_served)
      and cursor.rows_left(self) < (old cursor).rows_left(self)
  } else {
    cursor.listed <= old cursor.listed + 1
  }

  start = cursor.start
  if start < @before.now {
    cursor.start = @before.now
    activity = @first_activity(line, wiring)
    return Row { start, cycles: @before.now - start, activity }
  }

  steps_left = steps.step_count(@excerpt) - cursor.listed
  if steps_left == 0 {
    cursor.start = @after.now
    return Row { start, cycles: wiring.entry_cycles, activity: :entry(line, :entry(line)) }
  }

  spec step = @history[@steps_before + cursor.listed]
  prove step == @waited()[@steps_before + cursor.listed] and step.is_possible(wiring)
  left_out = steps_left - tail_size(steps.steps_kept)
  if cursor.listed == steps.steps_kept and left_out > 0 {
    @skip_to(cursor.listed + left_out, edit cursor, line, wiring, steps)
    spec last = @steps_before + cursor.listed - 1
    prove cursor.start == @waited()[last].end and @waited()[last] == @history[last]
    proof time_passes(@waited(), last + 1 - left_out, last)
    return Row { start, cycles: cursor.start - start, activity: :unlisted(left_out) }
  }

  // The request was pending as each of the other steps began, so something blocked it.
  move = steps.step(@excerpt, cursor.listed, edit cursor.page)
  prove move_of(step) == move
  if move is :entry(entered) {
    cursor.running = wiring.after_entering(cursor.running, entered)
  }

  cause = @blocker(wiring.innermost(cursor.running), line, wiring)
  if move is :leave(_, _, _) { cursor.running = after_leaving(cursor.running) }
  row = match move {
    :instruction(address, cycles) | :leave(address, cycles, _) => Row {
      start,
      cycles,
      activity: :instruction(address, cause),
    }
    :entry(entered) => Row { start, cycles: wiring.entry_cycles, activity: :entry(entered, cause) }
  }

  cursor.start += row.cycles
  cursor.listed += 1
  row
}

// Moves the cursor to a step in the excerpt's tail. The steps before that weren't kept, so its time
// and its handlers are found by undoing the steps from the end. Only the proof needs `line`.
fn Record.skip_to(
  self,
  index: Int,
  edit cursor: Cursor,
  line: Line,
  wiring: Wiring,
  steps: Journal,
) {
  spec count = @waited().size - @steps_before
  proved require @can_be_explained(line, wiring, steps) and cursor.page.is_from(steps)
  proved require max(count - tail_size(steps.steps_kept), 0) <= index <= count
  claim cursor.listed == index and cursor.page.is_from(steps)
  claim cursor.is_between_steps(self, wiring)

  cursor.start = @after.now - @own_entry(wiring)
  cursor.running = @running_at_end
  cursor.listed = steps.step_count(@excerpt)
  while cursor.listed > index {
    decreases cursor.listed - index
    invariant index <= cursor.listed <= count and cursor.page.is_from(steps)
    invariant cursor.is_between_steps(self, wiring)

    cursor.listed -= 1
    match steps.step(@excerpt, cursor.listed, edit cursor.page) {
      :instruction(_, cycles) => cursor.start -= cycles
      :leave(_, cycles, left) => {
        cursor.start -= cycles
        cursor.running = wiring.after_entering(cursor.running, left)
      }
      :entry(_) => {
        cursor.start -= wiring.entry_cycles
        cursor.running = after_leaving(cursor.running)
      }
    }
  }
}

fn Record.first_activity(self, line: Line, wiring: Wiring) -> Activity {
  proved require @is_sound(line, wiring)

  (step, cause) = (@first_step, @first_cause(line, wiring))
  if step.kind is :entry {
    :entry(Line(step.context), cause)
  } else {
    :instruction(step.address, cause)
  }
}
