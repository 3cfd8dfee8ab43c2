// The findings as plain figures, which an example can compare with a short list.
import latency { Cause, Delay, Investigator, Line }
import ./hoist { sensor }

// A line's longest blockages, each with its length, the cycle that it began at and its culprit.
pub fn blockages(run: Investigator, line: Line = sensor) -> List<(Int, Int, Cause)> {
  run.longest_blockages(line).map(found => (found.cycles, found.start, found.culprit))
}

// The sensor's groups, each with its culprit, its count, and its worst delay's length and start.
pub fn groups(run: Investigator) -> List<(Cause?, Int, Int, Int)> {
  run.late_groups(sensor).map(group => {
    (group.culprit, group.late, group.worst.cycles, group.worst.requested_at)
  })
}

// The sensor's worst delays, each with its length and the cycle of its request.
pub fn delays(run: Investigator) -> List<(Int, Int)> {
  run.worst_delays(sensor).map(delay => (delay.cycles, delay.requested_at))
}

pub fn causes_of(delay: Delay) -> List<(Cause, Int)> {
  delay.causes.map(share => (share.cause, share.cycles))
}

pub fn row_cycles(delay: Delay) -> List<Int> { delay.listing.map(row => row.cycles) }
