// Counts the delays that missed one interrupt's deadline, and groups them by culprit.
import ./delay { Cause, Record, Share }
import ./events { Line }
import ./journal { ExcerptId }
import ./leaderboard { Suspect, suspect }
import ./wiring { Wiring }

// The most cycles that a delay may take without being late.
pub type Deadline = Int where it >= 1

pub type Verdict = met | at_risk | missed

pub Verdict is Shown {
  fn text(self) -> Text {
    match self {
      :met => "met"
      :at_risk => "at risk"
      :missed => "missed"
    }
  }
}

pub data DeadlineStatus {
  deadline: Deadline,
  verdict: Verdict,
  late: Int,         // The served delays that were longer than the deadline.
  is_overdue: Bool,  // A pending request would be late even if it were accepted now.
}

pub data LateGroup {
  culprit: Cause?,  // It's none for the others, which are the culprits that there was no room for.
  late: Int,
  lost: Int,  // The requests that were lost in these delays.
  worst: LateDelay,
}

// A Delay with no listing.
pub data LateDelay { requested_at: Int, cycles: Int, lost: Int, causes: List<Share> }

type Group {
  culprit: Suspect = 0,
  branches: [Size; 2] = [Size(0); 2],  // Where a search goes next, or 0 if none has gone that way.
  late: Int = 0,
  lost: Int = 0,
  worst: Record = Record { excerpt: ExcerptId(0) },  // It isn't listed, so its excerpt isn't read.
}

pub type Lateness {
  pub readonly deadline: Deadline,
  pub readonly late: Int = 0,
  culprit_count: Size = 0,  // This many groups have been given out, from the first.
  groups: List<Group>,      // The last is the others'.
}

pub fn Lateness.new(deadline: Deadline, groups_kept: Size) -> Lateness {
  Lateness { deadline, groups: List.filled(groups_kept + 1, Group {}) }
}

// Takes the finished record of a late delay.
pub fn Lateness.add(edit self, record: Record, line: Line, wiring: Wiring) {
  at = @group_for(suspect(record.culprit(line, wiring)))
  @late += 1
  edit group = @groups[at]
  group.late += 1
  group.lost += record.lost
  if record.cycles() > group.worst.cycles() { group.worst = record }
}

// Finds a culprit's group, or gives it the next one, which is the others' once there's no room.
//
// The groups form a digital search tree, in which each of a culprit's bits in turn picks a branch.
// A Suspect has 38 bits, so a search never passes more groups than that, however many there are.
fn Lateness.group_for(edit self, culprit: Suspect) -> Size {
  var at: Size = 0, bits = culprit
  while at < @culprit_count {
    if @groups[at].culprit == culprit { return at }
    edit branch = @groups[at].branches[bits % 2]
    if branch == 0 { branch = @culprit_count }
    at = branch
    bits /= 2
  }

  if at < @groups.size - 1 {
    @groups[at].culprit = culprit
    @culprit_count += 1
  }

  at
}

pub fn Lateness.late_groups(self, line: Line, wiring: Wiring) -> List<LateGroup> {
  var groups = List<LateGroup>()
  for at, group in @groups[..@culprit_count + 1] {
    if group.late == 0 { continue }
    record = group.worst
    groups.push(LateGroup {
      culprit: if at < @culprit_count { record.culprit(line, wiring) } else { none },
      late: group.late,
      lost: group.lost,
      worst: LateDelay {
        requested_at: record.requested_at,
        cycles: record.cycles(),
        lost: record.lost,
        causes: record.causes(line, wiring),
      },
    })
  }

  groups.sorted_by(group => {
    (group.culprit is none, -group.late, -group.worst.cycles, group.worst.requested_at)
  })
}

// `soonest` is the shortest delay that the pending request could still have, if there is one.
pub fn Lateness.status(self, soonest: Int?, estimate: Int) -> DeadlineStatus {
  is_overdue = soonest is some(cycles) and cycles > @deadline
  verdict: Verdict = if @late > 0 or is_overdue {
    :missed
  } else if estimate > @deadline {
    :at_risk
  } else {
    :met
  }

  DeadlineStatus { deadline: @deadline, verdict, late: @late, is_overdue }
}
