// Counts the delays that missed one interrupt's deadline, and groups them by culprit.
import ./delay { Cause, Share }
import ./events { Line }
import ./history { Past }
import ./journal { ExcerptId }
import ./record { Record }
import ./suspects { Suspect, suspect }
import ./waits { Served, Wait }
import ./wiring { Wiring }

// The most cycles that a delay may take without being late.
pub type Deadline = Int where it >= 1

pub type Verdict = met | at_risk | missed

pub Verdict is Shown {
  fn text(self) -> Text {
    match self {
      :met => "met"
      :at_risk => "at risk"
      :missed => "missed"
    }
  }
}

pub data DeadlineStatus {
  deadline: Deadline,
  verdict: Verdict,
  late: Int,         // The served delays that were longer than the deadline.
  is_overdue: Bool,  // A pending request would be late even if it were accepted now.
}

pub data LateGroup {
  culprit: Cause?,  // It's none for the others, which are the culprits that there was no room for.
  late: Int,
  lost: Int,  // The requests that were lost in these delays.
  worst: LateDelay,
}

// A Delay with no listing.
pub data LateDelay { requested_at: Int, cycles: Int, lost: Int, causes: List<Share> }

pub spec fn LateDelay.served(self) -> Served {
  Served { wait: Wait { requested_at: @requested_at, lost: @lost }, cycles: @cycles }
}

pub spec fn LateDelay.adds_up(self) -> Bool {
  @causes.sum(share => share.cycles) == @cycles and every share in @causes { share.cycles > 0 }
}

// The culprit and each of the causes had a part in a step of the worst delay.
pub spec fn LateGroup.is_true_to(self, history: [Past]) -> Bool {
  (from, until) = (@worst.requested_at, @worst.requested_at + @worst.cycles)
  (if @culprit is some(culprit) { culprit.had_part(history, from, until) })
    and every share in @worst.causes { share.cause.had_part(history, from, until) }
}

// Every mask that's blamed, as the culprit or as a cause, blocks this priority.
pub spec fn LateGroup.blames_fairly(self, priority: Int) -> Bool {
  (if @culprit is some(culprit) { culprit.is_fair(priority) })
    and every share in @worst.causes { share.cause.is_fair(priority) }
}

pub spec fn LateGroup.can_be_shown(self, line_count: Int) -> Bool {
  (if @culprit is some(culprit) { culprit.is_among(line_count) })
    and every share in @worst.causes { share.cause.is_among(line_count) }
}

type Group {
  culprit: Suspect = 0,
  branches: [Size; 2] = [Size(0); 2],  // Where a search goes next, or 0 if none has gone that way.
  late: Int = 0,
  lost: Int = 0,
  worst: Record = Record { excerpt: ExcerptId(0) },  // It isn't listed, so its excerpt isn't read.
}

pub type Lateness {
  pub readonly deadline: Deadline,
  pub readonly late: Int = 0,
  culprit_count: Size = 0,  // This many groups have been given out, from the first.
  groups: List<Group>,      // The last is the others'.
}
  claim @culprit_count < @groups.size
  claim @late == @groups.sum(group => group.late)
  claim every at, group in @groups {
    group.late >= 0
      and group.lost >= 0
      and (group.late > 0 or (group.lost == 0 and group.worst.cycles() == 0))
      and (group.late == 0 or at <= @culprit_count)
  }

  // A search only goes forward, and no further than the next group to be given out.
  claim every at, group in @groups {
    every branch in group.branches { branch == 0 or at < branch <= @culprit_count }
  }

pub spec fn Lateness.lost(self) -> Int { @groups.sum(group => group.lost) }

// It has counted the late ones among these waits, and each group's worst is one of them.
pub spec fn Lateness.holds(self, waits: [Served]) -> Bool {
  opaque
  @late == waits.count(each => each.cycles > @deadline)
    and @lost() == waits.sum(each => if each.cycles > @deadline { each.wait.lost } else { 0 })
    and every group in @groups {
      if group.late > 0 {
        waits.has(group.worst.served()) and group.worst.cycles() > @deadline
      }
    }
}

// Each group's worst delay agrees with the start of this history.
pub spec fn Lateness.follows(self, line: Line, wiring: Wiring, history: [Past]) -> Bool {
  opaque
  every group in @groups {
    if group.late > 0 { can_be_kept(group.worst, line, wiring, history) }
  }
}

pub spec fn can_be_kept(record: Record, line: Line, wiring: Wiring, history: [Past]) -> Bool {
  line < wiring.priorities.size
    and record.is_served
    and record.is_sound(line, wiring)
    and record.reach() >= wiring.priorities[line]
    and record.history.is_prefix_of(history)
}

pub proof fn Lateness.keeps_following(
  self,
  line: Line,
  wiring: Wiring,
  history: [Past],
  longer: [Past],
) {
  require @follows(line, wiring, history), history.is_prefix_of(longer)
  claim @follows(line, wiring, longer)
}

pub fn Lateness.new(deadline: Deadline, groups_kept: Size) -> Lateness {
  claim result.deadline == deadline and result.holds([]) and result.lost() == 0

  Lateness { deadline, groups: List.filled(groups_kept + 1, Group {}) }
}

// Forgets every late delay, and frees all the groups.
pub fn Lateness.clear(edit self) {
  claim @deadline == old @deadline and @holds([]) and @lost() == 0
  claim every group in @groups { group.late == 0 }

  (@late, @culprit_count) = (0, 0)
  @groups.fill(Group {})
}

// Takes the finished record of a late delay.
pub fn Lateness.add(
  edit self,
  record: Record,
  line: Line,
  wiring: Wiring,
  earlier: ProofOnly<List<Served>>,
) {
  proved require can_be_kept(record, line, wiring, record.history) and record.cycles() > @deadline
  proved require @follows(line, wiring, record.history) and @holds(earlier)
  proved require 0 <= record.lost <= Int.max_value() - @lost()
  claim @follows(line, wiring, record.history) and @holds(earlier + [record.served()])
  claim @deadline == old @deadline and @lost() == (old self).lost() + record.lost

  at = @group_for(suspect(record.culprit(line, wiring)))
  @late += 1
  edit group = @groups[at]
  group.late += 1
  group.lost += record.lost
  if record.cycles() > group.worst.cycles() { group.worst = record }
}

// Finds a culprit's group, or gives it the next one, which is the others' once there's no room.
//
// The groups form a digital search tree, in which each of a culprit's bits in turn picks a branch.
// A Suspect has 38 bits, so a search never passes more groups than that, however many there are.
fn Lateness.group_for(edit self, culprit: Suspect) -> Size {
  claim result <= @culprit_count and @groups.size == (old @groups).size
  claim @lost() == (old self).lost()
  claim every at, group in @groups {
    was = (old @groups)[at]
    group.late == was.late and group.lost == was.lost and identical(group.worst, was.worst)
  }

  var at: Size = 0, bits = culprit
  while at < @culprit_count {
    decreases @culprit_count - at

    if @groups[at].culprit == culprit { return at }
    edit branch = @groups[at].branches[bits % 2]
    if branch == 0 { branch = @culprit_count }
    at = branch
    bits /= 2
  }

  if at < @groups.size - 1 {
    @groups[at].culprit = culprit
    @culprit_count += 1
  }

  at
}

pub fn Lateness.late_groups(
  self,
  line: Line,
  wiring: Wiring,
  history: ProofOnly<List<Past>>,
  waits: ProofOnly<List<Served>>,
) -> List<LateGroup> {
  proved require line < wiring.priorities.size and @follows(line, wiring, history) and @holds(waits)
  claim result.sum(group => group.late) == @late and result.sum(group => group.lost) == @lost()
  claim every group in result {
    group.late > 0 and waits.has(group.worst.served()) and group.worst.cycles > @deadline
  }

  claim every group in result {
    group.worst.adds_up()
      and group.is_true_to(history)
      and group.blames_fairly(wiring.priorities[line])
      and group.can_be_shown(wiring.priorities.size)
  }

  var groups = List<LateGroup>()
  for at, group in @groups[..@culprit_count + 1] {
    invariant groups.sum(each => each.late) == @groups[..at].sum(each => each.late)
    invariant groups.sum(each => each.lost) == @groups[..at].sum(each => each.lost)
    invariant every each in groups {
      each.late > 0 and waits.has(each.worst.served()) and each.worst.cycles > @deadline
    }

    if group.late == 0 { continue }
    groups.push(group.explain(line, wiring, history, has_culprit: at < @culprit_count))
  }

  prove @groups[@culprit_count + 1..].sum(group => group.late) == 0
  prove @groups[@culprit_count + 1..].sum(group => group.lost) == 0
  groups.sorted_by(group => {
    (group.culprit is none, -group.late, -group.worst.cycles, group.worst.requested_at)
  })
}

fn Group.explain(
  self,
  line: Line,
  wiring: Wiring,
  history: ProofOnly<List<Past>>,
  has_culprit: Bool,
) -> LateGroup {
  proved require can_be_kept(@worst, line, wiring, history)
  claim result.late == @late and result.lost == @lost and result.worst.served() == @worst.served()
  claim result.worst.adds_up() and result.is_true_to(history)
  claim result.blames_fairly(wiring.priorities[line])
    and result.can_be_shown(wiring.priorities.size)

  LateGroup {
    culprit: if has_culprit { @worst.culprit(line, wiring) } else { none },
    late: @late,
    lost: @lost,
    worst: LateDelay {
      requested_at: @worst.requested_at,
      cycles: @worst.cycles(),
      lost: @worst.lost,
      causes: @worst.causes(line, wiring),
    },
  }
}

// `soonest` is the shortest delay that the pending request could still have, if there is one.
pub fn Lateness.status(self, soonest: Int?, estimate: Int) -> DeadlineStatus {
  is_overdue = soonest is some(cycles) and cycles > @deadline
  verdict: Verdict = if @late > 0 or is_overdue {
    :missed
  } else if estimate > @deadline {
    :at_risk
  } else {
    :met
  }

  DeadlineStatus { deadline: @deadline, verdict, late: @late, is_overdue }
}
