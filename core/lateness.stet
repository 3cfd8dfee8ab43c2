// Counts the delays that missed one interrupt's deadline.

// The most cycles that a delay may take without being late.
pub type Deadline = Int where it >= 1

pub type Verdict = met | at_risk | missed

pub Verdict is Shown {
  fn text(self) -> Text {
    match self {
      :met => "met"
      :at_risk => "at risk"
      :missed => "missed"
    }
  }
}

pub data DeadlineStatus {
  deadline: Deadline,
  verdict: Verdict,
  late: Int,         // The served delays that were longer than the deadline.
  is_overdue: Bool,  // A pending request would be late even if it were accepted now.
}

pub type Lateness { pub readonly deadline: Deadline, pub readonly late: Int = 0 }

pub fn Lateness.new(deadline: Deadline) -> Lateness { Lateness { deadline } }

pub fn Lateness.add(edit self) { @late += 1 }

// `soonest` is the shortest delay that the pending request could still have, if there is one.
pub fn Lateness.status(self, soonest: Int?, estimate: Int) -> DeadlineStatus {
  is_overdue = soonest is some(cycles) and cycles > @deadline
  verdict: Verdict = if @late > 0 or is_overdue {
    :missed
  } else if estimate > @deadline {
    :at_risk
  } else {
    :met
  }

  DeadlineStatus { deadline: @deadline, verdict, late: @late, is_overdue }
}
