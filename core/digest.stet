// A delay as a report shows it. The rows of each activity are added up, so that loops stay short.
import ./delay { Activity, Share, total }
import ./ledger { Time }

pub data Digest {
  requested_at: Int,
  cycles: Int,
  lost: Int,
  causes: List<Share>,
  tallies: Map<Activity, Tally>,  // These are in the order that they first ran.
}

// `first_at` counts from the request.
pub data Tally { first_at: Time, runs: Time = 0, cycles: Time = 0 }

pub spec fn Digest.adds_up(self) -> Bool {
  total(@causes) == @cycles and @tallies.values().sum(tally => tally.cycles) == @cycles
}

pub spec fn Digest.blames_fairly(self, priority: Int) -> Bool {
  (every share in @causes { share.cause.is_fair(priority) })
    and every activity, _ in @tallies { activity.is_fair(priority) }
}

pub spec fn Digest.can_be_shown(self, line_count: Int) -> Bool {
  (every share in @causes { share.cause.is_among(line_count) })
    and every activity, _ in @tallies { activity.is_among(line_count) }
}
