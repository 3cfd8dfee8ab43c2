// What claims say about requests and their waits. None of this is built.
import ./events { last_cycle }

// A request, and the number of later ones that merged into it.
pub spec data Wait { requested_at: Int, lost: Int }

// A wait that has ended, with the entry to its handler.
pub spec data Served { wait: Wait, cycles: Int }

// What's pending on a line once it has had another request.
pub spec fn with_request(pending: Wait?, at: Int) -> Wait {
  match pending {
    none => Wait { requested_at: at, lost: 0 }
    some(wait) => Wait { requested_at: min(wait.requested_at, at), lost: wait.lost + 1 }
  }
}

// If the waits were sorted from the longest, this place would have one of this many cycles.
// Past the last of them, that's 0.
pub spec fn is_in_place(cycles: Int, place: Int, waits: [Served]) -> Bool {
  every limit in 0..=last_cycle {
    (cycles > limit) == (place < waits.count(each => each.cycles > limit))
  }
}
