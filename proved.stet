// Has `stet prove` show that the package can't panic or hang, which would end a run with no report,
// and that starting afresh leaves the simulation alone.
//
// These lines aren't in latency.stet, since every program that imports it would then have to find
// the proofs again, and couldn't be released if it missed one.
must only panic explicitly
must terminate

import ./latency { Event, Investigator }

// Whatever events follow a fresh start, the same ones are accepted as would have been without it,
// and they lead to the same clock and the same line being due.
pub fn carries_on_the_same(take run: Investigator, later: [Event]) -> Bool {
  claim result

  var plain = copy run, fresh = run
  fresh.start_afresh()
  for event in later {
    // Only the controller decides what's accepted, and no finding ever changes it.
    invariant fresh.is_in_step_with(plain)

    if not agree_on(event, edit fresh, edit plain) { return false }
  }

  fresh.now() == plain.now() and fresh.due() == plain.due()
}

fn agree_on(event: Event, edit fresh: Investigator, edit plain: Investigator) -> Bool {
  proved require fresh.is_in_step_with(plain)
  claim result and fresh.is_in_step_with(plain)

  accepts(edit fresh, event) == accepts(edit plain, event)
}

fn accepts(edit run: Investigator, event: Event) -> Bool {
  run.observe(event) catch _ { return false }
  true
}
