// A blockage that's in progress, and what's most to blame for it so far.
import ./events { Address }
import ./leaderboard { Span }
import ./ledger { Time }
import ./suspects { Suspect, suspect }
import ./wiring { LineCount }

// The cycles of a stretch that one suspect has taken.
pub data Blame { cause: Suspect, cycles: Int }

// Every Suspect names something, so it's the 0 cycles that say there's no culprit. This cause is
// never shown, since anything that makes the stretch longer outweighs it.
pub const no_culprit = Blame { cause: suspect(:instruction(0)), cycles: 0 }

pub inline fn blame_instruction(address: Address, cycles: Time) -> Blame {
  Blame { cause: suspect(:instruction(address)), cycles }
}

// In a chain, it's shared by the ranks from its own index up to `high`, where the next one is.
pub data Stretch { high: LineCount = 0, start: Time = 0, culprit: Blame = no_culprit }

// Makes this the culprit, if it has taken more of the stretch than anything else.
pub inline fn Stretch.weigh(edit self, blame: Blame) {
  if blame.cycles > @culprit.cycles { @culprit = blame }
}

// It's as it was, except that this cause may have become its culprit.
pub spec fn Stretch.has_weighed(self, before: Stretch, cause: Suspect) -> Bool {
  @high == before.high
    and @start == before.start
    and (@culprit.cause == before.culprit.cause or @culprit.cause == cause)
}

pub fn Stretch.until(self, now: Time) -> Span {
  proved require @start <= now

  Span { start: @start, cycles: now - @start, culprit: @culprit.cause }
}
