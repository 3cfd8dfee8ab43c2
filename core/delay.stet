// A delay, as a caller is given it: what caused it, and the steps that ran in it. record.stet works
// these out, and proofs/delay.stet has the words that claims use about them.
part proofs/delay

import ./controller { Mask }
import ./events { Address, Line }

// What kept an interrupt waiting.
pub type Cause =
  // A handler of the same or a higher priority, including its entry.
  | handler(Line)
  // Less urgent code that ran under this mask, which is the outermost one that blocked it.
  | mask(Mask)
  // An instruction that had begun, and had to finish.
  | instruction(Address)
  // The entry to its own handler, or one to a less urgent handler that had begun.
  | entry(Line)

pub data Share { cause: Cause, cycles: Int }

pub type Activity =
  | instruction(Address, Cause)
  | entry(Line, Cause)
  // This many steps, which came between the two ends that are listed.
  | unlisted(steps: Int)

// A step of a delay. The first only counts the cycles that came after the request.
pub data Row { start: Int, cycles: Int, activity: Activity }

pub data Delay {
  line: Line,
  requested_at: Int,
  cycles: Int,
  lost: Int,            // The later requests that merged into this one.
  causes: List<Share>,  // The largest comes first, and they add up to `cycles`.
  listing: List<Row>,   // These are in the order that they ran, and also add up to `cycles`.
}
