// Remembers recent offers to the leaderboard, so that a culprit which recurs needn't be offered to
// each rank every time. An offer is forgotten when another hashes to its slot.
import ./ledger { Time }
import ./suspects { Suspect }
import ./wiring { LineCount }

// A culprit and a range of ranks, in one word. The range's ends take 6 bits each.
inline fn key_of(culprit: Suspect, low: LineCount, high: LineCount) -> Int {
  claim low_of(result) == low and high_of(result) == high

  (culprit << 12) + (low << 6) + high
}

spec fn low_of(key: Int) -> Int { key / 64 % 64 }
spec fn high_of(key: Int) -> Int { key % 64 }

// The longest that a culprit is known to have blocked a range of ranks.
type Offer { key: Int = 0, cycles: Int = 0 }

pub type OfferCache { slots: List<Offer> }
  claim @slots.size > 0

// No offer that it has for this rank is longer than this.
pub spec fn OfferCache.are_within(self, rank: Int, cycles: Int) -> Bool {
  every offer in @slots {
    if low_of(offer.key) <= rank < high_of(offer.key) { offer.cycles <= cycles }
  }
}

pub fn OfferCache.new(room: Size) -> OfferCache {
  proved require room > 0

  OfferCache { slots: List.filled(room, Offer {}) }
}

pub fn OfferCache.clear(edit self) { @slots.fill(Offer {}) }

// Returns false if it already has an offer of this culprit to just these ranks that's as long.
pub inline fn OfferCache.add(
  edit self,
  culprit: Suspect,
  cycles: Time,
  low: LineCount,
  high: LineCount,
) -> Bool {
  key = key_of(culprit, low, high)
  hash = u64(key) *% 0x9e37_79b9_7f4a_7c15
  edit slot = @slots[Int(hash.mul_high(u64(@slots.size)))]
  if slot.key == key and slot.cycles >= cycles { return false }
  slot = Offer { key, cycles }
  true
}
