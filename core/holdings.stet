// An index of the leaderboard by culprit. It says which ranks already keep a blockage that's as
// long, without going through what each of them keeps.
//
// It's sorted and not hashed, so no choice of addresses can make a search slow.
import ./ledger { Time }
import ./suspects { Suspect }
import ./wiring { Rank }

// A bit for each rank.
pub type Ranks = u64

pub inline fn only(rank: Rank) -> Ranks { Ranks(1) << rank }

// The ranks that keep a blockage of this culprit with this many cycles. A rank keeps one for each
// culprit, so no culprit has more holdings than there are ranks.
type Holding { culprit: Suspect = 0, cycles: Time = 0, ranks: Ranks = 0 }

pub type Holdings {
  count: Size = 0,
  holdings: List<Holding>,  // The first `count` are in use, in order of culprit and then of cycles.
}
  claim @count <= @holdings.size
  claim every at in 0..@count {
    every earlier in 0..at {
      not @holdings[at].goes_before(@holdings[earlier].culprit, @holdings[earlier].cycles)
    }
  }

// None of this rank's holdings is longer than this.
pub spec fn Holdings.are_within(self, rank: Int, cycles: Int) -> Bool {
  every at in 0..@count {
    if has_bit(@holdings[at].ranks, rank) { @holdings[at].cycles <= cycles }
  }
}

// It needs room for as many blockages as the leaderboard can keep.
pub fn Holdings.new(room: Size) -> Holdings { Holdings { holdings: List.filled(room, Holding {}) } }

pub fn Holdings.clear(edit self) { @count = 0 }

// The ranks that keep a blockage of this culprit that's at least as long.
pub fn Holdings.holders_of(self, culprit: Suspect, cycles: Time) -> Ranks {
  claim every rank: Rank {
    if has_bit(result, rank) { not @are_within(rank, cycles - 1) }
  }

  var ranks: Ranks = 0
  for holding in @holdings[@place_of(culprit, cycles)..@count] {
    if holding.culprit != culprit { break }
    ranks |= holding.ranks
  }

  ranks
}

// Each holding stands for a kept blockage, so there's room once the dropped ones are removed.
// That's only tested, but a holding that was left out would cost time and change no answer.
pub fn Holdings.add(edit self, culprit: Suspect, cycles: Time, ranks: Ranks) {
  claim every rank: Rank {
    every limit: Int {
      if (old self).are_within(rank, limit) and (cycles <= limit or not has_bit(ranks, rank)) {
        @are_within(rank, limit)
      }
    }
  }

  at = @place_of(culprit, cycles)
  if @is_at(at, culprit, cycles) {
    @holdings[at].ranks |= ranks
  } else if @count < @holdings.size {
    @holdings.copy_items(at, at + 1, @count - at)
    @holdings[at] = Holding { culprit, cycles, ranks }
    @count += 1
  }
}

pub fn Holdings.remove(edit self, culprit: Suspect, cycles: Time, rank: Rank) {
  claim every each: Rank {
    every limit: Int {
      if (old self).are_within(each, limit) { @are_within(each, limit) }
    }
  }

  at = @place_of(culprit, cycles)
  if not @is_at(at, culprit, cycles) { return }
  @holdings[at].ranks &= ~only(rank)
  if @holdings[at].ranks == 0 {
    @count -= 1
    @holdings.copy_items(at + 1, at, @count - at)
  }
}

// Where this holding is, or would go.
inline fn Holdings.place_of(self, culprit: Suspect, cycles: Time) -> Size {
  @holdings[..@count].partition_point(holding => holding.goes_before(culprit, cycles))
}

inline fn Holding.goes_before(self, culprit: Suspect, cycles: Time) -> Bool {
  @culprit < culprit or (@culprit == culprit and @cycles < cycles)
}

inline fn Holdings.is_at(self, at: Size, culprit: Suspect, cycles: Time) -> Bool {
  at < @count and @holdings[at].culprit == culprit and @holdings[at].cycles == cycles
}
