// Keeps each rank's longest blockages, one for each culprit, and says which are too short to
// matter.
import ./delay { Cause }
import ./events { max_lines }
import ./holdings { Holdings, Ranks, only }
import ./ledger { Time }
import ./offer_cache { OfferCache }
import ./suspects { Suspect, cause_of, is_among }
import ./wiring { LineCount, Rank }

pub type BlockageCount = Size where it >= 1

// Going through this many spans for each rank is quicker than keeping an index of them.
const few_kept = 4

pub data Blockage {
  start: Int,
  cycles: Int,
  culprit: Cause,    // The one masked section, handler or step that took the most of them.
  is_ongoing: Bool,  // If it is, `cycles` is its length so far.
}

// A blockage as the leaderboard keeps it. One of 0 cycles stands for none, whatever its culprit.
pub data Span { start: Time = 0, cycles: Time = 0, culprit: Suspect = 0 }

pub type Leaderboard {
  pub readonly line_count: LineCount,
  kept: BlockageCount,
  spans: List<List<Span>>,  // Each rank has `kept`, longest first. Unused ones have 0 cycles.

  // The shortest span among the ranks from this one up, and among those below this one.
  shortest_from: [Int; max_lines + 1] = [0; max_lines + 1],
  shortest_below: [Int; max_lines + 1] = [0; max_lines + 1],

  // `offer` says how these two save work.
  offers: OfferCache,
  holdings: Holdings?,
}
  claim @spans.size == @line_count
  claim every longest in @spans { longest.size == @kept and has_longest_first(longest) }
  claim every longest in @spans {
    every span in longest { is_among(span.culprit, @line_count) }
  }

  // What's cached never rules out a blockage that would be a rank's longest.
  claim every rank, longest in @spans {
    every split in 0..=@line_count {
      longest[0].cycles
        >= if split <= rank { @shortest_from[split] } else { @shortest_below[split] }
    }
  }
  claim every shortest in @shortest_from { shortest >= 0 }
  claim every rank, longest in @spans { @offers.are_within(rank, longest[0].cycles) }
  claim every rank, longest in @spans {
    if @holdings is some(holdings) { holdings.are_within(rank, longest[0].cycles) }
  }

spec fn has_longest_first(spans: [Span]) -> Bool {
  every span in spans { span.cycles <= spans[0].cycles }
}

// A rank's spans are those from `before`, and perhaps this one, and the longest is still first.
spec fn has_taken(longest: [Span], before: [Span], span: Span, is_offered: Bool) -> Bool {
  longest.size == before.size > 0
    and has_longest_first(longest)
    and longest[0].cycles == max(before[0].cycles, if is_offered { span.cycles } else { 0 })
    and every kept in longest { kept == span or before.has(kept) }
}

// No holding of this rank's is longer than the first of its spans.
spec fn is_within(holdings: Holdings?, rank: Int, longest: [Span]) -> Bool {
  longest.size > 0 and if holdings is some(index) { index.are_within(rank, longest[0].cycles) }
}

// The longest blockage that this rank has been offered.
pub spec fn Leaderboard.record(self, rank: Int) -> Int {
  if 0 <= rank < @spans.size { @spans[rank][0].cycles } else { 0 }
}

pub fn Leaderboard.new(line_count: LineCount, kept: BlockageCount) -> Leaderboard {
  claim result.line_count == line_count
  claim every rank in 0..line_count { result.record(rank) == 0 }

  var board = Leaderboard {
    line_count,
    kept,
    spans: List.filled(line_count, List.filled(kept, Span {})),

    // Up to `kept` culprits can recur for a rank without being too short.
    offers: OfferCache(max_lines * kept),
    holdings: if kept > few_kept { Holdings(line_count * kept) } else { none },
  }

  board.find_shortest()
  board
}

// Forgets every blockage that it has been offered.
pub fn Leaderboard.clear(edit self) {
  claim every rank in 0..@line_count { @record(rank) == 0 }

  @shortest_from.fill(0)
  @shortest_below.fill(0)
  for edit longest in @spans { longest.fill(Span {}) }
  @offers.clear()
  if edit @holdings is some(holdings) { holdings.clear() }
  @find_shortest()
}

// A blockage has to be longer than this to be kept for any rank from this one up.
pub fn Leaderboard.to_beat_from(self, low: LineCount) -> Int { @shortest_from[low] }

// The same, for any rank below this one.
pub fn Leaderboard.to_beat_below(self, high: LineCount) -> Int { @shortest_below[high] }

// Takes a blockage of the ranks in `low..high`, which began after all their others. Nearly every
// blockage changes nothing, and three shortcuts find that out, from the cheapest:
//
// 1. It's too short for any of these ranks to keep.
// 2. The cache has seen these ranks offered one as long from its culprit.
// 3. The holdings say which ranks keep one as long from its culprit, and those aren't searched.
//    That limits the work where the cache misses. With only a few kept there are no holdings.
pub inline fn Leaderboard.offer(edit self, low: LineCount, high: LineCount, span: Span) {
  proved require high <= @line_count and is_among(span.culprit, @line_count)
  claim every rank in 0..@line_count {
    @record(rank) == max((old self).record(rank), if low <= rank < high { span.cycles } else { 0 })
  }

  if span.cycles <= @to_beat_from(low) or span.cycles <= @to_beat_below(high) { return }
  if not @offers.add(span.culprit, span.cycles, low, high) { return }
  if keep_for_each(edit @spans, edit @holdings, low, high, span) { @find_shortest() }
}

// Offers a span to each rank in `low..high` that doesn't hold one as good, and keeps any holdings
// up to date. It returns whether any rank kept it.
fn keep_for_each(
  edit spans: [List<Span>],
  edit holdings: Holdings?,
  low: LineCount,
  high: LineCount,
  span: Span,
) -> Bool {
  require high <= spans.size  // Testing this once spares the loop a test for each rank.
  proved require spans.size <= max_lines
  proved require every rank, longest in spans {
    longest.size > 0 and has_longest_first(longest) and is_within(holdings, rank, longest)
  }

  claim every rank, longest in spans {
    has_taken(longest, (old spans)[rank], span, is_offered: low <= rank < high)
      and is_within(holdings, rank, longest)
  }

  holders: Ranks = holdings?.holders_of(span.culprit, span.cycles) else 0
  var keepers: Ranks = 0
  for rank in low..high {
    invariant every each, longest in spans {
      has_taken(longest, (old spans)[each], span, is_offered: low <= each < rank)
        and is_within(holdings, each, longest)
        and (span.cycles <= longest[0].cycles or not has_bit(holders | keepers, each))
    }

    if (holders & only(rank)) != 0 { continue }
    dropped = keep(edit spans[rank], span) else continue
    keepers |= only(rank)
    if edit holdings is some(index) { index.remove(dropped.culprit, dropped.cycles, rank) }
  }

  if keepers == 0 { return false }
  if edit holdings is some(index) { index.add(span.culprit, span.cycles, keepers) }
  true
}

// Keeps a span if it beats its culprit's longest, or else the shortest of those that are kept.
// It returns the one that was dropped for it, which may be an unused one.
fn keep(edit longest: [Span], span: Span) -> Span? {
  proved require longest.size > 0 and has_longest_first(longest)
  claim every kept in longest { kept == span or (old longest).has(kept) }
  claim has_longest_first(longest)
    and longest[0].cycles == max((old longest)[0].cycles, span.cycles)

  last = longest.size - 1
  if span.cycles <= longest[last].cycles { return none }

  // The search ends at the first unused span, since there may be very many.
  var at = longest[..last].find_where(other => other.culprit == span.culprit or other.cycles == 0)
    else last
  dropped = longest[at]
  if span.cycles <= dropped.cycles { return none }
  while at > 0 and longest[at - 1].cycles < span.cycles {
    longest[at] = longest[at - 1]
    at -= 1
  }

  longest[at] = span
  dropped
}

fn Leaderboard.find_shortest(edit self) {
  @shortest_below[0] = Int.max_value()
  for rank in 0..@line_count {
    invariant every high in 0..=rank {
      every done in 0..high { @shortest_below[high] <= @spans[done][0].cycles }
    }

    shortest = @spans[rank][@kept - 1].cycles
    @shortest_from[rank] = shortest
    @shortest_below[rank + 1] = min(@shortest_below[rank], shortest)
  }

  @shortest_from[@line_count] = Int.max_value()
  for rank in reverse 0..@line_count {
    invariant every shortest in @shortest_from { shortest >= 0 }
    invariant every left in 0..rank { @shortest_from[left] <= @spans[left][0].cycles }
    invariant every low in rank..=@line_count {
      every done in low..@line_count { @shortest_from[low] <= @spans[done][0].cycles }
    }

    @shortest_from[rank] = min(@shortest_from[rank], @shortest_from[rank + 1])
  }
}

// A rank's longest blockages, counting one more that hasn't been offered yet.
pub fn Leaderboard.longest(self, rank: Rank, latest: Span, is_ongoing: Bool) -> List<Blockage> {
  proved require rank < @line_count and is_among(latest.culprit, @line_count)
  claim (result.first()?.cycles else 0) == max(@record(rank), latest.cycles)
  claim every blockage in result {
    0 < blockage.cycles <= events.last_cycle and blockage.culprit.is_among(@line_count)
  }

  var spans = copy @spans[rank]
  _ = keep(edit spans, latest)
  spans.filter(span => span.cycles > 0).map(span => Blockage {
    start: span.start,
    cycles: span.cycles,
    culprit: cause_of(span.culprit),
    is_ongoing: is_ongoing and span == latest,
  })
}
