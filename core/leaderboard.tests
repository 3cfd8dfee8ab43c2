import random

test "a culprit that was offered to some ranks is still new to the others" {
  var board = Leaderboard(3, 1)
  board.offer(0, 2, Span { start: 0, cycles: 9, culprit: 7 })
  board.offer(1, 3, Span { start: 9, cycles: 5, culprit: 7 })
  expect [0, 1, 2].map(rank => board.longest(rank, Span {}, false)[0].cycles) == [9, 9, 5]
  expect board.to_beat_from(0) == 5 and board.to_beat_below(2) == 9
}

// Every culprit's longest among these, from the longest. The earlier one wins a tie.
fn plainly_longest(offered: [Span]) -> List<Span> {
  sorted = offered.sorted_by(span => -span.cycles)
  sorted.group_by(span => span.culprit).map((_, group) => group[0])
}

// The holdings have to leave out nothing that's kept, or else a step could be slow. A holding
// that's left behind would use up their room.
fn Leaderboard.expect_holdings(self, culprit: Suspect, cycles: Time) {
  holdings = @holdings else panic("it keeps more than a few")
  var holders: Ranks = 0
  for rank, longest in @spans {
    if longest.any(kept => kept.culprit == culprit and kept.cycles >= cycles) {
      holders |= only(rank)
    }
  }

  expect holdings.holders_of(culprit, cycles) == holders
}

test "the longest are kept and indexed, as culprits come and go on any ranks" (seed: u64) {
  var rng = random.new(seed)
  (line_count, kept) = ([1, 3, max_lines][rng.below(3)], few_kept + 1 + rng.below(3))
  var board = Leaderboard(line_count, kept), offered = List.filled(line_count, List<Span>())
  for start in 0..200 {
    if rng.chance(0.01) {
      board.clear()
      for edit spans in offered { spans.clear() }
    }

    low = rng.below(line_count)
    high = rng.between(low + 1, line_count)
    span = Span { start, cycles: 1 + rng.below(3 + start / 4), culprit: rng.below(20) }
    board.offer(low, high, span)
    for rank in low..high { offered[rank].push(span) }
    board.expect_holdings(span.culprit, span.cycles)
    board.expect_holdings(rng.below(20), 1)
  }

  for rank, longest in board.spans {
    expect longest.filter(span => span.cycles > 0)
      == plainly_longest(offered[rank]).first_items(kept)
  }
}
