import random

test "a culprit that was offered to some ranks is still new to the others" {
  var board = Leaderboard(3, 1)
  board.offer(0, 2, Entry { start: 0, cycles: 9, culprit: 7 })
  board.offer(1, 3, Entry { start: 9, cycles: 5, culprit: 7 })
  expect [0, 1, 2].map(rank => board.longest(rank, Entry {}, false)[0].cycles) == [9, 9, 5]
  expect board.to_beat_from(0) == 5 and board.to_beat_below(2) == 9
}

// Every culprit's longest among these, from the longest. The earlier one wins a tie.
fn plainly_longest(offered: [Entry]) -> List<Entry> {
  sorted = offered.sorted_by(entry => -entry.cycles)
  sorted.group_by(entry => entry.culprit).map((_, group) => group[0])
}

// The holdings have to leave out nothing that's kept, or else a step could be slow. A holding
// that's left behind would use up their room.
fn Leaderboard.expect_holdings(self, culprit: Suspect, cycles: Time) {
  holdings = @holdings else panic("it keeps more than a few")
  var holders: Ranks = 0
  for rank, longest in @entries {
    if longest.any(kept => kept.culprit == culprit and kept.cycles >= cycles) {
      holders |= only(rank)
    }
  }

  expect holdings.holders_of(culprit, cycles) == holders
}

test "the longest are kept and indexed, as culprits come and go on any ranks" (seed: u64) {
  var rng = random.new(seed)
  (line_count, kept) = ([1, 3, max_lines][rng.below(3)], few_kept + 1 + rng.below(3))
  var board = Leaderboard(line_count, kept), offered = List.filled(line_count, List<Entry>())
  for start in 0..200 {
    if rng.chance(0.01) {
      board.clear()
      for edit entries in offered { entries.clear() }
    }

    low = rng.below(line_count)
    high = rng.between(low + 1, line_count)
    entry = Entry { start, cycles: 1 + rng.below(3 + start / 4), culprit: rng.below(20) }
    board.offer(low, high, entry)
    for rank in low..high { offered[rank].push(entry) }
    board.expect_holdings(entry.culprit, entry.cycles)
    board.expect_holdings(rng.below(20), 1)
  }

  for rank, longest in board.entries {
    expect longest.filter(entry => entry.cycles > 0)
      == plainly_longest(offered[rank]).first_items(kept)
  }
}
