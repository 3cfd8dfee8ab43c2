test "a cause survives being packed" (cause: Cause) { expect cause_of(suspect(cause)) == cause }

test "a culprit that was offered to some ranks is still new to the others" {
  var board = Leaderboard(3, 1)
  board.offer(0, 2, Entry { start: 0, cycles: 9, culprit: 7 })
  board.offer(1, 3, Entry { start: 9, cycles: 5, culprit: 7 })
  expect [0, 1, 2].map(rank => board.longest(rank, Entry {}, false)[0].cycles) == [9, 9, 5]
  expect board.to_beat_from(0) == 5 and board.to_beat_below(2) == 9
}
