fn packed_moves(moves: [Move]) -> List<u8> {
  var bytes = List.filled(moves.size * max_step_size, u8(0))
  size = pack(moves.map(move => move.slot()), edit bytes)
  bytes.truncate(size)
  bytes
}

fn unpacked(bytes: [u8], count: Size) -> List<Move> {
  var slots = List.filled(count, Slot {})
  unpack(bytes, edit slots)
  slots.map(slot => slot.move())
}

test "steps survive being packed" (moves: List<Move>) {
  expect unpacked(packed_moves(moves), moves.size) == moves
}

test "the farthest and slowest step fits" {
  moves: List<Move> = [:leave(1 << 31, events.last_cycle, max_lines - 1)]
  expect packed_moves(moves).size == max_step_size and unpacked(packed_moves(moves), 1) == moves
}

test "a run of quick instructions takes a byte for each" {
  expect packed_moves([:instruction(4, 1), :instruction(8, 5), :instruction(0, 2)]).size == 3
}

test "bytes that are cut short or out of range are refused" {
  expect unpacked([], 1) fails Malformed {}
  expect unpacked([0xff, 0xff, 0xff, 0xff, 0xff, 0x7f], 1) fails Malformed {}
}
