import ./events { Address }

type FewLines = Int where 0 <= it < 3
type Action = toggle(FewLines, use_spare: Bool, is_kept: Bool) | add(count: u8)

// Returns the steps that an excerpt kept, and how many more followed them.
fn Journal.read(self, id: ExcerptId) -> (List<Move>, Int) {
  count = min(@step_count(id), @steps_kept)
  var moves = List<Move>(), page = OpenPage()
  for index in 0..count { moves.push(@step(id, index, edit page)) }
  (moves, @step_count(id) - count)
}

test "an excerpt keeps its steps while others come and go" (size: u8, actions: List<Action>) {
  steps_kept = 13 * Int(size)
  var journal = Journal(6, steps_kept), plain = Map<Size, List<Move>>()
  var recording = Map<Line, Size>(), serial = 0
  for action in actions.repeat(3) {
    match action {
      :toggle(line, use_spare, is_kept) => match recording.swap_remove(line) {
        none => {
          id = 2 * line + Int(use_spare)
          journal.begin(line, ExcerptId(id))
          recording[line] = id
          plain[id] = []
        }
        some(_) if is_kept => journal.keep(line)
        some(id) => {
          journal.discard(line)
          _ = plain.swap_remove(id)
        }
      }
      :add(count) => for _ in 0..5 * Int(count) {
        serial += 1
        journal.add(:instruction(0, serial))
        for _, id in recording { plain.get_or_insert(id, []).push(:instruction(0, serial)) }
      }
    }
  }

  for id, steps in plain {
    (kept, more) = journal.read(ExcerptId(id))
    expect kept == steps.first_items(steps_kept) and kept.size + more == steps.size
  }
}

// Steps that pack as badly as any can.
fn far_and_slow(count: Size, line: Line) -> List<Move> {
  List.filled_by(count, at => :leave(Address((at % 2) << 31), events.last_cycle - line, line))
}

test "there's still room when every excerpt is full of the largest steps" {
  var journal = Journal(2, ring_size)
  for line in [0, 1, 0, 1, 0] {
    journal.begin(line, ExcerptId(line))
    for move in far_and_slow(3 * ring_size + 2, line) { journal.add(move) }
    journal.keep(line)
  }

  expect journal.read(ExcerptId(1)) == (far_and_slow(ring_size, 1), 2 * ring_size + 2)
}

test "a short wait that's kept outlives the ring" {
  var journal = Journal(2, 10)
  journal.begin(0, ExcerptId(0))
  journal.add(:entry(3))
  journal.keep(0)
  for _ in 0..2 * ring_size {
    journal.begin(1, ExcerptId(1))
    journal.add(:instruction(4, 1))
    journal.discard(1)
  }

  expect journal.read(ExcerptId(0)) == ([:entry(3)], 0)
}
