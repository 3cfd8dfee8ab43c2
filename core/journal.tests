import ./events { Address }

type FewLines = Int where 0 <= it < 3
type Action = toggle(FewLines, use_spare: Bool, is_kept: Bool) | add(count: u8)

// Returns the steps that an excerpt kept, and how many it left out.
fn Journal.read(self, id: ExcerptId) -> (List<Move>, Int) {
  count = @step_count(id)
  var moves = List<Move>(), page = OpenPage()
  for index in 0..count {
    if index < @steps_kept or index >= count - tail_size(@steps_kept) {
      moves.push(@step(id, index, edit page))
    }
  }

  (moves, count - moves.size)
}

test "an excerpt keeps its steps while others come and go" (size: u8, actions: List<Action>) {
  steps_kept = 13 * Int(size)
  var journal = Journal(6, steps_kept), plain = Map<Size, List<Move>>()
  var recording = Map<Line, Size>(), serial = 0
  for action in actions.repeat(3) {
    match action {
      :toggle(line, use_spare, is_kept) => match recording.swap_remove(line) {
        none => {
          id = 2 * line + Int(use_spare)
          journal.begin(line, ExcerptId(id))
          recording[line] = id
          plain[id] = []
        }
        some(_) if is_kept => journal.keep(line)
        some(id) => {
          journal.discard(line)
          _ = plain.swap_remove(id)
        }
      }
      :add(count) => for _ in 0..5 * Int(count) {
        serial += 1
        journal.add(:instruction(0, serial))
        for _, id in recording { plain.get_or_insert(id, []).push(:instruction(0, serial)) }
      }
    }
  }

  for id, steps in plain {
    (kept, more) = journal.read(ExcerptId(id))
    head = steps.first_items(steps_kept)
    expect kept == head + steps[head.size..].last_items(min(steps_kept, 1024))
    expect kept.size + more == steps.size
  }
}

// Steps that pack as badly as any can.
fn far_and_slow(count: Size, line: Line) -> List<Move> {
  List.filled_by(count, at => :leave(Address((at % 2) << 31), events.last_cycle - line, line))
}

test "there's still room when every excerpt is full of the largest steps" {
  var journal = Journal(2, ring_size)
  for line in [0, 1, 0, 1, 0] {
    journal.begin(line, ExcerptId(line))
    for move in far_and_slow(3 * ring_size + 2, line) { journal.add(move) }
    journal.keep(line)
  }

  expect journal.read(ExcerptId(1))
    == (far_and_slow(ring_size + max_tail, 1), 2 * ring_size + 2 - max_tail)
}

fn numbered(count: Size) -> List<Move> { List.filled_by(count, at => :instruction(Address(at), 1)) }

fn Journal.record(edit self, line: Line, count: Size) {
  @begin(line, ExcerptId(line))
  for move in numbered(count) { @add(move) }
}

test "both ends outlive the ring, wherever they fall in their pages" {
  steps_kept = each(1, 256, 257, 1023, 1024, 1025)
  left_out = each(0, 1, 255, ring_size)
  steps = numbered(steps_kept + left_out + min(steps_kept, 1024))
  expected = (steps[..steps_kept] + steps[steps_kept + left_out..], left_out)

  var journal = Journal(2, steps_kept)
  journal.record(1, each(0, 1, 255))
  journal.discard(1)
  journal.record(0, steps.size)
  expect journal.read(ExcerptId(0)) == expected
  journal.keep(0)
  journal.record(1, 2 * ring_size)
  expect journal.read(ExcerptId(0)) == expected
}

test "a short wait that's kept outlives the ring" {
  var journal = Journal(2, 10)
  journal.begin(0, ExcerptId(0))
  journal.add(:entry(3))
  journal.keep(0)
  for _ in 0..2 * ring_size {
    journal.begin(1, ExcerptId(1))
    journal.add(:instruction(4, 1))
    journal.discard(1)
  }

  expect journal.read(ExcerptId(0)) == ([:entry(3)], 0)
}
