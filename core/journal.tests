type FewLines = Int where 0 <= it < 3
type Action = toggle(FewLines, use_spare: Bool) | add(count: u8)

test "an excerpt keeps its steps while others come and go" (steps_kept: u8, actions: List<Action>) {
  var journal = Journal(6, steps_kept), plain = List.filled(6, List<Step>())
  var recording = Map<Line, Size>(), serial = 0
  for action in actions.repeat(3) {
    match action {
      :toggle(line, use_spare) => if recording.swap_remove(line) is none {
        id = 2 * line + Int(use_spare)
        journal.begin(line, ExcerptId(id))
        recording[line] = id
        plain[id].clear()
      } else {
        journal.end(line)
      }
      :add(count) => for _ in 0..count {
        serial += 1
        journal.add(Step { cycles: serial })
        for _, id in recording { plain[id].push(Step { cycles: serial }) }
      }
    }
  }

  for id, steps in plain {
    (kept, more) = journal.read(ExcerptId(id))
    expect kept == steps.first_items(steps_kept) and kept.size + more == steps.size
  }
}

test "there's still a page to write to when every excerpt is full" {
  var journal = Journal(2, page_size)
  for line in [0, 1, 0] {
    journal.begin(line, ExcerptId(line))
    for _ in 0..10 * page_size { journal.add(Step { cycles: line + 1 }) }
    journal.end(line)
  }

  expect journal.read(ExcerptId(1)) == (List.filled(page_size, Step { cycles: 2 }), 9 * page_size)
}
