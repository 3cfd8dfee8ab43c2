// Which culprit a late delay has, and how the delays are grouped.
import latency { Address, Cause, Investigator, LateDelay, LateGroup, Mask, Options, Share }
import ./figures { blockages, groups }
import ./hoist {
  four_culprits, go_on, masked, motor, overdue, section_mask, sensor, serve_sensor, slow, timer,
  two_culprits, with_deadline,
}

// A delay that was all one cause's doing, apart from the entry.
fn delay(cycles: Int, from: Int, cause: Cause, lost: Int = 0) -> LateDelay {
  causes = [Share { cause, cycles: cycles - 12 }, Share { cause: :entry(sensor), cycles: 12 }]
  LateDelay { requested_at: from, cycles, lost, causes }
}

test "a delay only joins a group if it's late" {
  var on_time = with_deadline(100), late = with_deadline(99)
  masked(edit on_time, 87)
  masked(edit late, 87)
  expect groups(on_time) == [] and groups(late) == [(section_mask, 1, 100, 1)]
}

test "the commonest culprit comes first, and the earlier of its equal delays is its worst" {
  run = two_culprits(each(Options {}, Options { delays_kept: 0, steps_listed: 0 }))
  expect run.deadline_status(sensor)?.late == 5 and run.totals(sensor).latencies.count == 6
  expect run.late_groups(sensor) == [
    LateGroup {
      culprit: :handler(motor),
      late: 3,
      lost: 0,
      worst: delay(184, 668, :handler(motor)),
    },
    LateGroup { culprit: section_mask, late: 2, lost: 0, worst: delay(513, 1, section_mask) },
  ]

  expect run.late_groups(motor) == []
}

test "an overdue request joins a group once it's served, with the requests lost in it" {
  var run = overdue()
  expect run.late_groups(sensor) == []
  go_on(edit run, [:unmask(0x18, 1), :enter(sensor)])
  expect run.late_groups(sensor) == [
    LateGroup {
      culprit: section_mask,
      late: 1,
      lost: 1,
      worst: delay(102, 10, section_mask, lost: 1),
    },
  ]
}

// The timer's handler and then the motor's take 52 cycles each, and the mask one more than this.
fn masked_and_outranked(cycles: Int) -> LateGroup {
  var run = with_deadline(100)
  go_on(edit run, [:mask(0x10, 1, level: 7), :request(sensor, 1), :execute(0x14, cycles)])
  go_on(edit run, [:request(timer, run.now()), :request(motor, run.now())])
  go_on(edit run, [:enter(timer), :execute(0x90, 30), :leave(0x94, 10)])
  go_on(edit run, [:enter(motor), :execute(0x80, 30), :leave(0x84, 10)])
  go_on(edit run, [:unmask(0x18, 1), :enter(sensor)])
  run.late_groups(sensor)[0]
}

test "in a tie, the culprit is the mask, or else the handler on the lowest line" {
  expect masked_and_outranked(51).worst.causes.map(share => share.cycles) == [52, 52, 52, 12]
  expect masked_and_outranked(51).culprit == section_mask
  expect masked_and_outranked(50).culprit == Cause.handler(motor)
}

test "an instruction is only the culprit if it took longer than any handler" {
  cycles = each(52, 53)
  var run = with_deadline(100)
  go_on(edit run, [:execute(0x20, cycles), :request(sensor, 0), :request(motor, 1)])
  go_on(edit run, [:enter(motor), :execute(0x80, 30), :leave(0x84, 10), :enter(sensor)])
  culprit: Cause = if cycles == 52 { :handler(motor) } else { :instruction(0x20) }
  expect groups(run) == [(culprit, 1, cycles + 64, 0)]
}

test "a handler's own entry is only the culprit if there's no other cause" {
  var run = with_deadline(11)
  run.observe(:request(sensor, 0))
  serve_sensor(edit run)
  slow(edit run, 0x20, 3)
  expect groups(run) == [(:instruction(0x20), 1, 15, 22), (:entry(sensor), 1, 12, 0)]
}

test "masks at one address are different culprits if their levels differ" {
  var run = with_deadline(100)
  masked(edit run, 200)
  go_on(edit run, [:mask(0x10, 1, level: 8), :request(sensor, 225), :execute(0x14, 150)])
  go_on(edit run, [:unmask(0x18, 1), :enter(sensor)])
  higher = Cause.mask(Mask { address: 0x10, level: 8 })
  expect blockages(run)[..2] == [(202, 0, section_mask), (152, 224, higher)]
  expect groups(run) == [(section_mask, 1, 213, 1), (higher, 1, 163, 225)]
}

test "the first culprits keep their groups, and the others share one that comes last" {
  run = four_culprits(Options { groups_kept: 2 })
  expect groups(run)
    == [(:instruction(0x20), 2, 112, 0), (:instruction(0x24), 1, 122, 122), (none, 3, 913, 255)]
  expect run.late_groups(sensor)[2].worst == delay(913, 255, section_mask)
  expect groups(four_culprits(Options { groups_kept: 0 })) == [(none, 6, 913, 255)]
}

test "of groups with as many late delays, the one with the longer worst comes first" {
  expect four_culprits(Options {}).late_groups(sensor).map(group => (group.culprit, group.late))
    == [(section_mask, 2), (:instruction(0x20), 2), (:handler(motor), 1), (:instruction(0x24), 1)]
}

test "if those are equal too, the one with the earlier worst comes first" {
  var run = with_deadline(100)
  slow(edit run, 0x20, 90)
  for _ in 0..2 { slow(edit run, 0x24, 100) }
  slow(edit run, 0x20, 100)
  expect groups(run) == [(:instruction(0x24), 2, 112, 112), (:instruction(0x20), 2, 112, 356)]
}

test "each of very many culprits is found again, and none is dropped" {
  (room, shift) = (each(32, 999, 1000, 1001), each(0, 22))
  var run = with_deadline(100, Options { groups_kept: room })
  for _ in 0..2 {
    for n in 0..1000 { slow(edit run, Address(n << shift), 100) }
  }

  var expected = List<(Cause?, Int, Int, Int)>()
  for n in 0..min(room, 1000) {
    expected.push((:instruction(Address(n << shift)), 2, 112, 122 * n))
  }

  if room < 1000 { expected.push((none, 2 * (1000 - room), 112, 122 * room)) }
  expect groups(run) == expected
}
