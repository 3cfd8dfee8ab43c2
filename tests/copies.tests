// A copy of an investigator shares nothing with the original.
import ./figures { row_cycles }
import ./hoist { go_on, sensor, with_deadline }

test "a copy that's taken during a wait goes its own way" {
  var original = with_deadline(100)
  go_on(edit original, [:mask(0x10, 1, level: 7), :request(sensor, 1), :execute(0x14, 30)])
  var other = copy original
  other.observe(:execute(0x14, 200))
  go_on(edit original, [:unmask(0x18, 1), :enter(sensor)])
  go_on(edit other, [:unmask(0x18, 1), :enter(sensor)])

  (short, long) = (original.worst_delays(sensor)[0], other.worst_delays(sensor)[0])
  expect short.cycles == 43 and row_cycles(short) == [30, 1, 12]
  expect long.cycles == 243 and row_cycles(long) == [30, 200, 1, 12]
  expect original.deadline_status(sensor)?.verdict == :met
  expect other.deadline_status(sensor)?.verdict == :missed
}
