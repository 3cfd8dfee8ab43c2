// What the summary and the details say of deadlines.
import latency { Address, Options }
import ./hoist { four_culprits, masked, motor, overdue, sensor, timer, two_culprits, with_deadline }

fn deadline_section(details: Str) -> Text {
  details.split_text("\n\n").first_where(part => part.starts_with("Deadline")) else ""
}

test "the summary ends with each line's deadline, late count and verdict" {
  expect two_culprits(motor_deadline: 500).summary() == """
    interrupt  priority  requests  lost  best   mean  worst  estimate  pending for  deadline  late  verdict
    sensor            5         6     0    84  235.3    513       514            -       100     5   missed
    motor             9         4     0    12   12.0     12       512            -       500     0  at risk
    timer            12         0     0     -      -      -       512            -         -     -        -

    """
}

test "the details show each group, between the estimate and the delays" {
  expect two_culprits().details(sensor).contains("""
    would wait 514 cycles.

    Deadline of 100 cycles: missed, 5 late of 6 served
      motor handler: 3 late, 0 requests lost
        Worst: 184 cycles from cycle 668
          172  motor handler
           12  entry to sensor
      level 7 mask at 0x0010: 2 late, 0 requests lost
        Worst: 513 cycles from cycle 1
          501  level 7 mask at 0x0010
           12  entry to sensor

    Delay 1:
    """)
}

test "the section is the same with no delays kept and no steps listed" {
  bare = two_culprits(Options { delays_kept: 0, steps_listed: 0 }).details(sensor)
  expect deadline_section(bare).trim_end() == deadline_section(two_culprits().details(sensor))
}

test "a line that's never late has just the heading, and one with no deadline has no section" {
  run = two_culprits(motor_deadline: 2000)
  expect deadline_section(run.details(motor)) == "Deadline of 2,000 cycles: met, 0 late of 4 served"
  expect deadline_section(run.details(timer)) == ""
  expect with_deadline(1)
    .details(sensor)
    .ends_with("Deadline of 1 cycle: at risk, 0 late of 0 served\n")
}

fn symbol_at(address: Address) -> Text { "save+{address}" }

test "the caller names a group's addresses, and the others say which option would split them" {
  details = four_culprits(Options { groups_kept: 1 }).details(sensor, symbol_at)
  expect deadline_section(details) == """
    Deadline of 100 cycles: missed, 6 late of 6 served
      instruction at save+32: 2 late, 0 requests lost
        Worst: 112 cycles from cycle 0
          100  instruction at save+32
           12  entry to sensor
      others (raise Options.groups_kept to split them): 4 late, 0 requests lost
        Worst: 913 cycles from cycle 255
          901  level 7 mask at save+16
           12  entry to sensor
    """
}

test "an overdue request's heading says so, until it's served" {
  var run = overdue()
  expect run.details(sensor).contains("""
    Deadline of 100 cycles: missed, 0 late of 0 served

    Still pending and overdue: 89 cycles from cycle 10, with 1 request lost

    """)

  run.observe(:unmask(0x18, 1))
  run.observe(:enter(sensor))
  expect not run.details(sensor).contains("overdue")
  expect deadline_section(run.details(sensor)) == """
    Deadline of 100 cycles: missed, 1 late of 1 served
      level 7 mask at 0x0010: 1 late, 1 request lost
        Worst: 102 cycles from cycle 10, with 1 request lost
          90  level 7 mask at 0x0010
          12  entry to sensor
    """
}

test "a request that's still in time isn't called overdue, even once the deadline is missed" {
  var run = with_deadline(100)
  masked(edit run, 500)
  run.observe(:request(sensor, run.now()))
  expect run.details(sensor).contains("\nStill pending: 0 cycles from cycle 524\n")
}
