// What the summary and the details say.
import latency { Address, Event, Interrupt, Investigator, Options }
import ./hoist { crowded, door, go_on, sensor, serve_sensor, with_deadline }

// The door's request is still pending at the end.
fn short_run(options: Options = Options {}) -> Investigator {
  crowded(
    [
      :mask(0x10, 2, level: 5),
      :request(sensor, 1),
      :execute(0x14, 20),
      :request(sensor, 9),
      :execute(0x14, 20),
      :request(door, 40),
      :unmask(0x18, 1),
      :enter(sensor),
    ],
    options,
  )
}

test "the summary has a row for each interrupt" {
  expect short_run().summary() == """
    interrupt  priority  requests  lost  best  mean  worst     estimate  pending for
    sensor            5         2     1    54  54.0     54           55            -
    motor             9         0     0     -     -      -           32            -
    timer            12         0     0     -     -      -           32            -
    door              2         1     0     -     -      -  at least 67           15
    bus               5         0     0     -     -      -  at least 67            -

    """
}

test "the summary rounds a mean's half up" {
  var run = with_deadline(100)
  for _ in 0..3 {
    run.observe(:request(sensor, run.now()))
    serve_sensor(edit run)
  }

  go_on(edit run, [:request(sensor, 65), :enter(sensor)])
  expect run.worst_delays(sensor).map(delay => delay.cycles) == [13, 12, 12, 12]
  expect run.summary().contains("sensor            5         4     0    12  12.3     13")
}

test "the details explain a delay, with a loop folded into one row" {
  expect short_run().details(sensor) == """
    == sensor: line 0, priority 5 ==

    Latencies, in cycles
      52-55  1  ##############################

    Longest blockages
      43 cycles  from cycle 0            level 5 mask at 0x0010
      12 cycles  ongoing since cycle 43  sensor handler
      A request as the longest began would wait 55 cycles.

    Delay 1: 54 cycles from cycle 1, with 1 request lost
      41  level 5 mask at 0x0010
      12  entry to sensor
       1  instruction at 0x0010

      first at  runs  cycles  step            cause
            +0     1       1  0x0010          instruction at 0x0010
            +1     2      40  0x0014          level 5 mask at 0x0010
           +41     1       1  0x0018          level 5 mask at 0x0010
           +42     1      12  (enter sensor)  entry to sensor

    """
}

test "the details say what's unfinished or left out" {
  text = short_run(Options { steps_listed: 0 }).details(door)
  expect text.starts_with("== door: line 3, priority 2 ==\n")
  expect text.contains("Latencies, in cycles: none")
  expect text.contains("would wait at least 67 cycles")
  expect text.contains("Still pending: 15 cycles from cycle 40")
  expect text.contains("(2 more, past Options.steps_listed)")
}

test "a request that has only just arrived gets no empty tables" {
  expect crowded([:request(door, 0)])
    .details(door)
    .ends_with("Still pending: 0 cycles from cycle 0\n")
}

fn symbol_at(address: Address, base: Address) -> Text { "save+{address - base}" }

test "the caller can name addresses" {
  expect short_run()
    .details(sensor, symbol_at(_, 0x10))
    .contains("save+4          level 5 mask at save+0")
}

fn awkward_name(address: Address) -> Text {
  if address == 0x14 { "待つ" } else { "a\tb\n" }
}

test "a listing stays lined up when names are wide or have control characters" {
  expect short_run().details(sensor, awkward_name).lines().last_items(5) == [
    "  first at  runs  cycles  step            cause",
    "        +0     1       1  a\u{fffd}b\u{fffd}            instruction at a\u{fffd}b\u{fffd}",
    "        +1     2      40  待つ            level 5 mask at a\u{fffd}b\u{fffd}",
    "       +41     1       1  a\u{fffd}b\u{fffd}            level 5 mask at a\u{fffd}b\u{fffd}",
    "       +42     1      12  (enter sensor)  entry to sensor",
  ]
}

// A name that was read from a file with CR LF line endings would look like this.
test "a control character in an interrupt's name doesn't reach the heading" {
  run = Investigator([Interrupt { name: "sensor\r", priority: 5 }])
  expect run.details(0).starts_with("== sensor\u{fffd}: line 0, priority 5 ==\n")
}

fn same_name(_address: Address, name: Text) -> Text { name }

// Its reports have every kind of section, row and cause.
fn reports_with(interrupt_name: Str, address_name: Text) -> Text {
  var run = Investigator([Interrupt { name: interrupt_name, priority: 5, deadline: 1 }])
  trace: List<Event> = [
    :mask(0, 2, 5),
    :request(0, 0),
    :unmask(4, 2),
    :enter(0),
    :request(0, 5),
    :execute(8, 1),
    :leave(12, 1),
    :enter(0),
    :request(0, 20),
    :execute(8, 1),
  ]

  go_on(edit run, trace)
  run.summary() + run.details(0, same_name(_, address_name))
}

test "no name adds a line to a report, or anything that's unsafe to print" (
  interrupt_name: Text,
  address_name: Text,
) {
  lines = reports_with(interrupt_name, address_name).split('\n').list()
  expect lines.size == reports_with("a", "b").split('\n').count()
  for line in lines { expect not line.chars.any(char => char.is_unsafe_to_print()) }
}
