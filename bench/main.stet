// Times `observe` on ordinary and hostile traces, with all 32 lines in use, and checks the answers.
// Its argument is how many million events to give each trace.
import latency { Address, Event, Interrupt, Investigator, max_lines }
import random { Rng }

fn all_lines() -> Investigator {
  Investigator(List.filled_by(max_lines, line => Interrupt {
    name: "irq{line}",
    priority: 1 + line % 15,
  }))
}

// Builds a trace that ends with nothing masked, running or pending, so that it can be repeated.
type Recorder {
  investigator: Investigator = all_lines(),
  rng: Rng = random.new(1),
  trace: List<Event> = [],
}

fn Recorder.add(edit self, event: Event) {
  @investigator.observe(event)
  @trace.push(event)
}

fn Recorder.work(edit self, instructions: Int) {
  for _ in 0..instructions {
    address = Address(@rng.below(10_000))
    @add(:execute(address, 1 + address % 4))
  }
}

fn Recorder.serve_all(edit self) {
  while @investigator.due() is some(line) {
    @add(:enter(line))
    @work(@rng.below(40))
    @add(:leave(0, 10))
  }
}

table Load | open: Int | masked: Int | requests: Int {
  quiet    | 1000      | 0           | 0
  typical  | 200       | 30          | 1
  masking  | 2         | 2           | 0
  storm    | 1         | 1           | 32
  starving | 1         | 20_000      | 32
}

// Each round runs some open code, and then a masked section with requests at its start.
fn record(load: Load) -> Recorder {
  var recorder = Recorder {}
  while recorder.trace.size < 50_000 {
    recorder.work(recorder.rng.below(2 * load.open + 1))
    recorder.add(:mask(Address(recorder.rng.below(50)), 1, 15))
    first = recorder.rng.below(max_lines)
    for n in 0..load.requests {
      recorder.add(:request((first + n) % max_lines, recorder.investigator.now()))
    }

    recorder.work(recorder.rng.below(2 * load.masked + 1))
    recorder.add(:unmask(0, 1))
    recorder.serve_all()
  }

  recorder
}

fn replay(edit investigator: Investigator, trace: [Event]) {
  offset = investigator.now()
  for event in trace {
    investigator.observe(
      if event is :request(line, at) { :request(line, at + offset) } else { event }
    )
  }
}

fn is_consistent(investigator: Investigator) -> Bool {
  for line in 0..max_lines {
    estimate = investigator.estimate(line) else return false
    for delay in investigator.worst_delays(line) {
      if delay.causes.sum(share => share.cycles) != delay.cycles { return false }
      if delay.listing.sum(row => row.cycles) != delay.cycles { return false }
      if delay.cycles > estimate.cycles { return false }
    }
  }

  true
}

fn main() -> u8 {
  args = Env.args()
  millions = (if args is [count] { count.to_int() } else { none }) else 0
  if not (1 <= millions <= 1_000_000) {
    Log.line("usage: bench MILLIONS_OF_EVENTS")
    return 2
  }

  for load in Load.all {
    trace = record(load).trace
    rounds = (millions * 1_000_000).ceil_div(trace.size)
    var investigator = all_lines()
    start = Clock.monotonic()
    for _ in 0..rounds { replay(edit investigator, trace) }
    nanoseconds = (Clock.monotonic() - start).float_seconds() * 1e9 / F64(rounds * trace.size)

    Console.print("{load.name.pad_end(9)}{nanoseconds.to_fixed(1).pad_start(5)} ns an event")
    if not is_consistent(investigator) {
      Log.line("the findings for {load.name} don't add up")
      return 1
    }
  }

  0
}
