// Draws the events, the interrupts and the options of random runs, and whole runs.
import latency { Address, Deadline, Event, Interrupt, Line, Options }
import random { Rng }
import ./harness { Run }
import ./model { Model }

// Any event at all, whether or not it's possible now. There are few addresses, so that they repeat.
pub fn random_event(edit rng: Rng, plain: Model) -> Event {
  if plain.due() is some(due) and rng.chance(0.6) { return :enter(due) }
  address = Address(4 * rng.below(6))
  cycles = 1 + rng.below(if rng.chance(0.1) { 300 } else { 3 })
  line = rng.below(min(plain.priorities.size + 1, 32))
  match rng.below(22) {
    0..=2 => :request(line, plain.now - rng.below(plain.now - plain.last_step_start() + 1))
    3 => :request(line, plain.now + 1 - rng.below(6))
    4..=6 => :mask(address, cycles, rng.below(16))
    7..=10 => :unmask(address, cycles)
    11..=15 => :leave(address, cycles)
    16 => :enter(line)
    17 => :sleep(address, cycles)
    else => :execute(address, cycles)
  }
}

// Requests come so often here that a blockage has many runs of each handler. The steps are short,
// so that suspects often tie.
fn stormy_event(edit rng: Rng, plain: Model) -> Event {
  if plain.due() is some(due) and rng.chance(0.8) { return :enter(due) }
  (address, cycles) = (Address(4 * rng.below(3)), 1 + rng.below(3))
  match rng.below(12) {
    0..=3 => :request(rng.below(plain.priorities.size), plain.now - rng.below(2))
    4 => :mask(address, cycles, rng.below(7))
    5 | 6 => :unmask(address, cycles)
    7 => :execute(address, cycles * cycles)
    else => :leave(address, cycles)
  }
}

// An instruction that usually follows the one at this address, but may be anywhere and very slow.
fn next_instruction(edit rng: Rng, edit address: Address) -> Event {
  address = if rng.chance(0.9) { address +% 2 } else { Address.wrap(rng.next() >> rng.below(64)) }
  :execute(address, 1 + rng.below(if rng.chance(0.99) { 7 } else { 1 << rng.below(48) }))
}

pub fn random_options(edit rng: Rng) -> Options {
  Options {
    entry_cycles: 1 + rng.below(12),
    delays_kept: rng.below(5),
    steps_listed: [0, 5, 70, 800, 4096][rng.below(5)],
    blockages_kept: 1 + rng.below(8),
    groups_kept: [0, 1, 2, 5, 32][rng.below(5)],
  }
}

fn random_priorities(edit rng: Rng, line_count: Size) -> List<Int> {
  List.filled_by(line_count, _ => [1, 4, 5, 9, 15][rng.below(5)])
}

// Most lines get one, and it's often close to the length of an entry.
fn random_deadline(edit rng: Rng) -> Deadline? {
  if rng.chance(0.25) { none } else { 1 + rng.below([15, 40, 1000][rng.below(3)]) }
}

pub fn random_interrupts(edit rng: Rng, priorities: [Int]) -> List<Interrupt> {
  priorities.map(priority => Interrupt { name: "", priority, deadline: random_deadline(edit rng) })
}

// A run that has had no events yet.
pub fn random_start(edit rng: Rng, line_count: Size) -> Run {
  priorities = random_priorities(edit rng, line_count)
  options = random_options(edit rng)
  Run(random_interrupts(edit rng, priorities), options)
}

// Some runs have long stretches of instructions, and some start afresh.
pub fn random_run(seed: u64) -> Run {
  var rng = random.new(seed)
  line_count = if rng.chance(0.1) { 32 } else { rng.below(7) }
  var run = random_start(edit rng, line_count)
  has_stretches = line_count < 32 and rng.chance(0.2)
  starts_afresh = rng.chance(0.3)
  var stretch_left = 0, address: Address = 0
  for _ in 0..rng.below(if has_stretches { 5000 } else { 800 }) {
    if has_stretches and stretch_left == 0 and run.plain.due() is none and rng.chance(0.05) {
      stretch_left = rng.below(1 << rng.below(13))
    }

    event = if stretch_left > 0 {
      stretch_left -= 1
      next_instruction(edit rng, edit address)
    } else {
      random_event(edit rng, run.plain)
    }

    run.offer(event)
    if starts_afresh and rng.chance(0.005) { run.start_afresh() }
  }

  run
}

// Makes the check after each event of a storm, and after each fresh start in it.
pub fn through_storm(seed: u64, check: fn(Run, Line)) {
  var rng = random.new(seed)
  priorities = List.filled_by(2 + rng.below(4), _ => 1 + rng.below(6))
  options = Options { entry_cycles: 1 + rng.below(3), steps_listed: 0, blockages_kept: 8 }
  var run = Run(random_interrupts(edit rng, priorities), options)
  afresh_chance = [0.0, 0.05, 0.3][rng.below(3)]
  run.play(edit rng, 200, stormy_event, afresh_chance, check)
}

// Gives 32 lines bursts of any events, between stretches of instructions that are often longer than
// the journal's ring or the listing. Some lines are compared after each stretch, and all at the
// end.
pub fn long_run(
  edit rng: Rng,
  options: Options,
  event_count: Size,
  starts_afresh: Bool = false,
) -> Run {
  priorities = List.filled_by(32, _ => 1 + rng.below(15))
  var run = Run(random_interrupts(edit rng, priorities), options), address: Address = 0
  while run.trace.size < event_count {
    for _ in 0..rng.below(150) { run.offer(random_event(edit rng, run.plain)) }
    while run.plain.due() is some(due) { run.offer(:enter(due)) }
    for _ in 0..rng.below([300, 2500, 6024][rng.below(3)]) {
      run.offer(next_instruction(edit rng, edit address))
    }

    for _ in 0..2 { run.expect_findings(rng.below(32)) }
    if starts_afresh and rng.chance(0.3) { run.start_afresh() }
  }

  run.expect_all_findings()
  run
}
