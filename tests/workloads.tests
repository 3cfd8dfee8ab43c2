// The runs whose work two scripts count, by calling these functions through `stet eval`. Those down
// to `end_waits` are for test/fixed_work.sh, and the episodes are for test/repeated_work.sh.
import latency {
  Address, BlockageCount, Cycles, Deadline, Interrupt, Investigator, Level, Line, Options,
  max_lines,
}
import random
import ./hoist { go_on }

const line_count = 8

// Everything that could make an event slower is about this large: the depth of the masks, the
// number of requests served, the delays that are kept, and the waits that are still going on.
pub fn long_history(steps: Size) -> Investigator {
  history(steps, Options { delays_kept: 1, steps_listed: 500_000 })
}

// The same, with delays that are too long to list in full.
fn unlisted_history(steps: Size) -> Investigator { history(steps, Options { delays_kept: 1 }) }

// A short history, with room for this many findings of each kind. It has fewer than 100.
fn spare_room(kept: BlockageCount) -> Investigator {
  history(64, Options { delays_kept: kept, blockages_kept: kept, steps_listed: 256 })
}

// Every delay is late, and each line has had this many culprits.
fn many_culprits(count: Size, options: Options = Options {}) -> Investigator {
  var run = all_lines(options, deadline: 1)
  for n in 0..count {
    run.observe(:mask(Address(100 + n), 1, 15))
    request_all(edit run)
    end_waits(edit run, 100)
  }

  begin_waits(edit run)
  run
}

fn spare_groups(kept: Size) -> Investigator { many_culprits(50, Options { groups_kept: kept }) }

pub fn all_lines(options: Options, deadline: Deadline? = none) -> Investigator {
  interrupts =
    List.filled_by(line_count, line => Interrupt { name: "", priority: 2 + line, deadline })
  Investigator(interrupts, options)
}

fn history(steps: Size, options: Options) -> Investigator {
  var run = all_lines(options)
  for _ in 0..steps { run.observe(:mask(0, 1, 1)) }
  for _ in 0..steps / 16 {
    begin_waits(edit run)
    end_waits(edit run, 1)
  }

  begin_waits(edit run)
  execute(edit run, steps)
  end_waits(edit run, 1)
  begin_waits(edit run)
  execute(edit run, steps)
  run
}

fn begin_waits(edit run: Investigator) {
  run.observe(:mask(4, 1, 15))
  request_all(edit run)
}

fn request_all(edit run: Investigator) {
  for line in 0..line_count { run.observe(:request(line, run.now())) }
}

fn execute(edit run: Investigator, count: Size) {
  for at in 0..count { run.observe(:execute(Address(at % 64), 1)) }
}

fn sleep_under_mask(edit run: Investigator) {
  run.observe(:mask(8, 1, 3))
  run.observe(:sleep(12, 5))
  run.observe(:unmask(16, 1))
}

// A slow `unmask` makes these the worst delays and the longest blockages so far.
pub fn end_waits(edit run: Investigator, unmask_cycles: Int) {
  run.observe(:unmask(20, unmask_cycles))
  while run.due() is some(line) {
    run.observe(:enter(line))
    run.observe(:leave(24, 1))
  }
}

// A masked section at any address, and perhaps a handler after it.
pub data Episode { address: Address, cycles: [Cycles; 3], level: Level, line: Line? }

pub fn random_episodes(seed: u64) -> List<Episode> {
  var rng = random.new(seed)
  List.filled_by(300, _ => Episode {
    address: Address.wrap(rng.next() >> rng.between(32, 48)),
    cycles: [1 + rng.below(3), 1 + rng.below(40), 1 + rng.below(3)],
    level: rng.below(16),
    line: if rng.chance(0.2) { rng.below(max_lines) } else { none },
  })
}

// It ends with a sleep, so its blockages are the same whatever runs next. Once it has been played,
// playing it again changes none of those that are kept.
pub fn play(edit run: Investigator, episode: Episode) {
  (address, cycles) = (episode.address, episode.cycles)
  run.observe(:mask(address, cycles[0], episode.level))
  run.observe(:execute(address +% 4, cycles[1]))
  run.observe(:unmask(address +% 8, cycles[2]))
  if episode.line is some(line) {
    go_on(edit run, [:request(line, run.now()), :enter(line), :leave(24, 1)])
  }

  run.observe(:sleep(0, 1))
}

pub fn after_playing(episodes: [Episode], kept: BlockageCount) -> Investigator {
  interrupts = List.filled_by(max_lines, line => Interrupt { name: "", priority: 1 + line % 15 })
  var run = Investigator(interrupts, Options { delays_kept: 0, blockages_kept: kept })
  for episode in episodes { play(edit run, episode) }
  run
}
