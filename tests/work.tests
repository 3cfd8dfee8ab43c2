// Work and room that don't have to be counted to be tested, and checks that the runs in
// workloads.tests are what the scripts take them for.
import latency { Address, Interrupt, Investigator, Options, max_lines }
import ./workloads { after_playing, all_lines, end_waits, long_history, play, random_episodes }

// This runs out of time if each event goes through the unused room.
test "a run with room for far more findings than it has is still quick" {
  options = Options { delays_kept: 100_000, blockages_kept: 100_000, steps_listed: 0 }
  var run = Investigator([Interrupt { name: "", priority: 5 }], options)
  for n in 0..2000 {
    run.observe(:mask(Address(n), 1, 15))
    run.observe(:request(0, run.now()))
    end_waits(edit run, 100 + n)
  }

  expect run.totals(0).latencies.count == 2000 and run.longest_blockages(0).size == 2001
}

// This runs out of time if each late delay goes through the groups that are in use.
test "a run with very many groups is still quick" {
  count = 50_000
  var run =
    Investigator([Interrupt { name: "", priority: 5, deadline: 1 }], Options { groups_kept: count })
  for n in 0..2 * count {
    run.observe(:mask(Address(4 * (n % count)), 1, 15))
    run.observe(:request(0, run.now()))
    end_waits(edit run, 100)
  }

  expect run.late_groups(0).count(group => group.late == 2) == count
}

test "a line with no deadline sets aside no room for groups" {
  run = all_lines(Options { groups_kept: 1 << 56 })
  expect run.late_groups(0).is_empty()
}

test "a long history has a long delay kept and another pending, both listed in full" {
  run = long_history(8192)
  expect run.worst_delays(0)[0].listing.size > 8192 and run.pending_delay(0)?.listing.size == 8192
}

test "playing episodes again changes no kept blockage" {
  episodes = random_episodes(1)
  before = after_playing(episodes, each(4, 1000))
  var run = copy before
  for episode in episodes { play(edit run, episode) }
  for line in 0..max_lines {
    expect run.longest_blockages(line) == before.longest_blockages(line)
  }
}
