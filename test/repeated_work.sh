#!/bin/sh
# Fails if steps that change no kept blockage take more than a little work, for firmware at random
# addresses. Each of its episodes has up to 7 events, and is played again on its own.
set -e
mkdir -p tmp
most=5000

for kept in 4 100 1000; do
  for seed in 1 2 3; do
    stet eval tests/workloads.tests --cost --for 5m > tmp/repeated_work.txt <<END
episodes = random_episodes($seed)
var run = after_playing(episodes, $kept)
  play(run, episodes[each(0..episodes.size)])
END

    # The figures are totals since the start, and the costliest episodes are among those printed.
    awk -v most=$most -v label="$kept kept, seed $seed" '
      /=> ok \(all 300 cases\)/ { has_run = 1 }
      $1 == "cost:" { before = $2 }
      /cost for/ && $4 - before > worst { worst = $4 - before }
      END {
        print label ": up to " worst " units of work"
        exit !(has_run && 0 < worst && worst <= most)
      }
    ' tmp/repeated_work.txt
  done
done
