#!/bin/sh
# Fails if events take more work after a longer history, or with more room for findings that isn't
# used, or if starting afresh takes more after a longer history. `stet eval --cost` counts work and
# not time, so every machine gets the same figures.
set -e
mkdir -p tmp

# Gives the same events to the runs that a function makes of a small and of a large number.
# A fourth argument is the last call to make.
compare() {
  # Each line goes on from the one above.
  stet eval tests/workloads.tests --cost --for 5m > tmp/fixed_work.txt <<END
var run = $1(each($2, $3))
  execute(run, 512)
    request_all(run)
      sleep_under_mask(run)
        end_waits(run, 1_000_000)
          execute(run, 512)
            begin_waits(run)
              execute(run, 4096)
                end_waits(run, 1)
                  sleep_under_mask(run)
                    ${4:-execute(run, 1)}
END

  # The figures are totals since the start.
  echo "$1($2) and $1($3):"
  awk -v small_label="$2:" -v large_label="$3:" '
    /=>/ && !/=> ok/ { print; failed = 1 }
    /=>/ { call = $0; sub(/^ +/, "", call); sub(/ =>.*/, "", call) }
    /cost for/ && $3 == small_label { small = $4 - small_total; small_total = $4 }
    /cost for/ && $3 == large_label {
      large = $4 - large_total
      large_total = $4
      if (++stages == 1) next
      print "  " call ": " small " and " large " units of work"
      if (large > small) failed = 1
    }
    END { exit failed || stages != 11 }
  ' tmp/fixed_work.txt
}

# Both sizes leave the journal at the same place in a page.
compare long_history 8192 409600 'run.start_afresh()'
compare unlisted_history 8192 409600 'run.start_afresh()'
compare spare_room 100 1000
compare many_culprits 256 12800 'run.start_afresh()'
compare spare_groups 100 1000
