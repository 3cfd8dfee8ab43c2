#!/bin/sh
# Fails if events take more work after a history that's 50 times as long. `stet eval --cost` counts
# work and not time, so every machine gets the same figures. Each line goes on from the one above.
set -e
mkdir -p tmp
stet eval tests/work.tests --cost --for 5m > tmp/fixed_work.txt <<'END'
var run = long_history(each(8192, 409600))
  execute(run, 512)
    request_all(run)
      sleep_under_mask(run)
        end_waits(run, 1_000_000)
          execute(run, 512)
            begin_waits(run)
              execute(run, 4096)
                end_waits(run, 1)
                  sleep_under_mask(run)
END

# The figures are totals since the start.
# Both lengths leave the journal at the same place in a page.
awk '
  /=>/ && !/=> ok/ { print; failed = 1 }
  /=>/ { call = $0; sub(/^ +/, "", call); sub(/ =>.*/, "", call) }
  /cost for 8192:/ { short = $4 - short_total; short_total = $4 }
  /cost for 409600:/ {
    long = $4 - long_total
    long_total = $4
    if (++stages == 1) next
    print call ": " short " units of work, and " long " after the longer history"
    if (long > short) failed = 1
  }
  END { exit failed || stages != 10 }
' tmp/fixed_work.txt
