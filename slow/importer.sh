#!/bin/sh
# Adds the package to a new project, and releases a program that makes every call. A release has to
# find some of the package's proofs again, without the files in proofs/found. Run it from the top.
set -e
package=$PWD
project=$(mktemp -d)
trap 'rm -rf "$project"' EXIT
cd "$project"
stet new . tool empty
stet add "$package" elevator/latency
cat > src/main.stet <<'END'
import elevator/latency { Interrupt, Investigator }

fn main() {
  var run = Investigator([Interrupt { name: "sensor", priority: 5, deadline: 11 }])
  run.observe(:request(0, run.now()))
  Console.print("{run.pending_delay(0)?.cycles else 0} {run.due() else 0}")
  run.observe(:enter(0))
  Console.print("{run.totals(0).requests} {run.worst_delays(0).size}")
  Console.print("{run.longest_blockages(0).size} {run.estimate(0)?.cycles else 0}")
  Console.print("{run.deadline_status(0)?.verdict else :met} {run.late_groups(0).size}")
  run.start_afresh()
  Console.print("{run.started_afresh_at() else 0}")
  Console.print(run.summary() + run.details(0))
}
END
stet prove --thorough --fresh
stet release
