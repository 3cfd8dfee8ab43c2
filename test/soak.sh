#!/bin/sh
# Runs a tenth of the soak, and compares its reports with the ones that the package wrote before it
# was tuned.
set -e
stet build bench/soak.stet -o tmp/soak
tmp/soak 100 > tmp/soak.txt
test "$(cksum < tmp/soak.txt)" = "3754251896 172606"
