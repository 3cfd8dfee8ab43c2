#!/bin/sh
# Runs a tenth of the soak, and compares its reports with ones that are known to be right.
set -e
stet build bench/soak.stet -o tmp/soak
tmp/soak 100 > tmp/soak.txt
test "$(cksum < tmp/soak.txt)" = "3470827395 1714984"
