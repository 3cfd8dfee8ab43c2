#!/bin/sh
# Gives the optimized build 20 million events of a loop whose instructions are all kept as
# blockages. Each run takes about a second, and is stopped after 10 s of the processor's time.
set -e
stet build bench/loop.stet -o tmp/loop
ulimit -t 10
tmp/loop 1000 450 $((0x38000))
tmp/loop 1000 450 $((0x37000))
tmp/loop 100 45 $((0xf000))
