#!/bin/sh
# Gives the optimized build a hundred million events. The benchmark checks its own findings.
set -e
stet build bench/main.stet -o tmp/bench
tmp/bench 20
