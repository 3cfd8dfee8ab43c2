#!/bin/sh
# Runs a tenth of the soak, and compares its reports with ones that are known to be right.
set -e
stet build bench/soak.stet -o tmp/soak
tmp/soak 100 > tmp/soak.txt
test "$(cksum < tmp/soak.txt)" = "3470827395 1714984"

# Deadlines only add three columns, a section for each line, and perhaps "and overdue".
tmp/soak 100 2000 > tmp/soak_deadlines.txt
test "$(grep -c '^Deadline of 2,000 cycles: missed' tmp/soak_deadlines.txt)" = 24
sed -E -e '1,25s/( +[^ ]+){3}$//' -e '/^Deadline of/,/^$/d' -e 's/ and overdue:/:/' \
  tmp/soak_deadlines.txt | cmp - tmp/soak.txt
