#!/bin/sh
# Checks planning's peak memory against README.md's figure. Run it from the package's folder. A
# process only has one peak, so each case gets its own.
set -eu

stet build slow/memory.stet -o tmp/memory
status=0

check() {
  shape=$1
  shift
  for number in "$@"; do
    for settings in plain even marked marked_even; do
      tmp/memory "$shape" "$number" $settings || status=1
    done
  done
}

# A list has the most room to spare just after it has doubled.
check separate 2 3 17 129 4097 10000001
check recut 2 17 129 4097 10000001
check crowded 2 4 16 33 131 4200
check tiny 1 1025 65537 1048577
check forbidden 1048577
exit $status
