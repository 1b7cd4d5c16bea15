#!/bin/sh
# Checks planning's peak memory against README.md's figure. Run it from the package's folder. A
# process only has one peak, so each case gets its own.
set -eu

stet build slow/memory.stet -o tmp/memory
status=0
for settings in plain even marked marked_even; do
  tmp/memory separate 17 $settings || status=1
done
exit $status
