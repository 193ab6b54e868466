#!/bin/sh
# Checks that the plan is the same on any number of cores. It takes a built program, since parallel
# loops run in order under `stet test`.
set -e
work=$(mktemp -d)
trap 'rm -r "$work"' EXIT
stet build tests/print_plans.stet -o "$work/print_plans"
cd "$work"

STET_CORES=1 ./print_plans > 1.txt
[ "$(grep -c '^Tie off' 1.txt)" -eq 6 ]

for cores in 2 3 8; do
  STET_CORES=$cores ./print_plans > $cores.txt
  cmp 1.txt $cores.txt
done
