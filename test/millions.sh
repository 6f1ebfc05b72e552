#!/bin/sh
# The other tests run vector code a lane at a time. This runs the real instructions, with and without
# AVX-512, and fails if they differ from the plain version. The count leaves the last block short.
set -e

stet build bench/main.stet -o tmp/bench
tmp/bench 2000003

stet build bench/main.stet --no-avx512 -o tmp/bench-narrow
tmp/bench-narrow 2000003

# This one gives boosts, plans, periods, replacements and bytes back between the ticks.
stet build tests/churn.stet -o tmp/churn
tmp/churn

stet build tests/churn.stet --no-avx512 -o tmp/churn-narrow
tmp/churn-narrow
