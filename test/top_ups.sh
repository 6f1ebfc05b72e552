#!/bin/sh
# Sells 300,000 top-ups in a large table, and checks that nothing is left of them once they expire.
set -e

# With more cores, the runtime's count of memory varies from run to run by as much as the limit.
stet build bench/top_ups.stet -o tmp/top_ups
STET_CORES=1 tmp/top_ups 3000003
