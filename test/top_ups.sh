#!/bin/sh
# Sells 100,000 top-ups in a large table, and checks that nothing is left of them once they expire.
set -e

stet build bench/top_ups.stet -o tmp/top_ups
tmp/top_ups 1000003
