#!/bin/sh
# Checks recovery with a large table's threads and many parts, and that their room is freed.
set -e

stet build bench/price_list.stet -o tmp/price_list
tmp/price_list 1000003
