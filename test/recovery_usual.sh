#!/bin/sh
# Checks that tables with drawn histories pack their subscribers again, with the same answers.
set -e

stet build tests/recovery/histories.stet -o tmp/histories
tmp/histories usual

# This one is for a large table's threads and many parts, and checks that their room is freed.
stet build bench/price_list.stet -o tmp/price_list
tmp/price_list 1000003
