#!/bin/sh
# Checks that tables with drawn histories pack their subscribers again, with the same answers.
set -e

stet build tests/histories.stet -o tmp/histories
tmp/histories

# This one is for the threads and the many parts of a large table.
stet build bench/price_list.stet -o tmp/price_list
tmp/price_list 1000003
