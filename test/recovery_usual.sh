#!/bin/sh
# Checks that tables with drawn histories pack their subscribers again, with the same answers.
set -e

stet build tests/recovery/histories.stet -o tmp/histories
tmp/histories usual
