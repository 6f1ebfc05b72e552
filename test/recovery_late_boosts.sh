#!/bin/sh
# Checks that a table recovers from a change of plans, whenever its boosts end.
set -e

stet build tests/recovery/late_boosts.stet -o tmp/late_boosts
tmp/late_boosts
