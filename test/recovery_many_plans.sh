#!/bin/sh
# Checks that a table with 121 to 200 common plans packs the subscribers of 120 of them again.
set -e

stet build tests/recovery/many_plans.stet -o tmp/many_plans
tmp/many_plans

stet build tests/recovery/histories.stet -o tmp/histories-many-plans
tmp/histories-many-plans many_plans
