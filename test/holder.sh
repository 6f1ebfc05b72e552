#!/bin/sh
# Checks that one holder of 100,000 top-ups doesn't stall ticks that are about a million others.
set -e

stet build bench/holder.stet -o tmp/holder
tmp/holder
