#!/bin/sh
# Checks that saved top-ups, ids, numbers of bytes and sizes of slices which are out of range are a
# panic, and that others aren't.
set -e

stet build tests/refusals.stet -o tmp/refusals
tmp/refusals

refuses() {
  if output=$(tmp/refusals "$1" 2>&1); then
    echo "$1 was accepted"
    exit 1
  fi

  echo "$output" | grep -F "$2"
}

refuses add "two top-ups have the same number"
refuses replace "two top-ups have the same number"
refuses overfull "not a valid TopUp"
refuses negative "not a valid Usage"
refuses stranger "require id < @size()"
refuses extra_demand "require demand.size == @size()"
refuses no_grants "grants.size == @size()"
