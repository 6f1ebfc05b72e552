#!/bin/sh
# Tries the real vector instructions, with and without AVX-512, on numbers at their limits.
set -e

stet build tests/extremes.stet -o tmp/extremes
tmp/extremes

stet build tests/extremes.stet --no-avx512 -o tmp/extremes-narrow
tmp/extremes-narrow
