#!/bin/sh
# Gives bytes back to a million of ten million, and checks everyone's state and packing.
set -e

stet build bench/give_back.stet -o tmp/give_back
tmp/give_back
