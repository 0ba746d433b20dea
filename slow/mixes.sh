#!/bin/sh
# Runs test/mixes.stet with 10,000 seeds, which takes about a minute. Run it from the project's top.
set -eu
stet build test/mixes.stet -o tmp/mixes
tmp/mixes 10000
