#!/bin/sh
# Runs the scripts that count missed ranges with 10,000 seeds, which takes a few minutes. Run it from
# the project's top.
set -eu
for script in live_growth_ranges report_ranges; do
  stet build test/$script.stet -o tmp/$script
  tmp/$script 10000
done
