#!/bin/sh
# Runs the benchmarks that compare the times of runs which should take about as long as each other.
set -e
for name in columns generations; do
  stet build bench/$name.stet -o tmp/bench-$name
  timeout 300 tmp/bench-$name
done
