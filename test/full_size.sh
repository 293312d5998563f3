#!/bin/sh
# Runs the benchmarks, which check their own answers. A workload that has become quadratic times out.
set -e
for name in main runaways; do
  stet build bench/$name.stet -o tmp/bench-$name
  timeout 100 tmp/bench-$name
done
