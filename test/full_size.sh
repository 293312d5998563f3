#!/bin/sh
# Runs the benchmarks, which check their own answers. A workload that has become quadratic times out.
set -e
stet build bench/main.stet -o tmp/bench
timeout 100 tmp/bench
stet build bench/runaways.stet -o tmp/runaways
timeout 100 tmp/runaways
