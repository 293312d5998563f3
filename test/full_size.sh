#!/bin/sh
# Runs the benchmark, which checks its own answers. A workload that has become quadratic times out.
set -e
stet build bench/main.stet -o tmp/bench
timeout 100 tmp/bench
