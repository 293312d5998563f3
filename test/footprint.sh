#!/bin/sh
# Runs the benchmark that checks how much memory long runs take.
set -e
stet build bench/footprint.stet -o tmp/bench-footprint
timeout 300 tmp/bench-footprint
