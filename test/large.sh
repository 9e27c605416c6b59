#!/bin/sh
# Makes 120 million moves, and fills and sweeps a heap of 16 million boards, in optimized code.
set -e

mkdir -p tmp
stet build bench/main.stet -o tmp/bench-test
timeout 60 tmp/bench-test 16777216
