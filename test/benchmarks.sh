#!/bin/sh
# Runs the benchmarks that time single calls, in optimized code. Each checks its own answers.
set -e

mkdir -p tmp

# Makes 120 million moves, and fills and sweeps a heap of 16 million boards.
stet build bench/moves_and_sweep.stet -o tmp/moves-test
timeout 60 tmp/moves-test 16777216

# Makes 180 million more at each of 5x5 and 16x16, in heaps of up to a million boards.
stet build bench/shapes.stet -o tmp/shapes-test
timeout 60 tmp/shapes-test 5 16

# Empties a heap of a million 16x16 boards 10,000 times, and fills it again.
stet build bench/emptying.stet -o tmp/emptying-test
timeout 60 tmp/emptying-test 1000000

# Takes a benchmark, a capacity that it has to refuse, and the lowest that it accepts.
refuses() {
  status=0
  message=$("$1" "$2" 2>&1) || status=$?
  test $status -eq 2
  test "$message" = "give a capacity from $3 to 2^32"
}

refuses tmp/moves-test 0 1
refuses tmp/emptying-test -1 0
tmp/emptying-test 0 > tmp/emptying-test.txt
test "$(wc -l < tmp/emptying-test.txt)" -eq 3
