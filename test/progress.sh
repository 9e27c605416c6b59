#!/bin/sh
# Checks what the built demo writes to standard error, on searches of real length.
set -e

mkdir -p tmp
stet build demo/main.stet -o tmp/progress-test
out=tmp/progress-test.out err=tmp/progress-test.err

solves() {
  length=$1 tried=$2
  shift 2
  timeout 120 tmp/progress-test "$@" > $out 2> $err
  grep "^solved in $length moves " $out
  grep -x "moves tried  *$tried" $out
}

solves 56 85,670,880
diff /dev/null $err
solves 21 931 2x3 4 5 0 1 2 3
diff /dev/null $err

solves 40 309,022,957 9x9 2 3 1 $(seq 4 80) 0
diff - $err <<END
still searching: 100,000,000 moves tried, and no solution is shorter than 38 moves
still searching: 200,000,000 moves tried, and no solution is shorter than 38 moves
still searching: 300,000,000 moves tried, and no solution is shorter than 38 moves
END

# The first of Korf's boards, with no shape.
solves 57 208,656,202 13 6 8 12 15 14 0 10 11 7 4 5 9 1 3 2
diff - $err <<END
still searching: 100,000,000 moves tried, and no solution is shorter than 57 moves
still searching: 200,000,000 moves tried, and no solution is shorter than 57 moves
END

# This search would take years, so its first line has to come while it's running.
: > $err
timeout 120 tmp/progress-test 16x16 2 3 1 $(seq 4 255) 0 > $out 2> $err &
search=$!
trap 'kill $search; wait' EXIT
while [ ! -s $err ] && kill -0 $search; do sleep 1; done
kill -0 $search
test "$(head -n 1 $err)" = \
  "still searching: 100,000,000 moves tried, and no solution is shorter than 38 moves"
