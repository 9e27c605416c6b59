#!/bin/sh
# Runs the built demo on searches of real length. Checks its solutions, its counts, and the progress
# that it writes to standard error.
set -e

mkdir -p tmp
demo=tmp/demo-test out=tmp/demo-test.out err=tmp/demo-test.err
stet build demo/main.stet -o $demo

# How many seconds a search may take.
seconds=60

# Takes the length of a shortest solution, and then the demo's arguments.
solves() {
  length=$1
  shift
  timeout $seconds $demo "$@" > $out 2> $err
  cat $out
  moves=$(sed -n "s/^solved in $length moves //p" $out)
  test "${#moves}" -eq "$length"
}

# The same for sixteen tiles, and it plays the solution back.
solves_and_replays() {
  solves "$@"
  shift
  echo "$@" | awk -v moves="$moves" '{
    step["U"] = -4; step["D"] = 4; step["L"] = -1; step["R"] = 1
    for (i = 1; i <= 16; i++) if ($i == 0) blank = i
    for (i = 1; i <= length(moves); i++) {
      target = blank + step[substr(moves, i, 1)]
      $blank = $target; $target = 0; blank = target
    }
    exit $0 != "1 2 3 4 5 6 7 8 9 10 11 12 13 14 15 0"
  }'
}

# Takes a count's label, and what the last run should have printed for it.
counted() {
  grep -x "$1  *$2" $out
}

# These three are Korf's boards, whose shortest solutions he published.
solves_and_replays 55 10 5 1 0 15 9 13 14 2 8 4 7 6 12 11 3
solves_and_replays 56 0 8 14 15 1 10 11 5 4 7 13 6 3 2 9 12

sample='10 7 12 13 3 15 14 8 0 2 5 1 9 6 4 11'
solves_and_replays 56 $sample
counted 'moves tried' 85,670,880
counted 'copies avoided' 34,157,170
counted sweeps 23,275

# It prints the same when it's given no tiles, and in a heap that's made for the shape 4x4.
cp $out $out.sample
for arguments in '' "4x4 $sample"; do
  solves 56 $arguments
  cmp $out $out.sample
  diff /dev/null $err
done

solves 21 2x3 4 5 0 1 2 3
counted 'moves tried' 931
diff /dev/null $err

# The largest shape, with its blank at the start of the last row.
solves 15 16x16 $(seq 240) 0 $(seq 241 255)
test "$moves" = RRRRRRRRRRRRRRR

# The rest are long enough to report their progress. The first is another of Korf's boards.
seconds=120
solves_and_replays 57 13 6 8 12 15 14 0 10 11 7 4 5 9 1 3 2
counted 'moves tried' 208,656,202
diff - $err <<END
still searching: 100,000,000 moves tried, and no solution is shorter than 57 moves
still searching: 200,000,000 moves tried, and no solution is shorter than 57 moves
END

solves 40 9x9 2 3 1 $(seq 4 80) 0
counted 'moves tried' 309,022,957
diff - $err <<END
still searching: 100,000,000 moves tried, and no solution is shorter than 38 moves
still searching: 200,000,000 moves tried, and no solution is shorter than 38 moves
still searching: 300,000,000 moves tried, and no solution is shorter than 38 moves
END

# This search would take years, so its first line has to come while it's running.
: > $err
timeout $seconds $demo 16x16 2 3 1 $(seq 4 255) 0 > $out 2> $err &
search=$!
trap 'kill $search; wait' EXIT
while [ ! -s $err ] && kill -0 $search; do sleep 1; done
kill -0 $search
test "$(head -n 1 $err)" = \
  "still searching: 100,000,000 moves tried, and no solution is shorter than 38 moves"
