#!/bin/sh
# Runs the built demo on boards whose shortest solutions Korf published, up to tens of millions of
# moves, and plays each solution back.
set -e

mkdir -p tmp
stet build demo/main.stet -o tmp/solve-test

check() {
  length=$1
  shift
  timeout 60 tmp/solve-test "$@" > tmp/solve-test.txt
  cat tmp/solve-test.txt
  moves=$(sed -n "s/^solved in $length moves //p" tmp/solve-test.txt)
  test "${#moves}" -eq "$length"
  echo "$@" | awk -v moves="$moves" '{
    step["U"] = -4; step["D"] = 4; step["L"] = -1; step["R"] = 1
    for (i = 1; i <= 16; i++) if ($i == 0) blank = i
    for (i = 1; i <= length(moves); i++) {
      target = blank + step[substr(moves, i, 1)]
      $blank = $target; $target = 0; blank = target
    }
    exit $0 != "1 2 3 4 5 6 7 8 9 10 11 12 13 14 15 0"
  }'
}

count() {
  sed -n "s/^$1 *//p" tmp/solve-test.txt | tr -d ,
}

check 55 10 5 1 0 15 9 13 14 2 8 4 7 6 12 11 3
check 56 0 8 14 15 1 10 11 5 4 7 13 6 3 2 9 12
check 56 10 7 12 13 3 15 14 8 0 2 5 1 9 6 4 11
test "$(count 'moves tried')" -eq 85670880
test "$(count 'copies avoided')" -eq 34157170
test "$(count sweeps)" -eq 23275

# That last board is the one that it solves when it's given none.
timeout 60 tmp/solve-test | cmp - tmp/solve-test.txt

# A heap that's made for the shape 4x4 gives the same solution and counts.
timeout 60 tmp/solve-test 4x4 10 7 12 13 3 15 14 8 0 2 5 1 9 6 4 11 | cmp - tmp/solve-test.txt

# The largest shape, with its blank at the start of the last row.
timeout 60 tmp/solve-test 16x16 $(seq 240) 0 $(seq 241 255) > tmp/solve-test.txt
grep -x 'solved in 15 moves RRRRRRRRRRRRRRR' tmp/solve-test.txt
