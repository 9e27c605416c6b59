#!/bin/sh
# Runs the deep and the wide search in optimized code. The answers come from a simpler heap, with
# a plain stack of free slots and a Bool for each mark.
set -e

mkdir -p tmp
for search in deep wide; do
  stet build "bench/$search.stet" -o "tmp/$search-test"
  timeout 60 "tmp/$search-test" > "tmp/$search-test.txt"
done

diff - tmp/deep-test.txt <<END
55 long, 2759130 in place, 3331933 copied, 1532 sweeps
56 long, 2147697 in place, 3585919 copied, 1614 sweeps
56 long, 34157170 in place, 51513710 copied, 23275 sweeps
END

diff - tmp/wide-test.txt <<END
checksum 6ac46a8133bdc476, 42989584 in place, 37010416 copied, 9 sweeps
END
