#!/bin/sh
# A heap of 2^32 boards is too large to make in a test. So this plants a panic for large heaps in a
# copy of the package, and expects the proofs to find it.
set -e

package=$PWD
scratch=$(mktemp -d)
trap 'rm -rf "$scratch"' EXIT

# Takes a file, and a sed command that edits it.
caught() {
  echo "$1: $2"
  (cd "$package" && cp -R package.stet proved.stet puzzleheap.stet heap proofs puzzle "$scratch")
  cd "$scratch"
  sed "$2" "$package/$1" > "$1"
  if cmp -s "$package/$1" "$1"; then echo "That edit changed nothing."; exit 1; fi

  status=0
  stet prove proved.stet || status=$?
  test $status -eq 3
}

caught puzzleheap.stet 's/^  empty_heap(shaped_board/  if capacity > 5_000_000 { panic("planted") }\n&/'
