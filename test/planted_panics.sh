#!/bin/sh
# A heap of 2^32 boards is too large to make in a test. So this plants a panic for large heaps in a
# copy of the package, and expects the proofs to find it.
set -e

package=$PWD
scratch=$(mktemp -d)
trap 'rm -rf "$scratch"' EXIT

# Takes the proof that has to fail, a file, and a sed command that edits it.
caught() {
  echo "$2: $3"
  (cd "$package" && cp -R package.stet proved.stet puzzleheap.stet heap puzzle "$scratch")
  cd "$scratch"
  stet prove proved.stet "$1"

  sed "$3" "$package/$2" > "$2"
  if cmp -s "$package/$2" "$2"; then echo "That edit changed nothing."; exit 1; fi

  status=0
  stet prove proved.stet "$1" || status=$?
  test $status -eq 3  # It compiles, but a claim isn't proved.
}

# A sed command that puts a panic before the line that starts with $2, for when $1 is true.
panic_if() {
  printf 's/^  %s/  if %s { panic("planted") }\\\n&/' "$2" "$1"
}

for limit in '> 5_000_000' '== 1 << 32'; do
  caught make_heap_safely puzzleheap.stet "$(panic_if "capacity $limit" 'empty_heap(new_packed')"
  caught make_shaped_heap_safely puzzleheap.stet "$(panic_if "capacity $limit" 'empty_heap(new_byte')"
done

# It may be further in, or at just one shape.
caught make_heap_safely heap/free_slots.stet "$(panic_if 'capacity == 1 << 32' 'stack_size = ')"
caught make_shaped_heap_safely puzzle/byte_storage.stet \
  "$(panic_if 'size * shape.cell_count() == 1 << 40' 'solved = ')"

# Or it may be a guard that the caller would fail.
for proof in make_heap_safely make_shaped_heap_safely; do
  caught $proof puzzleheap.stet '/^pub type Capacity/s/<= max_capacity/< max_capacity/'
  caught $proof puzzleheap.stet 's/^pub fn HeapOf.*uses Random {$/&\
  require capacity < 1 << 32/'
done
