#!/bin/sh
# Follows README.md's steps in a new project, and runs its examples there. Then checks that a heap
# refuses another's link in optimized code, with the real Random.
set -e

package=$PWD
scratch=$(mktemp -d)
trap 'rm -rf "$scratch"' EXIT

stet new "$scratch/importer" tool empty
cd "$scratch/importer"
stet add "$package" local/puzzleheap
grep '^  may use ' "$package/README.md" >> package.stet

run_example() {
  awk -v wanted="$1" '/^```/ { inside = $0 == "```stet" && ++seen == wanted; next } inside' \
    "$package/README.md" > src/main.stet
  stet run src/main.stet
}

test "$(run_example 1 | tail -n 1)" = "1 copy avoided, 99 slots free"
test "$(run_example 2)" = "the blank is in cell 9, above tile 10"
test "$(run_example 3)" = "2 in place, 1 copied, 98 free
1 in place, 1 copied, 98 free"
test "$(run_example 4)" = "[0, 1, 2, 3]"

cat > src/main.stet <<'END'
import local/puzzleheap { Board, BoardHeap }

fn main() {
  var heap = BoardHeap.new(8)
  link = heap.add(Board.solved())
  if not Env.args().is_empty() { heap = BoardHeap.new(8) }
  _ = heap.add(Board.solved())
  heap.drop(link)
}
END
stet build -o tmp/drop
tmp/drop
if tmp/drop in-a-new-heap 2> tmp/panic.txt; then
  echo "A new heap took the old one's link."
  exit 1
fi

grep '^stopped: Requires at deps/local.puzzleheap/' tmp/panic.txt
