#!/bin/sh
# Checks that a heap refuses another's link in an importer's optimized code, with the real Random.
set -e

. test/new_project.sh

cat > src/main.stet <<'END'
import local/puzzleheap { Board, BoardHeap }

fn main() {
  var heap = BoardHeap.new(8)
  link = heap.add(Board.solved())
  if not Env.args().is_empty() { heap = BoardHeap.new(8) }
  _ = heap.add(Board.solved())
  heap.drop(link)
}
END
stet build -o tmp/drop
tmp/drop
if tmp/drop in-a-new-heap 2> tmp/panic.txt; then
  echo "A new heap took the old one's link."
  exit 1
fi

grep '^stopped: Requires at deps/local.puzzleheap/' tmp/panic.txt
