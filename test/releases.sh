#!/bin/sh
# Proves, releases and runs three programs that import the package, in a new project.
set -e

. test/new_project.sh

# This one moves, sweeps and empties a shaped heap.
cat > src/main.stet <<'END'
import local/puzzleheap { Shape, ShapedBoard, ShapedHeap }

fn main() {
  shape = Shape.of(2, 3) else panic("a side is 2 to 16")
  var heap = ShapedHeap.for_shape(shape, 3), first = heap.add(ShapedBoard.solved(shape))
  heap.move(edit first, :up)
  var second = heap.duplicate(edit first)
  heap.move(edit second, :left)
  Console.print("{heap.board(second)}\n{heap.board(first)}")

  heap.drop(second)
  heap.sweep_with((edit marker) => marker.keep(edit first))
  heap.make_empty()
  Console.print("{heap.free_count} free")
}
END
prove_and_release
test "$(out/main)" = "1 . 2
4 5 3
1 2 .
4 5 3
3 free"

# Only the claim here calls `board`, so the release doesn't have its code.
cat > src/main.stet <<'END'
import local/puzzleheap { Link, Shape, ShapedBoard, ShapedHeap }

fn corner(heap: ShapedHeap, link: Link) -> Int {
  claim result == heap.board(link).tile(0)

  heap.tile(link, 0)
}

fn main() {
  shape = Shape.of(2, 3) else panic("a side is 2 to 16")
  var heap = ShapedHeap.for_shape(shape, 1), link = heap.add(ShapedBoard.solved(shape))
  Console.print("{corner(heap, link)}")
}
END
prove_and_release
test "$(out/main)" = 1

# The demo, as a user would copy it.
for file in main.stet solver.stet; do as_importer "demo/$file" > "src/$file"; done
prove_and_release
out/main 2x3 4 5 0 1 2 3 | grep '^solved in 21 moves '
