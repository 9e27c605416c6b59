#!/bin/sh
# Proves, releases and runs README.md's examples, and the demo, in a new project. Then checks that a
# heap refuses another's link in optimized code, with the real Random.
set -e

. test/new_project.sh

release_example() {
  awk -v wanted="$1" '/^```/ { inside = $0 == "```stet" && ++seen == wanted; next } inside' \
    "$package/README.md" > src/main.stet
  prove_and_release
}

release_example 1
test "$(out/main | tail -n 1)" = "1 copy avoided, 99 slots free"
release_example 2
test "$(out/main)" = "the blank is in cell 9, above tile 10"
release_example 3
test "$(out/main)" = "2 in place, 1 copied, 98 free
1 in place, 1 copied, 98 free"
release_example 4
test "$(out/main)" = "[0, 1, 2, 3]"

cat > src/main.stet <<'END'
import local/puzzleheap { Shape, ShapedBoard, ShapedHeap }

fn main() {
  shape = Shape.of(2, 3) else panic("a side is 2 to 16")
  var heap = ShapedHeap.for_shape(shape, 3), first = heap.add(ShapedBoard.solved(shape))
  heap.move(edit first, :up)
  var second = heap.duplicate(edit first)
  heap.move(edit second, :left)
  Console.print("{heap.board(second)}\n{heap.board(first)}")

  heap.drop(second)
  heap.sweep_with((edit marker) => marker.keep(edit first))
  heap.make_empty()
  Console.print("{heap.free_count} free")
}
END
prove_and_release
test "$(out/main)" = "1 . 2
4 5 3
1 2 .
4 5 3
3 free"

# Only the claim here calls `board`, so the release doesn't have its code.
cat > src/main.stet <<'END'
import local/puzzleheap { Link, Shape, ShapedBoard, ShapedHeap }

fn corner(heap: ShapedHeap, link: Link) -> Int {
  claim result == heap.board(link).tile(0)

  heap.tile(link, 0)
}

fn main() {
  shape = Shape.of(2, 3) else panic("a side is 2 to 16")
  var heap = ShapedHeap.for_shape(shape, 1), link = heap.add(ShapedBoard.solved(shape))
  Console.print("{corner(heap, link)}")
}
END
prove_and_release
test "$(out/main)" = 1

for file in main.stet solver.stet; do
  sed 's|^import puzzleheap|import local/puzzleheap|' "$package/demo/$file" > "src/$file"
done
prove_and_release
out/main 2x3 4 5 0 1 2 3 | grep '^solved in 21 moves '
rm src/solver.stet

cat > src/main.stet <<'END'
import local/puzzleheap { Board, BoardHeap }

fn main() {
  var heap = BoardHeap.new(8)
  link = heap.add(Board.solved())
  if not Env.args().is_empty() { heap = BoardHeap.new(8) }
  _ = heap.add(Board.solved())
  heap.drop(link)
}
END
stet build -o tmp/drop
tmp/drop
if tmp/drop in-a-new-heap 2> tmp/panic.txt; then
  echo "A new heap took the old one's link."
  exit 1
fi

grep '^stopped: Requires at deps/local.puzzleheap/' tmp/panic.txt
