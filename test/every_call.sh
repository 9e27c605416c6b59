#!/bin/sh
# An importer proves some of this package's claims again, from just the code that it builds. So a
# proof that passes in this folder can fail there, and which ones do depends on the calls that it
# makes. This proves a program for each call on each kind of heap, and releases one with them all.
set -e

. test/new_project.sh

cat > "$scratch/calls" <<'END'
_ = (heap.capacity(), heap.shape(), heap.is_live(link), link.is_unique())
_ = heap.add(start)
_ = heap.board(link)
_ = heap.tile(link, 0)
_ = heap.blank(link)
_ = heap.duplicate(edit link)
heap.move(edit link, :up)
heap.drop(heap.add(start))
heap.sweep_with((edit marker) => marker.keep(edit link))
var links = [link]; heap.sweep(edit links)
heap.make_empty()
_ = (start.shape(), start.tile(0), start.blank(), start.moved(:up), "{start}")
_ = (Board.of([0]), ShapedBoard.of(shape, [0]), ShapedBoard.from_board(Board.solved()))
_ = (Shape.four_by_four().rows(), shape.columns(), shape.cell_count(), shape.neighbor(0, :up))
_ = Direction.up.opposite().step_from(0)
END

write_program() {
  cat > src/main.stet <<END
import local/puzzleheap { Board, BoardHeap, Direction, Shape, ShapedBoard, ShapedHeap }

fn main() {
  shape = Shape.of(2, 3) else panic("a side is 2 to 16")
  start = $start
  var heap = $heap, link = heap.add(start)
  $1
}
END
  cat src/main.stet >> "$scratch/programs"
}

try_kind() {
  heap=$1 start=$2
  while read -r call; do
    echo "$heap: $call"
    write_program "$call"
    stet prove
  done < "$scratch/calls"

  write_program "$(sed '2,$s/^/  /' "$scratch/calls")"
  prove_and_release
  out/main
}

try_kind 'BoardHeap.new(8)' 'Board.solved()'
try_kind 'ShapedHeap.for_shape(shape, 8)' 'ShapedBoard.solved(shape)'

# A method that's added to the package has to be added here too.
sed -nE 's/^pub (inline )?fn [A-Za-z]+\.([a-z_]+).*/\2/p' \
  "$package/puzzleheap.stet" "$package"/puzzle/*.stet | while read -r name; do
  grep -qF ".$name(" "$scratch/programs" || { echo "No program here calls $name."; exit 1; }
done
