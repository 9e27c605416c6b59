#!/bin/sh
# The heap's rules rest on the compiler's refusing these programs. Each differs in one line from a
# program that compiles, and has to be refused at that line, with the error that's given.
set -e

mkdir -p tmp

compiles() {
  cat > tmp/misuse.stet <<END
import puzzleheap { Board, BoardHeap }

fn main() {
  var heap = BoardHeap.new(4), other = BoardHeap.new(4), link = heap.add(Board.solved())
  $1
}
END
  stet check tmp/misuse.stet > tmp/misuse.txt 2>&1
}

fail() {
  echo "$1"
  cat tmp/misuse.txt
  exit 1
}

accepted() {
  compiles "$1" || fail "This should compile: $1"
}

refused() {
  if compiles "$2"; then fail "This shouldn't compile: $2"; fi
  grep -q "^tmp/misuse.stet:5:[0-9]*: error: $1:" tmp/misuse.txt || fail "Expected $1 from: $2"
}

# A link can't be copied.
accepted 'heap.drop(heap.duplicate(edit link)); heap.drop(link)'
refused unmet-trait 'heap.drop(copy link); heap.drop(link)'
refused use-after-move 'var twin = link; heap.move(edit twin, :up); heap.drop(link)'
refused unmet-trait '_ = List.filled(2, link)'

# A link can't be forged, and its bit can't be changed.
accepted 'made: puzzleheap.Link = take link; heap.drop(made)'
refused private-field 'heap.drop(puzzleheap.Link { bits: 0 })'
refused private-field 'link.bits = 0; heap.drop(link)'

# A link can't be used after it's dropped.
accepted '_ = heap.board(link); heap.drop(link)'
refused use-after-move 'heap.drop(link); _ = heap.board(link)'
refused use-after-move 'heap.drop(link); heap.move(edit link, :up)'
refused use-after-move 'heap.drop(link); heap.drop(link)'

# A board or a shape can only be made by the calls that check it.
accepted '_ = Board.of([0]); _ = puzzleheap.Shape.of(1, 1)'
refused private-field '_ = Board { bits: 0 }'
refused private-field '_ = puzzleheap.Shape { row_count: 2, column_count: 2 }'
refused private-field '_ = puzzleheap.ShapedBoard { layout: heap.shape(), tiles: [], blank_cell: 0 }'

# A heap can't be copied, and its count can't be changed.
refused unmet-trait 'other = copy heap; other.drop(link)'
refused private-field 'heap.free_count = 4; heap.drop(link)'

# A marker can't be exchanged for another heap's, which would free a board that was kept.
in_both_sweeps() {
  echo "heap.sweep_with((edit outer) => other.sweep_with((edit inner) => { $1 }))"
}

accepted "$(in_both_sweeps 'outer.keep(edit link); _ = inner')"
refused borrow-escapes "$(in_both_sweeps 'outer.keep(edit link); swap(edit outer, edit inner)')"
refused unmet-trait "$(in_both_sweeps 'outer.keep(edit link); inner = copy outer')"
