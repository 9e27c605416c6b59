#!/bin/sh
# An importer can wrap the package as a library for other languages, whose functions take its types.
set -e

. test/new_project.sh

cat > src/wrapper.stet <<'END'
import local/puzzleheap { Cell, Direction, ShapedCell, ShapedTile, Side, Tile }

export fn row_step(direction: Direction) -> Int { direction.row_step }
export fn square(side: Side) -> Int { side * side }
export fn row(cell: Cell) -> Int { cell / 4 }
export fn is_blank(tile: Tile) -> Bool { tile == 0 }
export fn is_first(cell: ShapedCell) -> Bool { cell == 0 }
export fn is_shaped_blank(tile: ShapedTile) -> Bool { tile == 0 }
END
for host in c js python; do stet check src/wrapper.stet --lib $host; done

# That goes for every type that the package offers, now or later, and for every host. Only boards,
# shapes and what belongs to a heap are let off.
types=$(stet doc "$package/puzzleheap.stet" --quiet |
  sed -nE 's/^pub (unique )?(type|table|data) ([A-Za-z]+).*/\3/p' |
  grep -vxE '(Shaped)?Board|Shape|(Board|Shaped)Heap|HeapOf|(Packed|Byte)Storage|Link|Marker' |
  sort -u)
echo "$types" | grep -x Direction

echo 'import local/puzzleheap' > src/wrapper.stet
number=0
for type in $types; do
  number=$((number + 1))
  echo "export fn pass_$number(value: puzzleheap.$type) -> puzzleheap.$type { value }"
done >> src/wrapper.stet
cat src/wrapper.stet
for host in c js wasm python rust go swift kotlin; do stet check src/wrapper.stet --lib $host; done
