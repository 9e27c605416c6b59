#!/bin/sh
# An importer can wrap the package as a library for other languages, whose functions take its types.
set -e

. test/new_project.sh

cat > src/wrapper.stet <<'END'
import local/puzzleheap { Cell, Direction, ShapedCell, ShapedTile, Side, Tile }

export fn row_step(direction: Direction) -> Int { direction.row_step }
export fn square(side: Side) -> Int { side * side }
export fn row(cell: Cell) -> Int { cell / 4 }
export fn is_blank(tile: Tile) -> Bool { tile == 0 }
export fn is_first(cell: ShapedCell) -> Bool { cell == 0 }
export fn is_shaped_blank(tile: ShapedTile) -> Bool { tile == 0 }
END
for host in c js python; do stet check src/wrapper.stet --lib $host; done
